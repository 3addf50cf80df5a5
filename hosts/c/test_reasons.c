// Has the sample firmware print the refusals that its own bottles don't get. test/hosts.sh compares
// them with test_reasons.expected.
#define main labeler_main
#include "labeler.c"
#undef main

int main(void) {
  Machine machine;
  set_up(&machine);

  const cam_Point unreadable[] = {{0, 10}, {90, NAN}}, conflicting[] = {{90, 10}, {450, 11}};
  teach(&machine, "No points", NULL, 0);
  teach(&machine, "Bad point", unreadable, COUNT(unreadable));
  teach(&machine, "Conflict", conflicting, COUNT(conflicting));

  const cam_PointSlice no_points = {NULL, 0};
  const cam_Dwell endless[] = {{40, 400, 5}};
  const cam_Dwell crossing[] = {{330, 30, 0}, {150, 210, 100}, {20, 60, 0}};
  teach_with_dwells(&machine, "Bad dwell", no_points, (cam_DwellSlice){endless, COUNT(endless)});
  teach_with_dwells(&machine, "Overlap", no_points, (cam_DwellSlice){crossing, COUNT(crossing)});

  set_trim(&machine, 2e9);
  cam_drop_Cam(&machine.cam);
}
