// Runs the sample firmware on other bottles. Its servo ends the test if the arm breaks a limit.
#define main labeler_main
#include "labeler.c"
#undef main

// This one's sharpest bend comes just as the shaft reaches its full speed.
static void test_speeding_up(void) {
  const cam_Point bottle[] = {{20, 25}, {70, 40}, {170, 45}, {210, 95}};
  Machine machine = {0};
  cam_Cam_new(&machine.cam);
  teach(&machine, "Bottle", bottle, COUNT(bottle));
  machine.servo.position = follow(&machine).position;
  run(&machine, 1);
  cam_drop_Cam(&machine.cam);
}

int main(void) {
  test_speeding_up();
}
