// Runs the sample firmware on other bottles. Its servo ends the test if the arm breaks a limit.
#define main labeler_main
#include "labeler.c"
#undef main

#include "expect.h"

// This one's sharpest bend comes just as the shaft reaches its full speed.
static void test_speeding_up(Machine *machine) {
  const cam_Point bottle[] = {{20, 25}, {70, 40}, {170, 45}, {210, 95}};
  teach(machine, "Bottle", bottle, COUNT(bottle));
  run(machine, 1);
}

static void test_gliding_to_the_ends_of_the_travel(Machine *machine) {
  for (int microns = 0; microns <= 120000; microns++) {
    glide(machine, microns / 1000.0);
    glide(machine, machine->limits.max_position);
    glide(machine, microns / 1000.0);
    glide(machine, machine->limits.min_position);
  }
}

// The curve, the ramp, the glide and the servo all have to go by the same limits.
static void test_other_limits(Machine *machine) {
  const cam_Point bottle[] = {{0, 150}, {180, 290}};
  machine->limits = (cam_Limits){.max_position = 300, .max_speed = 2000, .max_acceleration = 500};
  teach(machine, "Bottle", bottle, COUNT(bottle));
  EXPECT(machine->servo.position == 150);
  run(machine, 1);
}

// Each bottle starts wherever the last one stopped. Some are refused, some can only crawl, and some
// could go faster than the motor.
static void test_any_run_of_bottles(Machine *machine) {
  machine->limits.least_gap = 0;  // The sample's own would refuse the most crowded bottles.
  double slowest = INFINITY, fastest = 0;
  for (int round = 0; round < 3000; round++) {
    cam_Point points[240];
    size_t count = 1 + lrand48() % (round % 4 ? 6 : COUNT(points));
    double stroke = 120 * drand48(), low = (120 - stroke) * drand48();
    for (size_t i = 0; i < count; i++) {
      points[i].angle = 360 * (i + 0.8 * drand48()) / count;
      points[i].position = low + stroke * drand48();
    }

    teach(machine, "Bottle", points, count);
    run(machine, round % 3 ? 1 : -1);

    cam_F64OrNone rpm = cam_Cam_max_rpm(&machine->cam);
    if (rpm.is_some) slowest = fmin(slowest, rpm.value), fastest = fmax(fastest, rpm.value);
  }

  EXPECT(slowest < 3 && fastest > motor_max_rpm);
}

// Each sector of the shaft gets a dwell or a point, which is often at an end of the travel.
static void test_any_run_of_bottles_with_dwells(Machine *machine) {
  for (int round = 0; round < 1000; round++) {
    cam_Point points[12];
    cam_Dwell dwells[COUNT(points)];
    size_t sectors = 1 + lrand48() % COUNT(points), point_count = 0, dwell_count = 0;
    double turned_by = 360 * drand48(), width = 360.0 / sectors;
    for (size_t i = 0; i < sectors; i++) {
      double angle = turned_by + width * i, position = fmin(fmax(180 * drand48() - 30, 0), 120);
      if (i > 0 && lrand48() % 2) points[point_count++] = (cam_Point){angle, position};
      else dwells[dwell_count++] = (cam_Dwell){angle, angle + width * (0.1 + 0.8 * drand48()), position};
    }

    teach_with_dwells(machine, "Bottle", (cam_PointSlice){points, point_count},
                      (cam_DwellSlice){dwells, dwell_count});
    EXPECT(cam_Cam_follow(&machine->cam, turned_by, 1).ok.position == dwells[0].position);
    run(machine, round % 3 ? 1 : -1);
  }
}

// The trim is changed before each bottle and after it. Either may be refused for the other's sake.
static void test_any_run_of_trims(Machine *machine) {
  int accepted = 0;
  for (int round = 0; round < 1000; round++) {
    cam_Point points[] = {{60, 120 * drand48()}, {180, 120 * drand48()}, {300, 120 * drand48()}};
    cam_Dwell dwell = {330, 30, 120 * drand48()};
    set_trim(machine, 40 * drand48() - 20);
    teach_with_dwells(machine, "Bottle", (cam_PointSlice){points, COUNT(points)},
                      (cam_DwellSlice){&dwell, round % 2});

    double trim = 40 * drand48() - 20;
    set_trim(machine, trim);
    accepted += cam_Cam_trim(&machine->cam) == trim;
    run(machine, round % 3 ? 1 : -1);
  }

  EXPECT(accepted > 500 && accepted < 900);
}

static void on_a_new_machine(void (*test)(Machine *)) {
  Machine machine;
  set_up(&machine);
  test(&machine);
  cam_drop_Cam(&machine.cam);
}

int main(void) {
  srand48(1);
  on_a_new_machine(test_any_run_of_bottles);
  on_a_new_machine(test_any_run_of_bottles_with_dwells);
  on_a_new_machine(test_any_run_of_trims);
  on_a_new_machine(test_speeding_up);
  on_a_new_machine(test_other_limits);
  on_a_new_machine(test_gliding_to_the_ends_of_the_travel);
}
