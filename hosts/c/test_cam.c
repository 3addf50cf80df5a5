// Tests the built library through its header, as firmware would call it.
#include <math.h>
#include <stdio.h>
#include <stdlib.h>

#include "cam.h"
#include "expect.h"

static const cam_Limits arm = {
  .min_position = 0, .max_position = 90, .max_speed = 270, .max_acceleration = 20000,
};
static const cam_Point stroke[] = {{.angle = 0, .position = 0}, {.angle = 180, .position = 90}};
static const int million = 1000000;

static bool is_near(double a, double b) { return fabs(a - b) < 1e-6; }

static cam_Motion follow(const cam_Cam *cam, double angle, double rpm) {
  cam_MotionOrFault answer = cam_Cam_follow(cam, angle, rpm);
  EXPECT(answer.kind == cam_MotionOrFault_ok);
  return answer.ok;
}

static bool fails_with(cam_MotionOrFault answer, cam_Fault fault) {
  return answer.kind == cam_MotionOrFault_failed && answer.failed == fault;
}

static double teach(cam_Cam *cam, const cam_Point *points, size_t count) {
  cam_F64OrRefusal answer = cam_Cam_teach(cam, (cam_PointSlice){points, count}, &arm);
  EXPECT(answer.kind == cam_F64OrRefusal_ok);
  return answer.ok;
}

static cam_Refusal refusal_of(cam_Cam *cam, const cam_Point *points, size_t count) {
  cam_F64OrRefusal answer = cam_Cam_teach(cam, (cam_PointSlice){points, count}, &arm);
  EXPECT(answer.kind == cam_F64OrRefusal_failed);
  return answer.failed;
}

static void test_following(cam_Cam *cam) {
  EXPECT(fails_with(cam_Cam_follow(cam, 0, 0), cam_Fault_not_taught));
  teach(cam, stroke, 2);

  cam_Motion motion = follow(cam, -315, -30);
  EXPECT(is_near(motion.position, 14.0625));
  EXPECT(is_near(motion.speed, -101.25));
  EXPECT(is_near(motion.acceleration, 270));

  EXPECT(fails_with(cam_Cam_follow(cam, NAN, 30), cam_Fault_bad_angle));
  EXPECT(fails_with(cam_Cam_follow(cam, 45, INFINITY), cam_Fault_bad_rpm));
}

// C's fmod is exact, so it says where an angle of any size is on the shaft.
static void test_a_running_total(cam_Cam *cam) {
  teach(cam, stroke, 2);
  for (double total = 361; isfinite(total); total *= -1.37) {
    double angle = fmod(total, 360);
    cam_Motion motion = follow(cam, total, 30), expected = follow(cam, angle < 0 ? angle + 360 : angle, 30);
    EXPECT(motion.position == expected.position && motion.speed == expected.speed);
  }
}

static void test_the_points_are_copied(cam_Cam *cam) {
  cam_Point points[] = {stroke[0], stroke[1]};
  teach(cam, points, 2);
  points[1].position = 5;
  EXPECT(follow(cam, 180, 30).position == 90);
}

static void test_refusals(cam_Cam *cam) {
  teach(cam, stroke, 2);
  EXPECT(refusal_of(cam, NULL, 0).kind == cam_Refusal_no_points);

  cam_Point unreadable[] = {stroke[0], {.angle = 90, .position = NAN}};
  cam_Refusal refusal = refusal_of(cam, unreadable, 2);
  EXPECT(refusal.kind == cam_Refusal_bad_point && refusal.bad_point == 1);

  // The curve bulges out of the travel between the last two.
  cam_Point bulge[] = {stroke[0], {.angle = 120, .position = 90}, {.angle = 240, .position = 90}};
  refusal = refusal_of(cam, bulge, 3);
  EXPECT(refusal.kind == cam_Refusal_overshoot);
  EXPECT(is_near(refusal.overshoot.angle, 180) && is_near(refusal.overshoot.position, 112.5));

  EXPECT(follow(cam, 180, 30).position == 90);
}

static void test_the_least_gap(cam_Cam *cam) {
  const cam_Point twice[] = {{0, 45}, {180, 45}, {-0.5, 45}};
  teach(cam, twice, 3);  // The initializer of `arm` leaves the least gap out.

  cam_Limits limits = arm;
  limits.least_gap = 2;
  cam_F64OrRefusal answer = cam_Cam_teach(cam, (cam_PointSlice){twice, 3}, &limits);
  EXPECT(answer.kind == cam_F64OrRefusal_failed && answer.failed.kind == cam_Refusal_too_close);
  EXPECT(answer.failed.too_close.first_angle == 359.5 && answer.failed.too_close.second_angle == 0);

  limits.least_gap = NAN;
  answer = cam_Cam_teach(cam, (cam_PointSlice){twice, 3}, &limits);
  EXPECT(answer.kind == cam_F64OrRefusal_failed && answer.failed.kind == cam_Refusal_bad_least_gap);
}

static void test_the_recommended_speed(cam_Cam *cam) {
  EXPECT(!cam_Cam_max_rpm(cam).is_some);

  double rpm = teach(cam, stroke, 2);
  EXPECT(is_near(rpm, 60) && cam_Cam_max_rpm(cam).value == rpm);
  EXPECT(follow(cam, 90, rpm).speed <= arm.max_speed);
}

// Measures the arm's speed and acceleration from its positions alone, as an encoder on it would,
// from half a revolution before the join to half a revolution after.
static void test_the_measured_motion(cam_Cam *cam) {
  const cam_Point uneven[] = {{20, 30}, {95, 70}, {130, 60}, {250, 75}, {340, 15}};
  double rpm = teach(cam, uneven, 5), tick = 1e-4;

  for (int direction = -1; direction <= 1; direction += 2) {
    double step = direction * rpm * 6 * tick;
    for (double angle = -180 * direction; fabs(angle) <= 180; angle += step) {
      cam_Motion now = follow(cam, angle, direction * rpm);
      double before = follow(cam, angle - step, direction * rpm).position;
      double after = follow(cam, angle + step, direction * rpm).position;
      double speed = (after - before) / (2 * tick);
      double acceleration = (after - 2 * now.position + before) / (tick * tick);

      EXPECT(fabs(speed - now.speed) < 0.001 && fabs(acceleration - now.acceleration) < 1);
      EXPECT(fabs(speed) <= arm.max_speed && fabs(acceleration) <= arm.max_acceleration);
    }
  }
}

static bool set_trim(cam_Cam *cam, double trim) {
  return cam_Cam_set_trim(cam, trim).kind == cam_NothingOrTrimRefusal_ok;
}

static cam_TrimRefusal refusal_of_trim(cam_Cam *cam, double trim) {
  cam_NothingOrTrimRefusal answer = cam_Cam_set_trim(cam, trim);
  EXPECT(answer.kind == cam_NothingOrTrimRefusal_failed);
  return answer.failed;
}

static void test_the_trim(cam_Cam *cam) {
  EXPECT(cam_Cam_trim(cam) == 0 && set_trim(cam, 2.5));

  cam_Refusal refusal = refusal_of(cam, stroke, 2);
  EXPECT(refusal.kind == cam_Refusal_overshoot && is_near(refusal.overshoot.position, 92.5));

  const cam_Point shorter[] = {{0, 10}, {180, 80}};
  teach(cam, shorter, 2);
  EXPECT(refusal_of_trim(cam, NAN).kind == cam_TrimRefusal_bad_trim);

  cam_TrimRefusal too_far = refusal_of_trim(cam, 11);
  EXPECT(too_far.kind == cam_TrimRefusal_overshoot);
  EXPECT(is_near(too_far.overshoot.angle, 180) && is_near(too_far.overshoot.position, 91));
  EXPECT(cam_Cam_trim(cam) == 2.5 && follow(cam, 180, 30).position == 82.5);
}

static void test_a_million_points(cam_Cam *cam) {
  cam_Point *points = malloc(million * sizeof *points);
  EXPECT(points);
  for (int i = 0; i < million; i++) {
    double angle = -360.0 * i / million;
    points[i] = (cam_Point){.angle = angle, .position = 45 + 40 * sin(angle * M_PI / 180)};
  }

  // The wave's top speed is 40 mm for each radian.
  EXPECT(is_near(teach(cam, points, million), arm.max_speed / 40 * 60 / (2 * M_PI)));
  for (int i = 0; i < million; i++) EXPECT(follow(cam, points[i].angle, 1).position == points[i].position);

  EXPECT(is_near(refusal_of_trim(cam, 5.5).overshoot.position, 90.5) && set_trim(cam, 5));
  for (int i = 0; i < million; i++) EXPECT(follow(cam, points[i].angle, 1).position == points[i].position + 5);
  EXPECT(set_trim(cam, 5 + 1e-10) && follow(cam, 90, 1).position == 90);

  // Only the last gap of the revolution is short, once the point before 0 has moved toward it.
  cam_Limits limits = arm;
  limits.least_gap = 360.0 / million;
  EXPECT(cam_Cam_teach(cam, (cam_PointSlice){points, million}, &limits).kind == cam_F64OrRefusal_ok);
  points[1].angle /= 2;
  cam_F64OrRefusal answer = cam_Cam_teach(cam, (cam_PointSlice){points, million}, &limits);
  EXPECT(answer.kind == cam_F64OrRefusal_failed && answer.failed.kind == cam_Refusal_too_close);
  EXPECT(answer.failed.too_close.first_angle == 360 + points[1].angle);
  free(points);
}

static cam_F64OrRefusal teach_dwells(cam_Cam *cam, const cam_Dwell *dwells, size_t count) {
  return cam_Cam_teach_with_dwells(cam, (cam_PointSlice){NULL, 0}, (cam_DwellSlice){dwells, count}, &arm);
}

static bool is_still_at(cam_Motion motion, double position) {
  return motion.position == position && motion.speed == 0 && motion.acceleration == 0;
}

static void test_dwells(cam_Cam *cam) {
  cam_Dwell dwells[] = {{.start_angle = 330, .end_angle = 30, .position = 0}, {150, 210, 90}, {20, 60, 0}};
  EXPECT(teach_dwells(cam, dwells, 2).kind == cam_F64OrRefusal_ok);

  cam_F64OrRefusal answer = teach_dwells(cam, dwells, 3);
  EXPECT(answer.kind == cam_F64OrRefusal_failed && answer.failed.kind == cam_Refusal_overlapping_dwells);
  EXPECT(answer.failed.overlapping_dwells.first_index == 0);
  EXPECT(answer.failed.overlapping_dwells.second_index == 2);

  dwells[1].position = NAN;
  answer = teach_dwells(cam, dwells, 3);
  EXPECT(answer.kind == cam_F64OrRefusal_failed && answer.failed.kind == cam_Refusal_bad_dwell);
  EXPECT(answer.failed.bad_dwell == 1);

  answer = teach_dwells(cam, NULL, 0);
  EXPECT(answer.kind == cam_F64OrRefusal_failed && answer.failed.kind == cam_Refusal_no_points);
  EXPECT(is_still_at(follow(cam, -10, 80), 0) && is_still_at(follow(cam, 540, -80), 90));
}

// They're taught backward. Every other point is in a dwell, and the rest are between two.
static void test_a_million_dwells(cam_Cam *cam) {
  cam_Dwell *dwells = malloc(million * sizeof *dwells);
  cam_Point *points = malloc(million * sizeof *points);
  EXPECT(dwells && points);
  double step = 360.0 / million;
  for (int i = 0; i < million; i++) {
    dwells[i] = (cam_Dwell){-step * i, -step * (i - 0.5), i % 2 ? 90 : 0};
    points[i] = i % 2 ? (cam_Point){-step * (i - 0.25), 90} : (cam_Point){-step * (i - 0.75), 40};
  }

  cam_F64OrRefusal answer =
    cam_Cam_teach_with_dwells(cam, (cam_PointSlice){points, million}, (cam_DwellSlice){dwells, million}, &arm);
  EXPECT(answer.kind == cam_F64OrRefusal_ok);
  for (int i = 0; i < million; i++) {
    EXPECT(is_still_at(follow(cam, dwells[i].start_angle, 1), dwells[i].position));
    EXPECT(is_still_at(follow(cam, dwells[i].end_angle, 1), dwells[i].position));
    EXPECT(follow(cam, points[i].angle, 1).position == points[i].position);
  }

  EXPECT(refusal_of_trim(cam, 0.5).overshoot.position == 90.5 && set_trim(cam, 0));
  EXPECT(set_trim(cam, 1e-10) && is_still_at(follow(cam, dwells[1].start_angle, 1), 90));
  free(dwells);
  free(points);
}

static void run(void (*test)(cam_Cam *)) {
  cam_Cam cam;
  cam_Cam_new(&cam);
  test(&cam);
  cam_drop_Cam(&cam);
}

int main(void) {
  run(test_following);
  run(test_a_running_total);
  run(test_the_points_are_copied);
  run(test_refusals);
  run(test_the_least_gap);
  run(test_the_recommended_speed);
  run(test_the_measured_motion);
  run(test_the_trim);
  run(test_a_million_points);
  run(test_dwells);
  run(test_a_million_dwells);
  puts("The C tests passed.");
}
