// A labeler's firmware, with a simulated motor in place of the main shaft's drive and encoder.
#include <math.h>
#include <stdio.h>
#include <stdlib.h>

#include "cam.h"

#define COUNT(array) (sizeof(array) / sizeof(array)[0])

static const double tick_seconds = 0.001;
static const double motor_max_rpm = 300;
static const double motor_rpm_per_second = 60;

static const cam_Limits arm = {
  .min_position = 0, .max_position = 120, .max_speed = 900, .max_acceleration = 15000,
};

// Each point is a shaft angle in degrees, and the arm's position there in mm.
static const cam_Point wine_bottle[] = {
  {0, 10}, {60, 30}, {120, 85}, {180, 105}, {240, 85}, {300, 30},
};
static const cam_Point square_jar[] = {
  {0, 20}, {45, 60}, {90, 45}, {135, 80}, {180, 65}, {225, 95}, {290, 50},
};

// Every point is inside the travel, but the curve bulges out between the two at 118 mm.
static const cam_Point wide_flask[] = {{0, 10}, {90, 60}, {140, 118}, {220, 118}, {290, 50}};

typedef struct {
  double angle;
  double rpm;
} Motor;

static void turn_for_one_tick(Motor *motor, double wanted_rpm) {
  double step = motor_rpm_per_second * tick_seconds;
  if (fabs(wanted_rpm - motor->rpm) <= step) motor->rpm = wanted_rpm;
  else motor->rpm += copysign(step, wanted_rpm - motor->rpm);

  motor->angle = fmod(motor->angle + motor->rpm * 6 * tick_seconds, 360);
}

// One pass of the control loop. Real firmware would send the result to the arm's servo.
static cam_Motion control(const cam_Cam *cam, Motor *motor, double wanted_rpm) {
  turn_for_one_tick(motor, wanted_rpm);
  cam_MotionOrFault answer = cam_Cam_follow(cam, motor->angle, motor->rpm);
  if (answer.kind == cam_MotionOrFault_failed) {
    fprintf(stderr, "Emergency stop: fault %d\n", answer.failed);
    exit(1);
  }

  return answer.ok;
}

// Brings the shaft up to speed, watches the arm for five seconds, and stops again.
static void run(const cam_Cam *cam, Motor *motor, int direction) {
  cam_F64OrNone recommended = cam_Cam_max_rpm(cam);
  if (!recommended.is_some) return;

  double rpm = direction * fmin(recommended.value, motor_max_rpm);
  while (motor->rpm != rpm) control(cam, motor, rpm);

  double low = INFINITY, high = -INFINITY, speed = 0, acceleration = 0;
  for (int tick = 0; tick < 5 / tick_seconds; tick++) {
    cam_Motion motion = control(cam, motor, rpm);
    low = fmin(low, motion.position);
    high = fmax(high, motion.position);
    speed = fmax(speed, fabs(motion.speed));
    acceleration = fmax(acceleration, fabs(motion.acceleration));
  }

  while (motor->rpm != 0) control(cam, motor, 0);
  printf("  at %.1f rpm: %.1f to %.1f mm, up to %.0f mm/s and %.0f mm/s^2\n", rpm, low, high, speed,
         acceleration);
}

static void print_refusal(cam_Refusal refusal) {
  switch (refusal.kind) {
    case cam_Refusal_no_points:
      puts("no points were taught");
      break;
    case cam_Refusal_bad_point:
      printf("point %d is out of range\n", (int)refusal.bad_point + 1);
      break;
    case cam_Refusal_conflicting_points:
      printf("two positions were taught at %.1f degrees\n", refusal.conflicting_points);
      break;
    case cam_Refusal_bad_travel:
    case cam_Refusal_bad_max_speed:
    case cam_Refusal_bad_max_acceleration:
      puts("the arm's limits are out of range");
      break;
    case cam_Refusal_overshoot:
      printf("the arm would reach %.1f mm at %.1f degrees\n", refusal.overshoot.position,
             refusal.overshoot.angle);
      break;
  }
}

// A new curve takes over at once, so call this only while the shaft is stopped. Real firmware would
// then move the arm gently onto it.
static void teach(cam_Cam *cam, const char *bottle, const cam_Point *points, size_t count) {
  cam_F64OrRefusal answer = cam_Cam_teach(cam, (cam_PointSlice){points, count}, &arm);
  if (answer.kind == cam_F64OrRefusal_ok) {
    printf("%s: accepted, up to %.1f rpm\n", bottle, answer.ok);
  } else {
    printf("%s: refused, ", bottle);
    print_refusal(answer.failed);
  }
}

int main(void) {
  Motor motor = {0};
  cam_Cam cam;
  cam_Cam_new(&cam);

  teach(&cam, "Wine bottle", wine_bottle, COUNT(wine_bottle));
  run(&cam, &motor, 1);
  run(&cam, &motor, -1);

  teach(&cam, "Square jar", square_jar, COUNT(square_jar));
  run(&cam, &motor, 1);

  // This one is refused, so the machine still runs the jar's curve.
  teach(&cam, "Wide flask", wide_flask, COUNT(wide_flask));
  run(&cam, &motor, 1);

  cam_drop_Cam(&cam);
}
