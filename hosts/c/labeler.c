// A labeler's firmware, with a simulated motor and servo in place of the main shaft and the arm.
#include <math.h>
#include <stdio.h>
#include <stdlib.h>

#include "cam.h"

#define COUNT(array) (sizeof(array) / sizeof(array)[0])

static const double tick_seconds = 0.001;
static const double motor_max_rpm = 300;
static const double motor_max_rpm_per_second = 60;

// The recommended speed is for a steady shaft. Running at this share of it leaves the arm some
// acceleration to spare, for starting and stopping.
static const double speed_share = 0.98;

// Each point is a shaft angle in degrees, and the arm's position there in mm.
static const cam_Point wine_bottle[] = {
  {0, 10}, {60, 30}, {120, 85}, {180, 105}, {240, 85}, {300, 30},
};
static const cam_Point square_jar[] = {
  {0, 20}, {45, 60}, {90, 45}, {135, 80}, {180, 65}, {225, 95}, {290, 50},
};

// Every point is inside the travel, but the curve bulges out between the two at 118 mm.
static const cam_Point wide_flask[] = {{0, 10}, {90, 60}, {140, 118}, {220, 118}, {290, 50}};

// The technician came round and taught the second point again, a tenth of a degree further on.
static const cam_Point wine_bottle_again[] = {
  {0, 10}, {60, 30}, {120, 85}, {180, 105}, {240, 85}, {300, 30}, {420.1, 30},
};

// The arm stands at 0 mm while it picks up a label, and at 100 mm while it presses it on. Each
// dwell is a start angle, an end angle and a position. The point slows the arm near the bottle.
static const cam_Dwell beer_bottle_dwells[] = {{330, 30, 0}, {150, 210, 100}};
static const cam_Point beer_bottle[] = {{120, 90}};

typedef struct {
  double angle;
  double rpm;
  double rpm_per_second;  // How fast it's set to speed up and brake.
} Motor;

typedef struct {
  double position;
  double speed;
} Servo;

typedef struct {
  cam_Limits limits;  // Teaching, the servo and the shaft's ramp all go by these.
  cam_Cam cam;
  Motor motor;
  Servo servo;
} Machine;

static void turn_for_one_tick(Motor *motor, double wanted_rpm) {
  double step = motor->rpm_per_second * tick_seconds;
  if (fabs(wanted_rpm - motor->rpm) <= step) motor->rpm = wanted_rpm;
  else motor->rpm += copysign(step, wanted_rpm - motor->rpm);

  motor->angle = fmod(motor->angle + motor->rpm * 6 * tick_seconds, 360);
}

// Like a real servo, this trips if it's sent somewhere that the arm can't reach in time.
static void move_for_one_tick(Machine *machine, double position) {
  const cam_Limits *limits = &machine->limits;
  double speed = (position - machine->servo.position) / tick_seconds;
  double acceleration = (speed - machine->servo.speed) / tick_seconds;
  if (position < limits->min_position || position > limits->max_position ||
      fabs(speed) > limits->max_speed || fabs(acceleration) > limits->max_acceleration) {
    fprintf(stderr, "The servo tripped at %.1f mm, %.0f mm/s and %.0f mm/s^2\n", position, speed,
            acceleration);
    exit(1);
  }

  machine->servo = (Servo){position, speed};
}

static cam_Motion follow(const Machine *machine) {
  cam_MotionOrFault answer = cam_Cam_follow(&machine->cam, machine->motor.angle, machine->motor.rpm);
  if (answer.kind == cam_MotionOrFault_failed) {
    fprintf(stderr, "Emergency stop: fault %d\n", answer.failed);
    exit(1);
  }

  return answer.ok;
}

// One pass of the control loop.
static cam_Motion control(Machine *machine, double wanted_rpm) {
  turn_for_one_tick(&machine->motor, wanted_rpm);
  cam_Motion motion = follow(machine);
  move_for_one_tick(machine, motion.position);
  return motion;
}

// Returns how fast the shaft may speed up or brake, in rpm a second, on any curve with this
// recommended speed. The curve's bend takes up to speed_share² of the arm's acceleration. Each rpm
// a second adds the arm's speed at 1 rpm, which is at most max_speed / recommended_rpm.
static double safe_ramp(const cam_Limits *limits, double recommended_rpm) {
  double spare_acceleration = (1 - speed_share * speed_share) * limits->max_acceleration;
  return spare_acceleration * recommended_rpm / limits->max_speed;
}

// Brings the shaft up to speed, watches the arm for five seconds, and stops again.
static void run(Machine *machine, int direction) {
  cam_F64OrNone recommended = cam_Cam_max_rpm(&machine->cam);
  if (!recommended.is_some) return;

  double rpm = direction * fmin(speed_share * recommended.value, motor_max_rpm);
  machine->motor.rpm_per_second =
    fmin(safe_ramp(&machine->limits, recommended.value), motor_max_rpm_per_second);
  while (machine->motor.rpm != rpm) control(machine, rpm);

  double low = INFINITY, high = -INFINITY, speed = 0, acceleration = 0;
  for (int tick = 0; tick < 5 / tick_seconds; tick++) {
    cam_Motion motion = control(machine, rpm);
    low = fmin(low, motion.position);
    high = fmax(high, motion.position);
    speed = fmax(speed, fabs(motion.speed));
    acceleration = fmax(acceleration, fabs(motion.acceleration));
  }

  while (machine->motor.rpm != 0) control(machine, 0);
  printf("  at %.1f rpm: %.1f to %.1f mm, up to %.0f mm/s and %.0f mm/s^2\n", rpm, low, high, speed,
         acceleration);
}

// Rounds a recommended speed down to a tenth of an rpm, since an operator keys in what's shown.
static double shown_rpm(double rpm) {
  double tenths = floor(rpm * 10);
  if (tenths / 10 > rpm) tenths--;  // Multiplying by 10 can itself round up.
  return tenths / 10;
}

static void print_overshoot(cam_Overshoot overshoot) {
  printf("the arm would reach %.1f mm at %.1f degrees\n", overshoot.position, overshoot.angle);
}

static void print_refusal(cam_Refusal refusal) {
  switch (refusal.kind) {
    case cam_Refusal_no_points:
      puts("no points were taught");
      break;
    case cam_Refusal_bad_point:
      printf("point %d is out of range\n", (int)refusal.bad_point + 1);
      break;
    case cam_Refusal_conflicting_points:
      printf("two positions were taught at %.1f degrees\n", refusal.conflicting_points);
      break;
    case cam_Refusal_bad_travel:
    case cam_Refusal_bad_max_speed:
    case cam_Refusal_bad_max_acceleration:
    case cam_Refusal_bad_least_gap:
      puts("the arm's limits are out of range");
      break;
    case cam_Refusal_overshoot:
      print_overshoot(refusal.overshoot);
      break;
    case cam_Refusal_too_close:
      printf("the points at %.3f and %.3f degrees are too close\n", refusal.too_close.first_angle,
             refusal.too_close.second_angle);
      break;
    case cam_Refusal_bad_dwell:
      printf("dwell %d is out of range, or ends where it starts\n", (int)refusal.bad_dwell + 1);
      break;
    case cam_Refusal_overlapping_dwells:
      printf("dwells %d and %d overlap\n", (int)refusal.overlapping_dwells.first_index + 1,
             (int)refusal.overlapping_dwells.second_index + 1);
      break;
  }
}

// Moves the arm from rest to rest, as 10t³ - 15t⁴ + 6t⁵. That has no jolt, a slope of under 2 and a
// bend of under 6.
static void glide(Machine *machine, double to) {
  const cam_Limits *limits = &machine->limits;
  double from = machine->servo.position, distance = fabs(to - from);
  double seconds =
    fmax(2 * distance / limits->max_speed, sqrt(6 * distance / limits->max_acceleration));
  for (int tick = 0; tick * tick_seconds < seconds; tick++) {
    double t = tick * tick_seconds / seconds;
    double position = from + (to - from) * t * t * t * (10 - 15 * t + 6 * t * t);

    // Rounding can carry it just past where it's going, which may be the end of the travel.
    move_for_one_tick(machine, from < to ? fmin(position, to) : fmax(position, to));
  }

  move_for_one_tick(machine, to);
  move_for_one_tick(machine, to);  // It's at rest once it has stayed there for a tick.
}

// A new curve takes over at once, and puts the arm somewhere else. So teach only while the shaft is
// stopped, and this brings the arm there before the control loop runs again.
static void finish_teaching(Machine *machine, const char *bottle, cam_F64OrRefusal answer) {
  if (answer.kind == cam_F64OrRefusal_ok) {
    printf("%s: accepted, up to %.1f rpm\n", bottle, shown_rpm(answer.ok));
    glide(machine, follow(machine).position);
  } else {
    printf("%s: refused, ", bottle);
    print_refusal(answer.failed);
  }
}

static void teach(Machine *machine, const char *bottle, const cam_Point *points, size_t count) {
  cam_PointSlice slice = {points, count};
  finish_teaching(machine, bottle, cam_Cam_teach(&machine->cam, slice, &machine->limits));
}

static void teach_with_dwells(Machine *machine, const char *bottle, cam_PointSlice points,
                              cam_DwellSlice dwells) {
  finish_teaching(machine, bottle,
                  cam_Cam_teach_with_dwells(&machine->cam, points, dwells, &machine->limits));
}

// A new trim takes over at once too, so it's also set with the shaft stopped.
static void set_trim(Machine *machine, double trim) {
  cam_NothingOrTrimRefusal answer = cam_Cam_set_trim(&machine->cam, trim);
  printf("Trim of %.1f mm: ", trim);
  if (answer.kind == cam_NothingOrTrimRefusal_ok) {
    puts("accepted");
    bool has_curve = cam_Cam_max_rpm(&machine->cam).is_some;
    if (has_curve) glide(machine, follow(machine).position);
  } else if (answer.failed.kind == cam_TrimRefusal_overshoot) {
    printf("refused, ");
    print_overshoot(answer.failed.overshoot);
  } else {
    puts("refused, it's out of range");
  }
}

static void set_up(Machine *machine) {
  *machine = (Machine){
    .limits = {
      .min_position = 0, .max_position = 120, .max_speed = 900, .max_acceleration = 15000,
      .least_gap = 2,
    },
  };
  cam_Cam_new(&machine->cam);
}

int main(void) {
  Machine machine;
  set_up(&machine);

  teach(&machine, "Wine bottle", wine_bottle, COUNT(wine_bottle));
  run(&machine, 1);
  run(&machine, -1);

  teach(&machine, "Square jar", square_jar, COUNT(square_jar));
  run(&machine, 1);

  // This one is refused, so the machine still runs the jar's curve.
  teach(&machine, "Wide flask", wide_flask, COUNT(wide_flask));
  run(&machine, 1);

  teach(&machine, "Wine bottle again", wine_bottle_again, COUNT(wine_bottle_again));

  teach_with_dwells(&machine, "Beer bottle", (cam_PointSlice){beer_bottle, COUNT(beer_bottle)},
                    (cam_DwellSlice){beer_bottle_dwells, COUNT(beer_bottle_dwells)});
  run(&machine, 1);

  // The pad has been changed. The arm picks up its labels at the very end of its travel, so this
  // bottle can only be trimmed upward.
  set_trim(&machine, -0.5);
  set_trim(&machine, 0.5);
  run(&machine, 1);

  cam_drop_Cam(&machine.cam);
  return 0;
}
