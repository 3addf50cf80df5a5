// Turns a place on the curve into motion in time.

import ./piece { Pose }
import ./units { max_magnitude }

// The shaft's speed, which is negative when it runs backward.
pub type Rpm = F64 where -max_magnitude <= it <= max_magnitude

pub const degrees_per_second_per_rpm = 6.0

// The arm's position in mm, its speed in mm/s, and its acceleration in mm/s². The last two are
// positive toward higher positions.
pub data Motion { position: F64, speed: F64, acceleration: F64 }

pub fn motion_at(pose: Pose, rpm: Rpm) -> Motion {
  claim if pose.slope.abs() <= 1e37 and pose.bend.abs() <= 1e37 {
    result.speed.abs() <= 1e57 and result.acceleration.abs() <= 1e57
  }

  rate = degrees_per_second_per_rpm * rpm
  Motion {
    position: pose.position,
    speed: pose.slope * rate,
    acceleration: pose.bend * rate * rate,
  }
}
