// Where a log is. x and y are its tip's, in inches, and y is the height above the ground. The angle
// is from the tip to the butt, in radians clockwise from straight up.
pub data Pose { x: F64, y: F64, angle: F64 }

// The pose in which the point that's `along` inches from the tip is at x and y.
pub fn Pose.holding(along: F64, x: F64, y: F64, angle: F64) -> Pose {
  Pose { x: x - along * angle.sin(), y: y - along * angle.cos(), angle }
}

// Where the point that's `along` inches from the tip is.
pub fn Pose.point(self, along: F64) -> (F64, F64) {
  (@x + along * @angle.sin(), @y + along * @angle.cos())
}

// The pose that's `share` of the way to another. The log turns about the point at `along`.
pub fn Pose.toward(self, other: Pose, share: F64, along: F64) -> Pose {
  ((x, y), (to_x, to_y)) = (@point(along), other.point(along))
  angle = @angle + (other.angle - @angle) * share
  Pose.holding(along, x + (to_x - x) * share, y + (to_y - y) * share, angle)
}
