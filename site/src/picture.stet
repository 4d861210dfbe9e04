// Where things go in the picture of the field. It's in inches, and y runs down from the ground.
import ./pose { Pose }

pub const left = -130.0
pub const top = -315.0
pub const width = 620.0
pub const height = 341.0

// The twin's lane is further from the viewer.
pub const far_lane_x = 20.0
pub const far_lane_y = -9.0

// A label such as "22 feet" reaches no further than this from its center, at its largest.
const label_reach_x = 62.0
const label_reach_y = 22.0

// The line from the log's tip to the twin's, as they're drawn in their lanes.
pub data Measure { x1: F64, y1: F64, x2: F64, y2: F64 }

pub fn Measure.new(original: Pose, twin: Pose) -> Measure {
  Measure { x1: original.x, y1: -original.y, x2: far_lane_x + twin.x, y2: far_lane_y - twin.y }
}

// The label's center is beside the middle of the line, on its upper side. It's just far enough off
// to leave the line clear, unless that would take it out of the picture.
pub fn Measure.label(self) -> (F64, F64) {
  slope = (if @x1 <= @x2 { @y2 - @y1 } else { @y1 - @y2 }).atan2((@x2 - @x1).abs())
  (up_x, up_y) = (slope.sin(), -slope.cos())
  distance = label_reach_x * up_x.abs() + label_reach_y * up_y.abs()
  (x, y) = ((@x1 + @x2) / 2.0 + up_x * distance, (@y1 + @y2) / 2.0 + up_y * distance)
  (
    x.clamp(left + label_reach_x, left + width - label_reach_x),
    y.clamp(top + label_reach_y, top + height - label_reach_y),
  )
}
