// The frame that the two logs hang from, side by side, and its stopwatches.
import math { pi, tau }
import ./caber { Body, Peg, timed_swings }
import ./pose { Pose }

// A real caber swings slowly, so the page shows it this many times faster.
pub const speed_up = 3.0
pub const beam_height = 200.0
const hoist_seconds = 1.0

// Each log has its own place along the beam, and its own shelf on the rack.
pub table Side | hook_x: F64 | shelf_height: F64 {
  original     | -56.0       | 44.0
  twin         | 56.0        | 20.0
}

// `peg` is none while the logs are on the rack. `clock` is the seconds on screen since they began
// to move from the poses in `from`, which has one for each side.
pub type Rig {
  pub readonly peg: Peg? = none,
  clock: F64 = hoist_seconds,
  from: List<Pose> = Side.all.map(racked),
}

pub fn Rig.new() -> Rig { Rig {} }

// Hoists both logs to a peg from wherever they are, or with none, takes them down.
pub fn Rig.move_to(edit self, peg: Peg?, original: Body, twin: Body) {
  self = Rig { peg, clock: 0.0, from: [@pose(:original, original), @pose(:twin, twin)] }
}

pub fn Rig.advance(edit self, seconds: F64) { @clock += seconds }

// Winds the clock back by whole swings of the original, to just after its timing. A twin that has
// been reloaded then drifts from it afresh, and doesn't jump to wherever it would be by now.
pub fn Rig.rewind(edit self, original: Body) {
  peg = @peg else return
  spare_swings = max(@swings(original).floor() - F64(timed_swings + 1), 0.0)
  @clock -= spare_swings * F64(original.time(peg)) / F64(timed_swings) / speed_up / 1000.0
}

pub fn Rig.is_moving(self) -> Bool { @peg is not none or @clock < hoist_seconds }

// The real time since the logs were let go.
fn Rig.milliseconds(self) -> F64 { max(@clock - hoist_seconds, 0.0) * speed_up * 1000.0 }

// How many times a log has swung there and back.
pub fn Rig.swings(self, body: Body) -> F64 {
  peg = @peg else return 0.0
  F64(timed_swings) * @milliseconds() / F64(body.time(peg))
}

// A log's stopwatch starts when it's let go, and stops at the end of its last timed swing.
pub fn Rig.stopwatch(self, body: Body) -> Int {
  peg = @peg else return 0
  @milliseconds().to_int_clamped(0, body.time(peg))
}

pub fn Rig.has_timed(self, body: Body) -> Bool {
  @peg is some(peg) and @stopwatch(body) == body.time(peg)
}

pub fn Rig.pose(self, side: Side, body: Body) -> Pose {
  goal = if @peg is some(peg) { hung(side, peg, @swings(body)) } else { racked(side) }
  share = min(@clock / hoist_seconds, 1.0)
  eased = share * share * (3.0 - 2.0 * share)
  @from[Int(side)].toward(goal, eased, F64(caber.length) / 2.0)
}

fn racked(side: Side) -> Pose {
  Pose { x: -F64(caber.length) / 2.0, y: side.shelf_height, angle: pi / 2.0 }
}

fn hung(side: Side, peg: Peg, swings: F64) -> Pose {
  at_rest = if peg.hangs_butt_down() { pi } else { 0.0 }
  angle = at_rest + caber.release_degrees.to_radians() * (tau * swings).cos()
  Pose.holding(F64(peg.position), side.hook_x, beam_height, angle)
}
