// The toss. A log is carried at a run, heaved by its tip, flies, lands on one end, and topples.
// Both logs get the very same heave, which is an upward impulse in pound-inches a second.
import math { pi }
import ./caber { Body, gravity }
import ./pose { Pose }

pub const frames_a_second = 60.0
pub const carry_seconds = 1.5
pub const run_speed = 130.0

const length = F64(caber.length)
const hand_height = 48.0
const release_lean = 0.5

// The thrower heaves just hard enough that the real log creeps over the top at this many radians a
// second. A log that teeters magnifies the least difference.
const wanted_creep = 0.05

// A log is turned if it lands on its butt and goes over. One that's overspun lands on its tip.
pub type Ending = turned | fell_back | overspun

// There's a pose for each frame, from the start of the run until the log lies still.
pub data Flight { poses: List<Pose>, ending: Ending }

// The moment that an end lands. `end` is how far that is from the tip, and `spin` is how fast the
// log then turns about it.
data Landing { seconds: F64, end: F64, angle: F64, spin: F64 }

pub fn perfect_heave(body: Body) -> F64 {
  // These would spin the log at 1.5 and 2.6 radians a second, which are too little and too much.
  (weak, strong) = (1.5 / spin(body, 1.0), 2.6 / spin(body, 1.0))
  crossover(weak, strong, heave => {
    landed = landing(body, heave)
    landed.angle >= pi
      or (landed.spin > 0.0 and creep_squared(body, landed) >= wanted_creep.powi(2))
  })
}

// A flight from which any one frame can be worked out, without the others. `angles` has one for
// each frame from `landing_frame` on.
type Course { launch: Launch, landing_frame: Size, end: F64, pivot_x: F64, angles: List<F64> }
  claim not @angles.is_empty()

fn Course.new(body: Body, heave: F64) -> Course {
  landed = landing(body, heave)
  var landing_frame = 0
  while seconds_at(landing_frame) < landed.seconds { landing_frame += 1 }
  (pivot_x, _) = flying(body, heave, landed.seconds).point(landed.end)
  angles = toppling(body, landed, seconds_at(landing_frame) - landed.seconds)
  Course { launch: Launch(body, heave), landing_frame, end: landed.end, pivot_x, angles }
}

fn Course.frames(self) -> Int { @landing_frame + @angles.size }

// A frame after the last has the log lying where it fell.
fn Course.pose(self, frame: Int) -> Pose {
  if frame >= @landing_frame {
    angle = @angles[min(frame - @landing_frame, @angles.size - 1)]
    return Pose.holding(@end, @pivot_x, 0.0, angle)
  }

  seconds = seconds_at(frame)
  if seconds < 0.0 { carried(seconds) } else { @launch.pose(seconds) }
}

pub fn flight(body: Body, heave: F64) -> Flight {
  // What's drawn is the course that the dealer checked.
  claim result.poses.size == Course(body, heave).frames()
  claim every frame: Size {
    identical(result.pose_at(frame), Course(body, heave).pose(frame))
  }

  course = Course(body, heave)
  poses = List.filled_by(course.frames(), frame => course.pose(frame))
  if course.end != length { return Flight { poses, ending: :overspun } }
  Flight {
    poses,
    ending: if course.angles[course.angles.size - 1] > pi { :turned } else { :fell_back },
  }
}

// A frame's time, counted from the heave.
fn seconds_at(frame: Int) -> F64 { F64(frame) / frames_a_second - carry_seconds }

// Here `seconds` is negative, since it counts from the heave.
fn carried(seconds: F64) -> Pose {
  lean = release_lean * (1.0 + seconds / carry_seconds).powi(3)
  Pose { x: run_speed * seconds, y: hand_height, angle: lean }
}

// How a log leaves the hands. x and y are its balance point's.
data Launch { balance: F64, x: F64, y: F64, lift: F64, spin: F64 }

fn Launch.new(body: Body, heave: F64) -> Launch {
  (x, y) = carried(0.0).point(body.balance())
  Launch { balance: body.balance(), x, y, lift: lift(body, heave), spin: spin(body, heave) }
}

fn Launch.pose(self, seconds: F64) -> Pose {
  rise = (@lift - gravity * seconds / 2.0) * seconds
  Pose.holding(@balance, @x + run_speed * seconds, @y + rise, release_lean + @spin * seconds)
}

fn flying(body: Body, heave: F64, seconds: F64) -> Pose { Launch(body, heave).pose(seconds) }

fn lift(body: Body, heave: F64) -> F64 { heave / F64(body.weight) }

fn spin(body: Body, heave: F64) -> F64 {
  lift(body, heave) * body.balance() * release_lean.sin() / body.spread().powi(2)
}

// The end sticks in the turf, so the log keeps only its angular momentum about that spot.
fn landing(body: Body, heave: F64) -> Landing {
  seconds = seconds_aloft(body, heave)
  angle = flying(body, heave, seconds).angle
  end = if angle.cos() < 0.0 { length } else { 0.0 }
  climb_speed = lift(body, heave) - gravity * seconds
  momentum = body.spread().powi(2) * spin(body, heave)
    + (body.balance() - end) * (run_speed * angle.cos() - climb_speed * angle.sin())
  Landing { seconds, end, angle, spin: momentum / inertia_about(body, end) }
}

fn seconds_aloft(body: Body, heave: F64) -> F64 {
  (launch, step) = (Launch(body, heave), 1.0 / frames_a_second)
  var seconds = step
  while is_aloft(launch.pose(seconds)) { seconds += step }
  crossover(seconds - step, seconds, moment => not is_aloft(launch.pose(moment)))
}

fn is_aloft(pose: Pose) -> Bool { pose.y > 0.0 and pose.point(length).1 > 0.0 }

// How hard the log is to turn about one end, for each pound that it weighs.
fn inertia_about(body: Body, end: F64) -> F64 {
  body.spread().powi(2) + (body.balance() - end).powi(2)
}

// A log that stands on the end that landed speeds up by this times the sine of its angle.
fn toppling_pull(body: Body, landed: Landing) -> F64 {
  gravity * (body.balance() - landed.end) / inertia_about(body, landed.end)
}

// The square of the spin that a log has when it's upright. It's negative if it can't rise that far.
fn creep_squared(body: Body, landed: Landing) -> F64 {
  climb = 1.0 - landed.angle.cos().abs()
  landed.spin.powi(2) - 2.0 * toppling_pull(body, landed).abs() * climb
}

// The log's angle in each frame until it lies flat. The first frame is `delay` after it lands.
fn toppling(body: Body, landed: Landing, delay: F64) -> List<F64> {
  claim not result.is_empty()

  upright = (landed.angle / pi).round() * pi
  pull = toppling_pull(body, landed)
  var angles = List<F64>(), angle = landed.angle, speed = landed.spin, step = delay
  loop {
    speed += pull * angle.sin() * step / 2.0
    angle += speed * step
    speed += pull * angle.sin() * step / 2.0
    angles.push(angle.clamp(upright - pi / 2.0, upright + pi / 2.0))
    if (angle - upright).abs() >= pi / 2.0 { return angles }
    step = 1.0 / frames_a_second
  }
}

// Finds by halving where `is_past` turns true.
fn crossover(low: F64, high: F64, is_past: fn(F64) -> Bool) -> F64 {
  var before = low, after = high
  for _ in 0..32 {
    middle = (before + after) / 2.0
    if is_past(middle) { after = middle } else { before = middle }
  }

  after
}

// After its last frame, a log lies where it fell.
pub fn Flight.pose_at(self, frame: Size) -> Pose { @poses[min(frame, @poses.size - 1)] }

// How far apart two logs' tips are, in inches.
fn gap(one: Pose, other: Pose) -> F64 { (one.x - other.x).hypot(one.y - other.y) }

fn gap_at(one: Flight, other: Flight, frame: Size) -> F64 {
  gap(one.pose_at(frame), other.pose_at(frame))
}

// The first frame in which two logs' tips are at their furthest apart.
pub fn widest_frame(one: Flight, other: Flight) -> Size {
  claim every frame in 0..max(one.poses.size, other.poses.size) {
    not (gap_at(one, other, frame) > gap_at(one, other, result))
      and (frame >= result or not (gap_at(one, other, frame) >= gap_at(one, other, result)))
  }

  var widest: Size = 0
  for frame in 0..max(one.poses.size, other.poses.size) {
    if gap_at(one, other, frame) > gap_at(one, other, widest) { widest = frame }
  }

  widest
}

// The furthest apart that two logs' tips ever are.
pub fn widest_gap(one: Flight, other: Flight) -> F64 {
  gap_at(one, other, widest_frame(one, other))
}

// Two logs have parted ways for all to see once their tips are this many inches apart.
const plain_gap = 24.0

// In some frame of the toss that's meant for a log, a rival's tip is two feet or more from its own.
pub spec fn part_ways(body: Body, rival: Body) -> Bool {
  opaque

  heave = perfect_heave(body)
  are_ever_apart(Course(body, heave), Course(rival, heave))
}

spec fn are_ever_apart(one: Course, other: Course) -> Bool {
  any frame in 0..max(one.frames(), other.frames()) {
    gap(one.pose(frame), other.pose(frame)) >= 24.0
  }
}

pub fn parts_from_all(body: Body, rivals: [Body]) -> Bool {
  claim result == every rival in rivals { part_ways(body, rival) }

  heave = perfect_heave(body)
  own = Course(body, heave)
  rivals.all(rival => own.parts_from(Course(rival, heave)))
}

fn Course.parts_from(self, rival: Course) -> Bool {
  claim result == are_ever_apart(self, rival)

  // Most rivals are far away by the time that they come to rest, so that frame is tried first.
  last = rival.frames() - 1
  if gap(@pose(last), rival.pose(last)) >= plain_gap { return true }
  for frame in 0..max(@frames(), rival.frames()) {
    if gap(@pose(frame), rival.pose(frame)) >= plain_gap { return true }
  }

  false
}
