// Where the chart's labels go, so that they keep off the ring and off each other.
//
// The plot stretches with the window and the labels don't. So they're laid out for the smallest
// plot, and count as apart only if a larger one can't bring them together.
import ./caber { Peg }
import ./chart { Frame, Point }
import ./sight { Timing }

// These are in pixels. The width is for a window of 320, and the height is from plot.css.
const least_plot_width = 200.0
const least_plot_height = 176.0
const name_offset = 23.0

// A box that's tied to a place on the plot, which `x` and `y` give as percentages. The rest is in
// pixels, and `drop` is how far below that place the box's center is.
pub data Spot { x: F64, y: F64, drop: F64 = 0.0, half_width: F64, half_height: F64 }

fn disc(frame: Frame, point: Point, radius: F64) -> Spot {
  Spot {
    x: frame.x(point.balance),
    y: frame.y(point.spread),
    half_width: radius,
    half_height: radius,
  }
}

fn Spot.name(self, drop: F64, half_width: F64) -> Spot {
  Spot { ..self, drop, half_width, half_height: 10.0 }
}

fn Spot.distance(self, other: Spot) -> F64 { (other.x - @x).hypot(other.y - @y) }

fn Spot.is_above(self, other: Spot) -> Bool {
  gap = (other.y - @y) * least_plot_height / 100.0
  gap >= 0.0 and gap + other.drop - @drop >= @half_height + other.half_height
}

fn Spot.is_clear_of(self, others: [Spot]) -> Bool {
  others.all(other => {
    gap = (other.x - @x).abs() * least_plot_width / 100.0
    gap >= @half_width + other.half_width or @is_above(other) or other.is_above(self)
  })
}

// There's a letter for each timing, unless its curve is out of view.
pub data Labels { twin: Spot, log: Spot?, letters: Map<Peg, Spot> }

// `is_twin_away` says that the twin has its longer name.
pub fn Labels.new(
  frame: Frame,
  twin: Point,
  is_twin_away: Bool,
  log: Point?,
  timings: [Timing],
) -> Labels {
  dot = disc(frame, twin, 7.0)
  var labels = Labels {
    twin: dot.name(-name_offset, if is_twin_away { 60.0 } else { 18.0 }),
    log: none,
    letters: Map(),
  }

  var taken: List<Spot> = [dot]
  if log is some(point) {
    ring = disc(frame, point, 12.0)
    var name = ring.name(name_offset, 14.0)

    // The names can clash only if the twin is below the ring, and then they change sides.
    if not labels.twin.is_clear_of([ring, name]) or not name.is_clear_of([dot]) {
      labels.twin.drop = name_offset
      name.drop = -name_offset
    }

    labels.log = name
    taken.extend([ring, name])
  }

  taken.push(labels.twin)
  for timing in timings {
    letter = place_letter(frame, timing, taken) else continue
    labels.letters[timing.peg] = letter
    taken.push(letter)
  }

  labels
}

// How far along its curve each peg's letter is, if there's room. They differ, since two curves can
// be nearly the same.
table usual_share(peg: Peg) -> F64 {
  :a => 0.0
  :b => 0.06
  :c => 1.0
  :d => 0.12
  :e => 0.94
  :f => 0.88
}

// A letter slides along its curve to the nearest place that's free. A short curve in a crowd may
// have none, and then the letter stands beside it.
fn place_letter(frame: Frame, timing: Timing, taken: [Spot]) -> Spot? {
  on_curve = chart.curve(timing.peg, timing.time, frame)
    .filter(point => frame.shows(point))
    .map(point => disc(frame, point, 10.0))
  usual =
    try on_curve.get((usual_share(timing.peg) * F64(on_curve.size - 1)).to_int_clamped(low: 0))
  on_curve.filter(spot => spot.is_clear_of(taken)).min_by(spot => spot.distance(usual))
    else nearest_beside(on_curve, taken)
}

fn nearest_beside(curve: [Spot], taken: [Spot]) -> Spot {
  var free = List<Spot>()
  for x in 4..=96 by 4 {
    for y in 4..=96 by 4 {
      spot = Spot { ..curve[0], x: F64(x), y: F64(y) }
      if spot.is_clear_of(taken) { free.push(spot) }
    }
  }

  free.min_by(spot => curve.map(on => spot.distance(on)).min() else panic("the curve is in view"))
    else panic("nine labels can't fill the plot")
}
