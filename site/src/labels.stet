// Where the chart's labels go, so that they keep on the plot, off the ring and off each other.
//
// The plot stretches with the window and the labels don't. So they're laid out for the smallest
// plot, and count as apart only if a larger one can't bring them together.
import ./caber { Peg }
import ./chart { Frame, Point }
import ./sight { Timing }

// These are in pixels. The width is for a window of 320, and the height is from plot.css.
const least_plot_width = 200.0
const least_plot_height = 176.0
const spare = 1.0

// views/plot.stet draws each mark at this radius. Its `room` is the radius that's kept clear, which
// also covers the outline that plot.css gives it.
pub table Mark | radius: F64 | room: F64 {
  dot          | 6.0         | 7.0
  ring         | 10.0        | 12.0
  letter       | 9.0         | 10.0
}

// The names that are drawn beside the marks. Text can't be measured here, so these sizes allow for
// the words in plot.css's bold 12-pixel type, with their halo. views/plot.tests checks the fit.
pub table Name | words: Str          | half_width: F64 {
  twin         | "twin"              | 18.0
  distant_twin | "twin, further off" | 60.0
  log          | "log"               | 14.0
}

pub const name_half_height = 10.0

// A name this far above or below a mark clears even the ring, which is the largest.
const name_offset = Mark.ring.room + name_half_height + spare

pub fn twin_name(is_away: Bool) -> Name {
  if is_away { :distant_twin } else { :twin }
}

// A box that's tied to a place on the plot, which `x` and `y` give as percentages. The rest is in
// pixels, and the box's center is `shift` to the right of that place and `drop` below it.
pub data Spot {
  x: F64,
  y: F64,
  shift: F64 = 0.0,
  drop: F64 = 0.0,
  half_width: F64,
  half_height: F64,
}

fn disc(frame: Frame, point: Point, radius: F64) -> Spot {
  Spot {
    x: frame.x(point.balance),
    y: frame.y(point.spread),
    half_width: radius,
    half_height: radius,
  }
}

// The places where a mark's name could go, best first: above or below it, beside it, and then in
// one of two rows beyond the other mark. The plot is high enough for those rows on one side.
fn Spot.places_for_name(self, other: Spot, usual_drop: F64, text: Name) -> List<Spot> {
  name = Spot { ..self, half_width: text.half_width, half_height: name_half_height }
  aside = name.half_width + @half_width + spare
  var places = [usual_drop, -usual_drop].map(drop => Spot { ..name, drop })
  for shift in [aside, -aside] { places.push(Spot { ..name, shift }) }
  for rows in [1.0, 2.0] {
    places.push(Spot { ..name, y: min(@y, other.y), drop: -rows * name_offset })
    places.push(Spot { ..name, y: max(@y, other.y), drop: rows * name_offset })
  }

  places.map(place => place.on_plot()).filter(place => place.is_clear_of([self, other]))
}

// Moves a box in from the plot's edges, with a pixel to spare.
fn Spot.on_plot(self) -> Spot {
  (left, top) = (@x * least_plot_width / 100.0, @y * least_plot_height / 100.0)
  (across, down) = (@half_width + spare, @half_height + spare)
  Spot {
    ..self,
    shift: @shift.clamp(across - left, least_plot_width - across - left),
    drop: @drop.clamp(down - top, least_plot_height - down - top),
  }
}

fn Spot.distance(self, other: Spot) -> F64 { (other.x - @x).hypot(other.y - @y) }

fn Spot.is_above(self, other: Spot) -> Bool {
  gap = (other.y - @y) * least_plot_height / 100.0
  gap >= 0.0 and gap + other.drop - @drop >= @half_height + other.half_height
}

fn Spot.is_left_of(self, other: Spot) -> Bool {
  gap = (other.x - @x) * least_plot_width / 100.0
  gap >= 0.0 and gap + other.shift - @shift >= @half_width + other.half_width
}

fn Spot.is_clear_of(self, others: [Spot]) -> Bool {
  others.all(
    other => @is_left_of(other)
      or other.is_left_of(self)
      or @is_above(other)
      or other.is_above(self)
  )
}

// There's a letter for each timing, unless its curve is out of view.
pub data Labels { twin: Spot, log: Spot?, letters: Map<Peg, Spot> }

// `is_twin_away` says that the twin is out of view, and so has its longer name.
pub fn Labels.new(
  frame: Frame,
  twin: Point,
  is_twin_away: Bool,
  log: Point?,
  timings: [Timing],
) -> Labels {
  dot = disc(frame, twin, Mark.dot.room)
  ring = log.map(point => disc(frame, point, Mark.ring.room))
  twin_places = dot.places_for_name(ring else dot, -name_offset, twin_name(is_twin_away))
  var labels = Labels { twin: twin_places[0], log: none, letters: Map() }
  var taken: List<Spot> = [dot]
  if ring is some(mark) {
    (twin_place, log_place) = best_pair(twin_places, mark.places_for_name(dot, name_offset, :log))
    labels.twin = twin_place
    labels.log = log_place
    taken.extend([mark, log_place])
  }

  taken.push(labels.twin)
  for timing in timings {
    letter = place_letter(frame, timing, taken) else continue
    labels.letters[timing.peg] = letter
    taken.push(letter)
  }

  labels
}

// The two places that are clear of each other, and the least way down their lists.
fn best_pair(ones: [Spot], others: [Spot]) -> (Spot, Spot) {
  var pairs = List<(Int, Spot, Spot)>()
  for i, one in ones {
    for j, other in others {
      if one.is_clear_of([other]) { pairs.push((i + j, one, other)) }
    }
  }

  (_, one, other) = pairs.min_by(pair => pair.0) else panic("there's a row for each name")
  (one, other)
}

// How far along its curve each peg's letter is, if there's room. They differ, since two curves can
// be nearly the same.
table usual_share(peg: Peg) -> F64 {
  :a => 0.0
  :b => 0.06
  :c => 1.0
  :d => 0.12
  :e => 0.94
  :f => 0.88
}

// A letter slides along its curve to the nearest place that's free. A short curve in a crowd may
// have none, and then the letter stands beside it.
fn place_letter(frame: Frame, timing: Timing, taken: [Spot]) -> Spot? {
  on_curve = chart.curve(timing.peg, timing.time, frame)
    .filter(point => frame.shows(point))
    .map(point => disc(frame, point, Mark.letter.room))
  usual =
    try on_curve.get((usual_share(timing.peg) * F64(on_curve.size - 1)).to_int_clamped(low: 0))
  on_curve.filter(spot => spot.is_clear_of(taken)).min_by(spot => spot.distance(usual))
    else nearest_beside(on_curve, taken)
}

fn nearest_beside(curve: [Spot], taken: [Spot]) -> Spot {
  var free = List<Spot>()
  for x in 4..=96 by 4 {
    for y in 4..=96 by 4 {
      spot = Spot { ..curve[0], x: F64(x), y: F64(y) }
      if spot.is_clear_of(taken) { free.push(spot) }
    }
  }

  free.min_by(spot => curve.map(on => spot.distance(on)).min() else panic("the curve is in view"))
    else panic("nine labels can't fill the plot")
}
