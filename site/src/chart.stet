// The geometry of the chart, on which every log is a point: its balance across, and its spread up.
import ./caber { Body, Peg }
import ./loading { Loading, Slot, heaviest_plug }

pub data Point { balance: F64, spread: F64 }

pub fn point_of(loading: Loading) -> Point {
  body = caber.body_of(loading)
  Point { balance: body.balance(), spread: body.spread() }
}

// The part of the chart that's in view.
pub data Frame { low: Point, high: Point }

// The smallest frame that holds some points.
fn Frame.around(points: [Point]) -> Frame {
  require not points.is_empty()

  var frame = Frame { low: points[0], high: points[0] }
  for point in points { frame = frame.including(point) }
  frame
}

fn Frame.including(self, point: Point) -> Frame {
  Frame {
    low: Point {
      balance: min(@low.balance, point.balance),
      spread: min(@low.spread, point.spread),
    },
    high: Point {
      balance: max(@high.balance, point.balance),
      spread: max(@high.spread, point.spread),
    },
  }
}

fn Frame.center(self) -> Point {
  Point {
    balance: (@low.balance + @high.balance) / 2.0,
    spread: (@low.spread + @high.spread) / 2.0,
  }
}

// A frame that's `scale` times the size of this one.
fn Frame.resized(self, scale: F64, center: Point) -> Frame {
  across = (@high.balance - @low.balance) * scale / 2.0
  up = (@high.spread - @low.spread) * scale / 2.0
  Frame {
    low: Point { balance: center.balance - across, spread: center.spread - up },
    high: Point { balance: center.balance + across, spread: center.spread + up },
  }
}

// The chart is fitted to the loadings that the clue allows and to an empty twin, so it gives
// nothing away.
pub fn Frame.allowing(loadings: [Loading]) -> Frame {
  Frame.around(loadings.map(point_of)).including(point_of(loading.bare()))
}

// The whole view leaves a margin for the labels.
const whole_scale = 1.2
const close_up_scale = 0.25

// What the plot shows of this frame, once it's been stretched to hold the twin: all of it, or else
// a close-up around some point.
pub fn Frame.in_view(self, twin: Point, close_up_on: Point?) -> Frame {
  whole = @including(twin)
  if close_up_on is some(center) { return whole.resized(close_up_scale, center) }
  whole.resized(whole_scale, whole.center())
}

pub fn Frame.nearest(self, point: Point) -> Point {
  Point {
    balance: point.balance.clamp(@low.balance, @high.balance),
    spread: point.spread.clamp(@low.spread, @high.spread),
  }
}

// These give a place in the frame, as a percentage from its left or its top.
pub fn Frame.x(self, balance: F64) -> F64 {
  100.0 * (balance - @low.balance) / (@high.balance - @low.balance)
}

pub fn Frame.y(self, spread: F64) -> F64 {
  100.0 * (@high.spread - spread) / (@high.spread - @low.spread)
}

// Whether a point is in view, with room for a label around it.
pub fn Frame.shows(self, point: Point) -> Bool {
  3.0 <= @x(point.balance) <= 97.0 and 4.0 <= @y(point.spread) <= 96.0
}

// The points across a frame at which a log would swing from a peg in a given time. They lie on a
// half circle, which starts at the peg and is as wide as a plumb line that keeps the same time.
pub fn curve(peg: Peg, milliseconds: Int, frame: Frame) -> List<Point> {
  steps = 60
  width = caber.plumb_line_length(milliseconds)
  var points = List<Point>()
  for step in 0..=steps {
    balance = frame.low.balance + (frame.high.balance - frame.low.balance) * F64(step) / F64(steps)
    arm = (balance - F64(peg.position)) * (if peg.hangs_butt_down() { 1.0 } else { -1.0 })
    if 0.0 < arm < width {
      points.push(Point { balance, spread: (arm * (width - arm)).sqrt() })
    }
  }

  points
}

// Where the twin would be with each weight in one slot, from empty to the heaviest plug.
pub fn trail(twin: Loading, slot: Slot) -> List<Point> {
  List.filled_by(heaviest_plug + 1, pounds => {
    var changed = copy twin
    changed[slot] = pounds
    point_of(changed)
  })
}

// Round numbers to mark along an axis.
pub fn ticks(low: F64, high: F64) -> List<F64> {
  step = [0.5, 1.0, 2.0, 5.0].first_where(size => (high - low) / size <= 7.0) else 10.0
  var marks = List<F64>(), mark = (low / step).ceil() * step
  while mark <= high {
    marks.push(mark)
    mark += step
  }

  marks
}
