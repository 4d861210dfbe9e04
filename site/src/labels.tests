import ./clue { Clue }
import ./level { Level }
import ./loading { Loading }

const plot_sizes: List<(F64, F64)> = [
  (200.0, 176.0), (650.0, 176.0), (200.0, 260.0), (520.0, 450.0),
]

// Where a spot's center is on a plot of some size.
fn pixels(spot: Spot, width: F64, height: F64) -> (F64, F64) {
  (spot.x * width / 100.0 + spot.shift, spot.y * height / 100.0 + spot.drop)
}

fn overlap(one: Spot, other: Spot, width: F64, height: F64) -> Bool {
  across = (one.x - other.x) * width / 100.0 + one.shift - other.shift
  down = (one.y - other.y) * height / 100.0 + one.drop - other.drop
  across.abs() < one.half_width + other.half_width
    and down.abs() < one.half_height + other.half_height
}

fn expect_apart(frame: Frame, twin: Point, hidden: Loading) {
  (log, dot) = (chart.point_of(hidden), frame.nearest(twin))
  timings = Peg.all.map(peg => Timing { peg, time: caber.time(hidden, peg) })
  placed = Labels(frame, dot, dot != twin, log, timings)
  name = placed.log else panic("the log is ringed")
  spots = placed.letters.values() + [placed.twin, name, disc(frame, log, 12.0)]
  expect spots.size == 9
  for (width, height) in plot_sizes {
    for i, spot in spots {
      expect not spots[..i].any(other => overlap(spot, other, width, height))
    }
  }
}

// A friend's log can have any total weight.
fn friends_clues(plugs: Int) -> List<Clue> {
  List.filled_by(8 * plugs + 1, extra => Clue { plugs, lead: plugs + extra })
}

test "with six curves and a twin that's one slot out, every label has a place of its own" {
  set_time_limit(120s)
  for clue in each(Level.all.map(level => level.clues()) + [friends_clues(2), friends_clues(3)]) {
    allowed = clue.loadings()
    around = Frame.allowing(allowed)
    for i in 0..allowed.size by 13 {
      var guess = copy allowed[i]
      guess[i % 9] = i % 10
      twin = chart.point_of(guess)
      expect_apart(around.in_view(twin, none), twin, allowed[i])
      expect_apart(around.in_view(twin, chart.point_of(allowed[i])), twin, allowed[i])
    }
  }
}

fn is_on_plot(spot: Spot, width: F64, height: F64) -> Bool {
  (x, y) = pixels(spot, width, height)
  spot.half_width <= x <= width - spot.half_width
    and spot.half_height <= y <= height - spot.half_height
}

test "wherever the twin and the log lie, their names are on the plot, clear, and close by" {
  set_time_limit(120s)
  frame = Frame {
    low: Point { balance: 0.0, spread: 0.0 },
    high: Point { balance: 100.0, spread: 100.0 },
  }

  // The close-up has the log in its middle, and the whole view has a margin of a twelfth.
  var logs: List<Point?> = [none]
  for balance in [8.0, 20.0, 50.0, 80.0, 92.0] {
    for spread in [8.0, 20.0, 50.0, 80.0, 92.0] { logs.push(Point { balance, spread }) }
  }

  for log in logs {
    is_close_up = log == Point { balance: 50.0, spread: 50.0 }
    margin = if is_close_up { 0 } else { 8 }
    for x in margin..=100 - margin by 2 {
      for y in margin..=100 - margin by 2 {
        twin = Point { balance: F64(x), spread: F64(y) }
        expect_names_placed(frame, twin, false, log)
        if x % 100 == 0 or y % 100 == 0 { expect_names_placed(frame, twin, true, log) }
      }
    }
  }
}

fn expect_names_placed(frame: Frame, twin: Point, is_away: Bool, log: Point?) {
  placed = Labels(frame, twin, is_away, log, [])
  var marks: List<Spot> = [disc(frame, twin, 7.0)], names: List<Spot> = [placed.twin]
  if log is some(point) {
    marks.push(disc(frame, point, 12.0))
    names.push(placed.log else panic("the log is ringed"))
  }

  for (width, height) in plot_sizes {
    for i, name in names {
      expect is_on_plot(name, width, height)
      expect not (marks + names[..i]).any(other => overlap(name, other, width, height))
      (at, mark) = (pixels(name, width, height), pixels(marks[i], width, height))
      expect (at.0 - mark.0).abs() <= name.half_width + 30.0

      // If both marks are at an edge, the names may be stacked beyond the two of them.
      expect marks.any(either => (at.1 - pixels(either, width, height).1).abs() <= 50.0)
    }
  }
}
