import ./clue { Clue }
import ./loading { Loading }
import ./puzzle { Level }

fn touch(one: Spot, other: Spot, width: F64, height: F64) -> Bool {
  across = (one.x - other.x) * width / 100.0
  down = (one.y - other.y) * height / 100.0 + one.drop - other.drop
  across.abs() < one.half_width + other.half_width
    and down.abs() < one.half_height + other.half_height
}

fn expect_apart(frame: Frame, twin: Point, hidden: Loading) {
  (log, dot) = (chart.point_of(hidden), frame.nearest(twin))
  timings = Peg.all.map(peg => Timing { peg, time: caber.time(hidden, peg) })
  placed = Labels(frame, dot, dot != twin, log, timings)
  name = placed.log else panic("the log is ringed")
  spots = placed.letters.values() + [placed.twin, name, disc(frame, log, 12.0)]
  expect spots.size == 9
  for (width, height) in [(200.0, 176.0), (650.0, 176.0), (200.0, 260.0), (520.0, 450.0)] {
    for i, spot in spots {
      expect not spots[..i].any(other => touch(spot, other, width, height))
    }
  }
}

// A friend's log can have any total weight.
fn friends_clues(plugs: Int) -> List<Clue> {
  List.filled_by(8 * plugs + 1, extra => Clue { plugs, lead: plugs + extra })
}

test "with six curves and a twin that's one slot out, every label has a place of its own" {
  set_time_limit(120s)
  for clue in each(Level.all.map(level => level.clues()) + [friends_clues(2), friends_clues(3)]) {
    allowed = clue.loadings()
    around = Frame.around(allowed.map(chart.point_of)).including(chart.point_of(loading.bare()))
    for i in 0..allowed.size by 13 {
      var guess = copy allowed[i]
      guess[i % 9] = i % 10
      twin = chart.point_of(guess)
      whole = around.including(twin)
      expect_apart(whole.resized(1.2, whole.center()), twin, allowed[i])
      expect_apart(whole.resized(0.25, chart.point_of(allowed[i])), twin, allowed[i])
    }
  }
}
