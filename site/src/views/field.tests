import test_tabs { wait }
import ../clue { Clue }
import ../helpers { numbers, watch_toss }
import ../puzzle { Level }

with test_tabs

test "a twin that's far too light stays in the picture at the top of its flight" {
  tab = watch_toss(:open, 16, [0, 0, 0, 0, 0, 0, 0, 1, 1])
  top = numbers(tab, ".field", "viewBox")[1]
  lane_y = numbers(tab, ".lane.twin", "transform")[1]
  for _ in 0..80 {
    wait(50ms)
    expect numbers(tab, ".twin .caber", "transform")[1] + lane_y >= top
  }
}

// The most lead needs the hardest heave and the softest, which send a twin the furthest astray.
test "every twin that a level allows flies and falls within the picture" {
  set_time_limit(240s)
  tab = watch_toss(:novice, 1, [1, 0, 0, 0, 0, 0, 0, 0, 0])
  [left, top, width, _] = numbers(tab, ".field", "viewBox") else panic("a viewBox has four numbers")
  [lane_x, lane_y] = numbers(tab, ".lane.twin", "transform") else panic("a lane is only moved")
  level = each(Level.all)
  twins = Clue { plugs: level.plugs, lead: level.totals.max() }.loadings().map(caber.body_of)
  heaves = twins.map(toss.perfect_heave)
  heave = each(heaves.min(), heaves.max()) else panic("a clue allows some loading")

  // The run begins out of sight.
  first_frame = (toss.carry_seconds * toss.frames_a_second).to_int_clamped()
  half_width = 7.0
  for twin in twins {
    poses = toss.flight(twin, heave).poses
    ends = poses[first_frame..].flat_map(pose => [pose.point(0.0), pose.point(F64(caber.length))])
    expect ends.all(((x, _)) => left + half_width <= lane_x + x <= left + width - half_width)
    expect ends.all(((_, y)) => lane_y - y >= top + half_width)
  }
}
