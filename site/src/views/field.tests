import test_tabs { BrowserTab, css, open_tab, wait }
import ../helpers {
  attribute, heaviest_clues, load, number, numbers, open_page, toss_on_a_guess, watch_toss,
}
import ../loading { Loading }

with test_tabs

test "a twin that's far too light stays in the picture at the top of its flight" {
  tab = watch_toss(:open, 16, :old_order, [0, 0, 0, 0, 0, 0, 0, 1, 1])
  top = numbers(tab, ".field", "viewBox")[1]
  lane_y = numbers(tab, ".lane.twin", "transform")[1]
  for _ in 0..80 {
    wait(50ms)
    expect numbers(tab, ".twin .caber", "transform")[1] + lane_y >= top
  }
}

// The most lead needs the hardest heave and the softest, which send a twin the furthest astray.
test "every twin that a clue allows flies and falls within the picture" {
  set_time_limit(240s)
  tab = watch_toss(:novice, 1, :old_order, [1, 0, 0, 0, 0, 0, 0, 0, 0])
  [left, top, width, _] = numbers(tab, ".field", "viewBox") else panic("a viewBox has four numbers")
  [lane_x, lane_y] = numbers(tab, ".lane.twin", "transform") else panic("a lane is only moved")
  twins = each(heaviest_clues()).loadings().map(caber.body_of)
  heaves = twins.map(toss.perfect_heave)
  heave = each(heaves.min(), heaves.max()) else panic("a clue allows some loading")

  // The run begins out of sight.
  first_frame = (toss.carry_seconds * toss.frames_a_second).to_int_clamped()
  half_width = 7.0
  for twin in twins {
    poses = toss.flight(twin, heave).poses
    ends = poses[first_frame..].flat_map(pose => [pose.point(0.0), pose.point(F64(caber.length))])
    expect ends.all(((x, _)) => left + half_width <= lane_x + x <= left + width - half_width)
    expect ends.all(((_, y)) => lane_y - y >= top + half_width)
  }
}

// Open log 1 hides 6 lb in slot 2 and 7 lb in slot 4.
fn toss_first_open_log(tab: BrowserTab, in_slot_4: Int) {
  tab.click("Open")
  load(tab, [(2, 6), (4, in_slot_4)])
  toss_on_a_guess(tab)
}

fn shows_no_parting(tab: BrowserTab) -> Bool { tab.count(css(".faint, .parting")) == 0 }

fn placements(tab: BrowserTab, kind: Str) -> List<Text> {
  ["original", "twin"].map(side => attribute(tab, ".{side} .{kind}", "transform"))
}

fn line_ends(tab: BrowserTab) -> List<F64> {
  ["x1", "y1", "x2", "y2"].map(name => number(attribute(tab, ".parting line", name)))
}

test "a loss ends with the logs shown where they were furthest apart, and a line between the tips" {
  set_time_limit(300s)
  tab = open_tab("/")
  toss_first_open_log(tab, 6)
  tab.click("Skip to the result")
  expect tab.has_text(css(".summary"), "Their tips were as much as 22 feet apart.")
  expect tab.texts(css(".parting")) == ["22 feet"]
  (faint, ends) = (placements(tab, "faint"), line_ends(tab))
  log_tip = numbers(tab, ".original .faint", "transform")
  twin_tip = numbers(tab, ".twin .faint", "transform")
  lane = numbers(tab, ".lane.twin", "transform")
  for axis in 0..2 {
    expect ends[axis].is_near(log_tip[axis], 0.01)
    expect ends[2 + axis].is_near(lane[axis] + twin_tip[axis], 0.01)
  }

  // The replay is watched frame by frame, for the moment that the faint logs are meant to show.
  tab.click("Watch again")
  var widest = 0.0, at_widest = List<Text>()
  while tab.count(css(".summary")) == 0 {
    expect shows_no_parting(tab)
    one = numbers(tab, ".original .caber", "transform")
    other = numbers(tab, ".twin .caber", "transform")
    gap = (one[0] - other[0]).hypot(one[1] - other[1])
    if gap > widest {
      widest = gap
      at_widest = placements(tab, "caber")
    }

    wait(10ms)
  }

  expect at_widest == faint and placements(tab, "faint") == faint
  tab.reload()
  expect shows_no_parting(tab)
  wait(9s)
  expect placements(tab, "faint") == faint and line_ends(tab) == ends
  expect tab.texts(css(".parting")) == ["22 feet"]
}

test "with reduced motion, a loss shows its parting at once, and a win shows none" {
  tab = open_page(reduced_motion: true, every_frame: true)
  pounds = each(6, 7)
  toss_first_open_log(tab, pounds)
  expect tab.is_visible("They turned as one!") == (pounds == 7)
  expect shows_no_parting(tab) == (pounds == 7)
}

test "the label is readable, and inside the picture, in a window of any shape" {
  set_time_limit(240s)

  // These part by 22 feet in the open, and by 2 feet at the picture's right edge.
  tosses: List<(Int, Loading)> = [
    (1, [0, 6, 0, 6, 0, 0, 0, 0, 0]),
    (92, [0, 0, 0, 0, 0, 0, 0, 9, 1]),
  ]
  (log_number, twin) = each(tosses)
  tab = watch_toss(:open, log_number, :old_order, twin)
  tab.click("Skip to the result")
  for (width, height) in [(320, 480), (390, 800), (568, 260), (740, 480), (1280, 800)] {
    tab.resize(width, height)
    (field, label) = (tab.bounding_box(css(".field")), tab.bounding_box(css(".parting text")))
    expect label.height >= 15.0
    expect field.x <= label.x and label.x + label.width <= field.x + field.width
    expect field.y <= label.y and label.y + label.height <= field.y + field.height
  }
}
