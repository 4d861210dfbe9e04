import test_tabs { BrowserTab, css, open_tab, wait }
import ../helpers {
  attribute, load, numbers, open_page, open_timed, time_from, toss_on_a_guess, watch_toss,
}

with test_tabs

fn are_together(tab: BrowserTab) -> Bool {
  attribute(tab, ".original .caber", "transform") == attribute(tab, ".twin .caber", "transform")
}

fn tip(tab: BrowserTab, side: Str) -> (F64, F64) {
  place = numbers(tab, ".{side} .caber", "transform")
  (place[0], place[1])
}

test "the right twin tumbles with the log all the way over" {
  tab = open_tab("/")
  time_from(tab, "A")
  load(tab, [(5, 7)])
  tab.click("Toss the caber")
  for _ in 0..36 {
    wait(250ms)
    expect are_together(tab)
  }

  expect attribute(tab, ".twin .caber", "transform").ends_with("rotate(180.00)")
}

test "a twin that's a pound too heavy is carried with the log, and then falls back" {
  tab = open_tab("/")
  load(tab, [(5, 8)])
  toss_on_a_guess(tab)
  wait(1s)
  expect are_together(tab)
  wait(8s)
  expect attribute(tab, ".original .caber", "transform").ends_with("rotate(180.00)")
  expect attribute(tab, ".twin .caber", "transform").ends_with("rotate(0.00)")
}

test "the log keeps its secret until both have landed" {
  tab = open_tab("/")
  for letter in ["A", "F"] { time_from(tab, letter) }
  load(tab, [(5, 7)])
  tab.click("Toss the caber")
  wait(5s)
  expect tab.count(css(".original .plug")) == 0 and tab.count(css("figcaption")) == 0
  expect tab.count(css(".cheering")) == 0
  wait(4s)
  expect tab.is_visible("They turned as one!") and tab.count(css(".cheering")) == 1
  expect tab.is_visible("You found every pound of lead, with times from 2 pegs.")
  expect tab.texts(css("figcaption")) == ["The log: 7 lb in slot 5", "Your twin: 7 lb in slot 5"]
}

test "a Champion log can be won without a timing, and has no level to move up to" {
  tab = open_timed("Champion", [])
  load(tab, [(1, 7), (5, 1), (9, 6)])
  toss_on_a_guess(tab)
  tab.click("Skip to the result")
  expect tab.texts(css(".summary p")) == [
    "You found the lead without timing a single swing. The judges are suspicious.",
    "You earned 10 points.",
  ]
  expect tab.texts(css(".result button")) == ["Next log", "Watch again"]
}

test "a wrong answer is shown beside the truth, with the peg that gives it away" {
  tab = open_tab("/")
  load(tab, [(4, 9)])
  toss_on_a_guess(tab)
  tab.click("Skip to the result")
  expect tab.is_visible("They parted ways.") and tab.count(css(".cheering")) == 0
  expect ((tip(tab, "original").0 - tip(tab, "twin").0) / 12.0).round() == 31.0
  expect tab.texts(css(".summary p")) == [
    "The log went over, but your twin fell back. Their tips were as much as 31 feet apart. From peg C, your twin swings 162 ms slow.",
    "You earned no points.",
  ]
  expect tab.texts(css("figcaption")) == ["The log: 7 lb in slot 5", "Your twin: 9 lb in slot 4"]
  expect tab.texts(css("figure text")) == ["7", "9"]
  expect attribute(tab, ".field .plug", "cx") == "78"
  expect attribute(tab, "figure:not(.twin) .plug", "cx") == "96"
    and attribute(tab, "figure.twin .plug", "cx") == "78"
}

// The two-foot rule is proved of one heave, and this log keeps it by a tenth of an inch.
test "the page plays the very toss that the dealer checked" {
  set_time_limit(120s)
  tab = watch_toss(:open, 92, :old_order, [0, 0, 0, 0, 0, 0, 0, 9, 1])

  // They're furthest apart as they fall, at the very end.
  wait(6s)
  var widest = 0.0
  while tab.count(css(".summary")) == 0 {
    wait(10ms)
    (log, twin) = (tip(tab, "original"), tip(tab, "twin"))
    widest = max(widest, (log.0 - twin.0).hypot(log.1 - twin.1))
  }

  expect 24.0 <= widest < 24.2
}

test "a twin that lands on its tip is said to have spun too far" {
  tab = watch_toss(:open, 16, :old_order, [0, 0, 0, 0, 0, 0, 0, 1, 1])
  tab.click("Skip to the result")
  expect tab.has_text(css(".summary"), "your twin spun too far and landed on its tip.")
}

test "watching again plays the same toss" {
  tab = open_tab("/")
  load(tab, [(5, 6)])
  toss_on_a_guess(tab)
  tab.click("Skip to the result")
  first = tab.texts(css(".summary"))
  expect tab.has_text(css(".summary"), "Both went over, but not together.")
  tab.click("Watch again")
  expect tab.count(css(".summary")) == 0 and are_together(tab)
  wait(9s)
  expect tab.texts(css(".summary")) == first
}

fn is_in_window(tab: BrowserTab, selector: Str, window_height: Int) -> Bool {
  box = tab.bounding_box(css(selector))
  box.y.round() >= 0.0 and (box.y + box.height).round() <= F64(window_height)
}

test "the toss can be seen on a phone that's held sideways" {
  set_time_limit(120s)
  tab = open_page(window: (844, 390), every_frame: true)
  load(tab, [(5, 6)])
  toss_on_a_guess(tab)
  expect is_in_window(tab, ".field", 390)
}

test "in any window, the whole field shows while a toss plays, and the verdict once it's over" {
  set_time_limit(240s)
  (width, height) = each((568, 260), (640, 400), (1280, 480), (320, 480), (1280, 800))
  tab = open_page(window: (width, height))
  load(tab, [(5, 6)])
  toss_on_a_guess(tab)
  expect is_in_window(tab, ".field", height) and tab.is_focused(css(".result"))
  wait(9s)
  expect is_in_window(tab, ".summary h2", height)
  tab.click("Watch again")
  expect is_in_window(tab, ".field", height)
  tab.click("Skip to the result")
  expect is_in_window(tab, ".summary h2", height)
  tab.reload()
  expect is_in_window(tab, ".field", height)
}
