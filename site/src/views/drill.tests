import test_tabs { BrowserTab, css, open_tab, wait }
import ../helpers {
  attribute, drill, findings, load, log_times, open_page, open_timed, stored_save, toss_on_a_guess,
  write_save,
}

with test_tabs

fn suspects(tab: BrowserTab) -> Text { tab.texts(css(".suspects")).join("") }

test "a log can be drilled once a time is in the notebook, and the count uses the findings" {
  tab = open_timed("Champion", [])
  expect tab.is_disabled("Drill slot 9")
  tab.click("Hang from peg A")
  wait(2s)
  expect tab.is_disabled("Drill slot 9")
  wait(4s)
  expect suspects(tab) == "4 of the 5,040 allowed loadings fit the log's times. Try another peg."
  drill(tab, 9)
  expect suspects(tab)
    == "2 of the 5,040 allowed loadings fit the log's times and drillings. Try another peg."
  load(tab, [(7, 3)])
  drill(tab, 7)
  expect findings(tab) == ["Slot 9: 6 lb", "Slot 7: empty"]
  expect attribute(tab, ".findings", "aria-live") == "polite"
  expect tab.value("Slot 9") == "6" and tab.value("Slot 7") == "0"
  expect suspects(tab) == "Only 1 of the 5,040 allowed loadings fits the log's times and drillings."
  expect tab.count(css(".crossing")) == 0
}

test "a drilling doesn't hurry a peg that's being watched" {
  tab = open_timed("Open", ["A"])
  expect suspects(tab).starts_with("5 of ")
  tab.click("Hang from peg D")
  drill(tab, 5)
  expect findings(tab) == ["Slot 5: empty"]
  expect suspects(tab).starts_with("4 of ") and tab.count(css(".crossing")) == 0
  wait(6s)
  expect suspects(tab).starts_with("Only 1 of ") and tab.count(css(".crossing")) == 1
}

test "a tab that's watching the first timing counts another tab's drilling, and not the time" {
  one = open_timed("Champion", [])
  one.click("Hang from peg A")
  drill(open_tab("/"), 9)

  // The other 8 lb are split in one of 7 ways, between one of 28 pairs of slots.
  expect suspects(one).starts_with("196 of the 5,040 allowed loadings fit the log's drillings.")
}

test "a question that was left open doesn't drill another log" {
  one = open_timed("Champion", ["A"])
  other = open_timed("Novice", ["A"])
  one.click("Drill slot 9")
  other.click("Champion")
  expect not one.is_visible("Drill it") and findings(one) == []
  one.click("Novice")
  expect findings(one) == []
}

test "the keyboard can drill or back out, and Enter pressed twice backs out" {
  tab = open_timed("Champion", ["A"])
  for key in ["escape", "enter"] {
    tab.press_in("Drill slot 9", "enter")
    expect tab.is_visible("Drill slot 9?")
    tab.press(key)
    expect findings(tab) == [] and tab.is_focused("Drill slot 9")
  }

  for key in ["enter", "tab", "enter"] { tab.press(key) }
  expect findings(tab) == ["Slot 9: 6 lb"] and tab.is_focused("Drill slot 9")
  tab.press("enter")
  expect not tab.is_visible("Drill slot 9?") and tab.is_disabled("Drill slot 9")
}

test "a finger can drill on a phone" {
  set_time_limit(120s)
  tab = open_page(window: (320, 640), has_touch: true, reduced_motion: true)
  for target in ["Hang from peg A", "Drill slot 5", "Drill it"] { tab.tap(target) }
  expect findings(tab) == ["Slot 5: 7 lb"] and tab.bounding_box("Drill slot 1").width >= 24.0
  expect not tab.overflows_horizontally(css("html"))
}

test "a drilled slot is locked in the twin, has no trail, and shows as a hole in the same log" {
  set_time_limit(120s)
  tab = open_timed("Champion", ["A"])
  tab.click("Drill slot 9")
  tab.click("Leave it")
  expect findings(tab) == [] and tab.count(css(".drill-hole, .locked")) == 0
  expect tab.is_visible("Worth 10 points")
  drill(tab, 9)
  for target in ["Slot 9", "Unplug slot 9"] {
    // A test can't aim at a disabled control, so this aims at its place in the column.
    top = tab.bounding_box(target).y - tab.bounding_box(css(".locked")).y
    tab.point_at(css(".locked"), 20.0, top + 12.0)
    tab.pointer_down()
    tab.point_at(css(".locked"), 20.0, top + 24.0)
    tab.pointer_up()
    tab.press("down")
    expect tab.value("Slot 9") == "6"
  }

  load(tab, [(3, 2)])
  tab.click("Empty")
  for _ in ["before a reload", "after one"] {
    expect tab.texts(css(".hole.plugged")) == ["6 lb"] and tab.is_disabled("Empty")
    expect tab.texts(css(".locked .slot-number")) == ["9"] and tab.is_disabled("Slot 9")
    expect tab.texts(css(".trail")) == ["1", "2", "3", "4", "5", "6", "7", "8"]
    expect findings(tab) == ["Slot 9: 6 lb"] and tab.is_disabled("Drill slot 9")
    expect attribute(tab, ".scene .drill-hole", "cx") == "168" and tab.count(css(".cork")) == 8
    expect log_times(tab) == ["A", "10.955 s"] and tab.is_visible("Worth 8 points")
    tab.reload()
  }
}

test "a tab that missed a drilling can't undo it, repeat it, or toss a twin that it rules out" {
  set_time_limit(120s)
  (first, second) = (open_tab("/"), open_tab("/", browser: "deaf"))
  for tab in [first, second] {
    tab.click("Champion")
    tab.click("Hang from peg A")
    tab.click("Take down")
    load(tab, [(1, 7), (5, 2), (9, 5)])
  }

  drill(first, 9)
  write_save(second, stored_save(first), is_heard: false)
  match each("pour", "drill", "toss") {
    "pour" => load(second, [(9, 2)])
    "drill" => drill(second, 9)
    else => toss_on_a_guess(second)
  }

  expect findings(second) == ["Slot 9: 6 lb"] and second.value("Slot 9") == "6"
  expect second.is_visible("Worth 8 points")
  expect stored_save(second) == stored_save(first)
}
