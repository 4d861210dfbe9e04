// The slots keep their place, so that a press pours up to the ingot that it was aimed at.
import test_tabs { BrowserTab, css, wait }
import ../helpers { Place, ingot, load, open_window, point_to, time_from, touch, twin }

with test_tabs

// Holds the mouse's button down for a while, slips one pixel sideways, and lets go.
fn press(tab: BrowserTab, place: Place, held_for: Duration = 0s) {
  point_to(tab, place)
  tab.pointer_down()
  wait(held_for)
  point_to(tab, Place { ..place, x: place.x + 1.0 })
  tab.pointer_up()
}

test "an ingot that's held while the stopwatch stops pours its own weight" {
  set_time_limit(120s)
  (width, height, level, timed, peg, pounds) = each(
    (1366, 768, "Novice", "", "A", 7),
    (1280, 720, "Novice", "", "A", 7),
    (1366, 768, "Champion", "A B C D", "E", 4),
  )

  tab = open_window(width, height, "/")
  tab.click(level)
  for letter in timed.words() { time_from(tab, letter) }
  tab.click("Hang from peg {peg}")
  wait(4s)
  expect not tab.texts(css(".peg-chip")).has(peg)
  slots = tab.bounding_box(css(".slots"))
  press(tab, ingot(tab, 5, pounds), held_for: 6s)
  expect tab.texts(css(".peg-chip")).has(peg)
  expect twin(tab) == [(5, pounds)] and tab.bounding_box(css(".slots")) == slots
}

test "the press that clears a message pours its own weight" {
  set_time_limit(120s)
  cases: List<(Int, Int, Text, Text?, Int, Int)> = [
    (1366, 768, "/#11e44a769b", none, 5, 4),
    (1360, 850, "/#11e44a769b", none, 3, 7),
    (1024, 768, "/", "oops", 5, 4),
  ]

  (width, height, address, save, slot_number, pounds) = each(cases)
  tab = open_window(width, height, address, save: save)
  expect tab.texts(css(".alert")).size == 1
  press(tab, ingot(tab, slot_number, pounds))
  expect twin(tab) == [(slot_number, pounds)] and tab.texts(css(".alert")) == []
}

test "a press that adds one plug too many pours its own weight" {
  set_time_limit(120s)
  tab = open_window(1200, 800, "/")
  tab.click("Amateur")
  load(tab, [(1, 1), (2, 1)])
  press(tab, ingot(tab, 5, 4))
  expect twin(tab) == [(1, 1), (2, 1), (5, 4)]
  expect tab.texts(css(".tally")) == ["3 plugs, needs 2", "6 of 9 lb"]
}

test "a finger that drags in one plug too many pours up to the ingot that it stops on" {
  set_time_limit(120s)
  tab = open_window(375, 667, "/", has_touch: true)
  load(tab, [(1, 1)])
  (first, fourth) = (ingot(tab, 5, 1), ingot(tab, 5, 4))
  touch(tab, first, slide_to: fourth)
  expect twin(tab) == [(1, 1), (5, 4)]
}
