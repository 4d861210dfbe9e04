// What holds of the page as a whole. Each part's own tests are beside it.
import test_tabs { css, open_tab, wait }
import ./helpers {
  angle, clue, ingot, load, log_times, open_page, point_to, time_from, toss_on_a_guess, twin,
}

with test_tabs

test "the README's first log plays as it's shown" {
  set_time_limit(120s)
  tab = open_page(window: (1366, 900))
  expect clue(tab).starts_with("Log 1 has been doctored. It hides 1 plug ")
  time_from(tab, "A")
  expect log_times(tab) == ["A", "10.698 s"] and tab.texts(css(".gap")) == ["164 ms slow"]
  time_from(tab, "C")
  expect log_times(tab) == ["A", "10.698 s", "C", "10.254 s"]
  ring = tab.bounding_box(css(".crossing"))
  expect tab.bounding_boxes(css(".trails > :nth-child(5) .bead")).any(bead => bead.overlaps(ring))
  point_to(tab, ingot(tab, 5, 7))
  tab.pointer_down()
  tab.pointer_up()
  expect twin(tab) == [(5, 7)] and tab.texts(css(".gap")) == ["in step", "in step"]
  expect tab.texts(css(".advice"))[0].ends_with("Toss it!")
  tab.click("Toss the caber")
  wait(9s)
  expect tab.is_visible("They turned as one!") and tab.is_visible("You earned 9 points.")
}

test "the help opens and closes" {
  tab = open_tab("/")
  tab.click("How to play")
  expect tab.has_text(css("dialog"), "You get one toss.")
  expect tab.has_text(css("dialog"), "The hint costs 1, and each drilling 2")
  expect tab.has_text(css("dialog"), "“Send to a friend” gives you a link")
  tab.click("Got it")
  expect tab.count(css("dialog")) == 0
}

test "with reduced motion, times and the toss come at once, and nothing swings" {
  tab = open_page(reduced_motion: true, every_frame: true)
  tab.click("Hang from peg A")
  expect tab.texts(css(".reading")) == ["10.698 s", "10.862 s"]
    and tab.texts(css(".peg-chip")) == ["A"]
  before = angle(tab, "original")
  wait(300ms)
  expect angle(tab, "original") == before
  load(tab, [(5, 7)])
  tab.click("Toss the caber")
  expect tab.is_visible("They turned as one!")
}

test "both screens fit a phone, a tablet and a laptop" {
  set_time_limit(120s)
  tab = open_page(window: (each(340, 768, 1100), 800), reduced_motion: true)
  tab.click("Amateur")
  tab.click("Hang from peg C")
  load(tab, [(1, 8), (2, 1)])
  expect not tab.overflows_horizontally(css("html"))
  expect tab.bounding_box(css(".notebook table")).width <= tab.bounding_box(css(".notebook")).width
  toss_on_a_guess(tab)
  expect not tab.overflows_horizontally(css("html"))
}

test "random play breaks nothing" {
  set_time_limit(120s)
  open_tab("/").run_random_steps(80)
}
