import test_tabs { BrowserTab, css, open_tab, wait }
import ./helpers { attribute, load, open_page, time_from, toss_on_a_guess }

with test_tabs

test "each stopwatch stops at its own log's time" {
  tab = open_tab("/")
  expect tab.texts(css(".reading")) == ["0.000 s", "0.000 s"]
  tab.click("Hang from peg A")
  wait(5s)
  expect tab.texts(css(".reading")) == ["10.698 s", "10.862 s"]
  tab.click("Take down")
  expect tab.texts(css(".reading")) == ["0.000 s", "0.000 s"]
}

test "the bench shows the lead that's poured, and counts it against the clue" {
  tab = open_tab("/")
  expect tab.texts(css(".tally")) == ["0 of 1 plug"]
  load(tab, [(3, 6)])
  expect tab.texts(css(".tally.success")) == ["1 of 1 plug"]
  tab.click("Plug slot 9")
  expect tab.texts(css(".tally.danger")) == ["2 plugs, needs 1"]
  expect tab.texts(css(".hole")) == ["+", "+", "6 lb", "+", "+", "+", "+", "+", "1 lb"]
  expect tab.count(css(".poured")) == 7
  tab.click("Unplug slot 3")
  expect tab.value("Slot 3") == "0" and tab.value("Slot 9") == "1"
  tab.click("Empty")
  expect tab.count(css(".poured")) == 0 and tab.is_disabled("Empty")
}

test "with too much lead, the tally says how much is needed" {
  tab = open_tab("/")
  tab.click("Amateur")
  load(tab, [(2, 8)])
  expect tab.texts(css(".tally")) == ["1 of 2 plugs", "8 of 9 lb"]
  load(tab, [(6, 4)])
  expect tab.texts(css(".tally")) == ["2 of 2 plugs", "12 lb, needs 9"]
  load(tab, [(6, 1)])
  expect tab.texts(css(".tally")) == ["2 of 2 plugs", "9 of 9 lb"]
}

test "the rig shows the twin's plugs, and never the log's" {
  tab = open_tab("/")
  expect tab.count(css(".scene .plug")) == 0
  load(tab, [(2, 3)])
  expect tab.count(css(".scene .plug")) == 1
    and attribute(tab, ".scene > .twin .plug", "cx") == "42"
}

test "a twin with the log's own plugs swings in step with it, and another doesn't" {
  tab = open_tab("/")
  tab.click("Hang from peg C")
  wait(20s)
  expect angle(tab, "original") != angle(tab, "twin")
  load(tab, [(5, 7)])
  wait(3s)
  expect angle(tab, "original") == angle(tab, "twin")
  expect tab.texts(css(".reading")) == ["10.254 s", "10.254 s"]
}

fn angle(tab: BrowserTab, side: Str) -> Text {
  transform =
    tab.attribute(css(".scene > .{side}"), "transform") else panic("the log has no transform")
  transform.cut_text("rotate").1 else panic("the log isn't rotated")
}

test "the notebook has a row for each timed peg, and follows the twin" {
  tab = open_tab("/")
  expect tab.is_visible("No swings have been timed yet.")
  for letter in ["D", "A", "D"] { time_from(tab, letter) }
  expect tab.texts(css(".notebook td")) == [
    "D", "10.070 s", "10.482 s", "412 ms slow",
    "A", "10.698 s", "10.862 s", "164 ms slow",
  ]
  load(tab, [(5, 8)])
  expect tab.texts(css(".gap")) == ["52 ms fast", "21 ms fast"]
  load(tab, [(5, 7)])
  expect tab.texts(css(".gap")) == ["in step", "in step"]
}

test "a timing that's interrupted is noted all the same" {
  tab = open_tab("/")
  tab.click("Hang from peg A")
  wait(4s)
  tab.click("Hang from peg B")
  expect tab.texts(css(".peg-chip")) == ["A"]
  wait(4s)
  tab.click("Take down")
  expect tab.texts(css(".peg-chip")) == ["A", "B"]
  wait(10s)
  time_from(tab, "E")
  expect tab.texts(css(".peg-chip")) == ["A", "B", "E"]
}

test "the notebook counts the loadings that still fit" {
  set_time_limit(120s)
  tab = open_tab("/")
  expect tab.is_visible("The clue allows 81 loadings. Each timing rules some out.")
  time_from(tab, "A")
  expect tab.is_visible("Only 1 of the 81 allowed loadings fits the log's times.")
  tab.click("Champion")
  time_from(tab, "B")
  expect tab.is_visible("5 of the 5,040 allowed loadings fit the log's times. Try another peg.")
  expect tab.texts(css(".pegs .timed")) == ["B"]
}

test "the advice says which way the log is from the twin" {
  tab = open_tab("/")
  for letter in ["A", "C"] { time_from(tab, letter) }
  steer = "Steer the twin into the ring, until its times are in step. The log's balance point is"
  expect tab.texts(css(".advice"))
    == ["{steer} 0.84 inches nearer the tip, and its spread is 2.89 inches narrower."]
  load(tab, [(5, 9)])
  expect tab.texts(css(".advice"))
    == ["{steer} 0.21 inches nearer the butt, and its spread is 0.75 inches wider."]
  load(tab, [(5, 7)])
  expect tab.has_text(css(".advice"), "Toss it!")
}

test "the help opens and closes" {
  tab = open_tab("/")
  tab.click("How to play")
  expect tab.has_text(css("dialog"), "You get one toss.")
  expect tab.has_text(css("dialog"), "The hint costs 1, and each drilling 2")
  expect tab.has_text(css("dialog"), "“Send to a friend” gives you a link")
  tab.click("Got it")
  expect tab.count(css("dialog")) == 0
}

test "with reduced motion, times and the toss come at once, and nothing swings" {
  tab = open_page(reduced_motion: true, every_frame: true)
  tab.click("Hang from peg A")
  expect tab.texts(css(".reading")) == ["10.698 s", "10.862 s"]
    and tab.texts(css(".peg-chip")) == ["A"]
  before = angle(tab, "original")
  wait(300ms)
  expect angle(tab, "original") == before
  load(tab, [(5, 7)])
  tab.click("Toss the caber")
  expect tab.is_visible("They turned as one!")
}

test "both screens fit a phone, a tablet and a laptop" {
  set_time_limit(120s)
  tab = open_page(window: (each(340, 768, 1100), 800), reduced_motion: true)
  tab.click("Amateur")
  tab.click("Hang from peg C")
  load(tab, [(1, 8), (2, 1)])
  expect not tab.overflows_horizontally(css("html"))
  expect tab.bounding_box(css(".notebook table")).width <= tab.bounding_box(css(".notebook")).width
  toss_on_a_guess(tab)
  expect not tab.overflows_horizontally(css("html"))
}

test "pressing an ingot, or dragging to one, pours up to that ingot" {
  set_time_limit(120s)
  tab = open_page(window: (1360, 800))
  slider = tab.bounding_box("Slot 3")
  for pounds in [4, 9, 1] {
    ingot = tab.bounding_box(css(".slot:nth-of-type(3) i:nth-child({10 - pounds})"))
    tab.point_at("Slot 3", slider.width / 2.0, ingot.y + ingot.height / 2.0 - slider.y)
    if pounds == 4 { tab.pointer_down() }
    expect tab.value("Slot 3") == "{pounds}" and tab.count(css(".poured")) == pounds
  }

  tab.pointer_up()
  tab.press("up")
  expect tab.count(css(".poured")) == 2
}

test "the slots stay where they are when the tally of weight goes over" {
  set_time_limit(120s)
  tab = open_tab("/")
  tab.click("Champion")
  load(tab, [(1, 5), (2, 6)])
  for width in [320, 430, 450, 480, 800, 1150, 1200] {
    tab.resize(width, 800)
    tops = [3, 4].map(pounds => {
      load(tab, [(6, pounds)])
      tab.bounding_box(css(".slots")).y - tab.bounding_box(css(".bench")).y
    })

    expect tops[0] == tops[1] and not tab.overflows_horizontally(css(".bench"))
  }
}

test "random play breaks nothing" {
  set_time_limit(120s)
  open_tab("/").run_random_steps(80)
}
