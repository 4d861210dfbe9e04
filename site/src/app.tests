import test_tabs { BrowserTab, css, open_tab, wait }

with test_tabs

test "each stopwatch stops at its own log's time" {
  tab = open_tab("/")
  expect tab.texts(css(".reading")) == ["0.000 s", "0.000 s"]
  tab.click("Hang from peg A")
  wait(5s)
  expect tab.texts(css(".reading")) == ["10.698 s", "10.862 s"]
  tab.click("Take down")
  expect tab.texts(css(".reading")) == ["0.000 s", "0.000 s"]
}

test "the bench shows the lead that's poured, and counts it against the clue" {
  tab = open_tab("/")
  expect tab.texts(css(".tally")) == ["0 of 1 plug"]
  tab.type("Slot 3", "6")
  expect tab.texts(css(".tally.success")) == ["1 of 1 plug"]
  tab.click("Plug slot 9")
  expect tab.texts(css(".tally.danger")) == ["2 of 1 plug"]
  expect tab.texts(css(".hole")) == ["+", "+", "6 lb", "+", "+", "+", "+", "+", "1 lb"]
  expect tab.count(css(".poured")) == 7
  tab.click("Unplug slot 3")
  expect tab.value("Slot 3") == "0" and tab.value("Slot 9") == "1"
  tab.click("Empty")
  expect tab.count(css(".poured")) == 0 and tab.is_disabled("Empty")
}

test "a twin with the log's own plugs swings in step with it, and another doesn't" {
  tab = open_tab("/")
  tab.click("Hang from peg C")
  wait(20s)
  expect angle(tab, "original") != angle(tab, "twin")
  tab.type("Slot 5", "7")
  wait(3s)
  expect angle(tab, "original") == angle(tab, "twin")
  expect tab.texts(css(".reading")) == ["10.254 s", "10.254 s"]
}

fn angle(tab: BrowserTab, side: Str) -> Text {
  transform =
    tab.attribute(css(".scene > .{side}"), "transform") else panic("the log has no transform")
  transform.cut_text("rotate").1 else panic("the log isn't rotated")
}

fn time_from(tab: BrowserTab, letter: Str) {
  tab.click("Hang from peg {letter}")
  wait(6s)
}

test "the notebook has a row for each timed peg, and follows the twin" {
  tab = open_tab("/")
  expect tab.is_visible("No swings have been timed yet.")
  for letter in ["D", "A", "D"] { time_from(tab, letter) }
  expect tab.texts(css(".notebook td")) == [
    "D", "10.070 s", "10.482 s", "412 ms slow",
    "A", "10.698 s", "10.862 s", "164 ms slow",
  ]
  tab.type("Slot 5", "8")
  expect tab.texts(css(".gap")) == ["52 ms fast", "21 ms fast"]
  tab.type("Slot 5", "7")
  expect tab.texts(css(".gap")) == ["in step", "in step"]
}

test "a timing that's interrupted isn't noted" {
  tab = open_tab("/")
  tab.click("Hang from peg A")
  wait(4s)
  tab.click("Hang from peg B")
  wait(4s)
  tab.click("Take down")
  wait(10s)
  expect tab.count(css(".peg-chip")) == 0
  time_from(tab, "E")
  expect tab.texts(css(".peg-chip")) == ["E"]
}

test "the notebook counts the loadings that still fit" {
  tab = open_tab("/")
  expect tab.is_visible("The clue allows 81 loadings. Timing the log rules them out.")
  time_from(tab, "A")
  expect tab.is_visible("Only 1 of the 81 allowed loadings fits the log's times.")
}
