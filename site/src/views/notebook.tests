// The notebook's times, its count of the loadings that fit, and the hint.
import test_tabs { css, open_tab, role }
import ../helpers { drill, load, open_page, open_timed, stored_save, time_from }

with test_tabs

test "the notebook has a row for each timed peg, and follows the twin" {
  tab = open_tab("/")
  expect tab.is_visible("No swings have been timed yet.")
  for letter in ["D", "A", "D"] { time_from(tab, letter) }
  expect tab.texts(css(".notebook td")) == [
    "D", "10.070 s", "10.482 s", "412 ms slow",
    "A", "10.698 s", "10.862 s", "164 ms slow",
  ]
  load(tab, [(5, 8)])
  expect tab.texts(css(".gap")) == ["52 ms fast", "21 ms fast"]
  load(tab, [(5, 7)])
  expect tab.texts(css(".gap")) == ["in step", "in step"]
}

test "the notebook counts the loadings that still fit" {
  set_time_limit(120s)
  tab = open_tab("/")
  expect tab.is_visible("The clue allows 81 loadings. Each timing rules some out.")
  time_from(tab, "A")
  expect tab.is_visible("Only 1 of the 81 allowed loadings fits the log's times.")
  tab.click("Champion")
  time_from(tab, "B")
  expect tab.is_visible("5 of the 5,040 allowed loadings fit the log's times. Try another peg.")
  expect tab.texts(css(".pegs .timed")) == ["B"]
}

test "a hint is offered after two timings, names a plugged slot, and is owned up to" {
  set_time_limit(120s)
  tab = open_tab("/")
  tab.click("Amateur")
  time_from(tab, "A")
  expect not tab.is_visible("Hint")
  time_from(tab, "C")
  expect tab.count(css(".hint")) == 0
  tab.click("Hint")
  tab.reload()
  expect tab.texts(css(".hint")) == ["Hint: slot 6 has a plug"]
  load(tab, [(6, 5), (7, 4)])
  tab.click("Toss the caber")
  tab.click("Skip to the result")
  expect tab.is_visible("You found every pound of lead, with times from 2 pegs and a hint.")
  tab.click("Next log")
  expect tab.count(css(".hint")) == 0
}

test "the hint isn't offered once every plug has been drilled" {
  tab = open_timed("Amateur", ["A", "C"])
  for slot_number in [1, 6] { drill(tab, slot_number) }
  expect tab.is_visible("Hint")
  drill(tab, 7)
  expect not tab.is_visible("Hint")
}

const hinted_entry = `{"results":[],"twin":[0,0,0,0,0,5,0,0,0],"timed":["a","c"],"is_hinted":true,"is_tossed":false,"order":"new_order","drilled":[5],"hint":6,"earned":[]}`

test "a hint is saved with its slot" {
  tab = open_timed("Amateur", ["A", "C"])
  drill(tab, 6)
  tab.click("Hint")
  expect tab.is_visible("Hint: slot 7 has a plug") and tab.is_visible("Worth 6 points")
  expect stored_save(tab) is some(text) and text.contains(`["amateur",` + hinted_entry + "]")
}

test "a save's hint is read back only if the save says that it was taken" {
  (is_hinted, hints, worth) =
    each((true, "Hint: slot 7 has a plug", "Worth 6 points"), (false, "", "Worth 7 points"))
  entry = hinted_entry.replace(`"is_hinted":true`, "\"is_hinted\":{is_hinted}")
  tab = open_page(save: `{"level":"amateur","levels":[["amateur",ENTRY]]}`.replace("ENTRY", entry))
  expect tab.texts(css(".hint")).join("") == hints and tab.is_visible(worth)
  expect tab.is_visible(role(:button, "Hint")) == not is_hinted
}
