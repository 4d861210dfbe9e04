// The points as a player meets them.
import test_tabs { BrowserTab, css, wait }
import ./helpers { drill, findings, load, open_page, open_timed, time_from, toss_on_a_guess }

with test_tabs

// The level's score, and then the worth of the log in play.
fn standing(tab: BrowserTab) -> List<Text> { tab.texts(css(".standing > *")) }

fn prices(tab: BrowserTab) -> List<Text> {
  tab.texts(css("#peg-price, #hint-price, #drill-title small"))
}

fn toss_for_result(tab: BrowserTab) -> List<Text> {
  tab.click("Toss the caber")
  tab.click("Skip to the result")
  tab.texts(css(".summary p"))
}

const found = "You found every pound of lead, with times from"

test "a win earns what the drillings left, and the next log adds it once" {
  set_time_limit(120s)
  tab = open_timed("Champion", [])
  expect standing(tab) == ["Worth 10 points"]
  time_from(tab, "A")
  expect standing(tab) == ["Worth 10 points"]
  drill(tab, 9)
  expect standing(tab) == ["Worth 8 points"]
  drill(tab, 7)
  expect standing(tab) == ["Worth 6 points"]
  load(tab, [(1, 7), (5, 1)])
  expect toss_for_result(tab) == ["{found} 1 peg and 2 drillings.", "You earned 6 points."]
  tab.reload()
  tab.click("Skip to the result")
  tab.click("Next log")
  tab.reload()
  expect standing(tab) == ["1 of 1 solved", "6 points from 1 log", "Worth 10 points"]
  expect findings(tab) == []
}

test "the hint costs a point, passes over a drilled plug, and stays the same" {
  set_time_limit(120s)
  tab = open_timed("Champion", ["A", "C"])
  drill(tab, 1)
  expect standing(tab) == ["Worth 7 points"]
  tab.click("Hint")
  expect tab.is_visible("Hint: slot 5 has a plug") and standing(tab) == ["Worth 6 points"]
  drill(tab, 5)
  tab.reload()
  expect findings(tab) == ["Slot 1: 7 lb", "Slot 5: 1 lb"]
  expect tab.is_visible("Hint: slot 5 has a plug")
  load(tab, [(9, 6)])
  expect toss_for_result(tab) == ["{found} 2 pegs, 2 drillings and a hint.", "You earned 4 points."]
}

test "a peg is paid for as soon as the log is hung from it, and only once" {
  set_time_limit(120s)
  tab = open_timed("Open", ["A"])
  tab.click("Hang from peg D")
  expect standing(tab) == ["Worth 9 points"]
  drill(tab, 5)
  expect standing(tab) == ["Worth 7 points"]
  wait(6s)
  for letter in ["A", "D"] { time_from(tab, letter) }
  expect standing(tab) == ["Worth 7 points"]
}

test "each price shows before it's paid" {
  set_time_limit(120s)
  tab = open_timed("Novice", [])
  expect prices(tab)
    == ["The first peg is free. Each new one then costs 1 point.", "Time a swing first"]
  tab.click("Hang from peg A")
  expect prices(tab) == ["A new peg costs 1 point. Using one again is free.", "Time a swing first"]
  time_from(tab, "B")
  expect prices(tab)[1..] == ["A hint costs 1 point", "A slot costs 2 points"]
  tab.click("Drill slot 1")
  expect tab.has_text(css("dialog"), "It costs 2 points, even if the slot is empty.")
  tab.click("Drill it")
  for slot_number in 2..=4 { drill(tab, slot_number) }
  expect prices(tab)
    == ["A new peg is free. Using one again is free.", "A hint is free", "A slot is free"]
  tab.click("Hint")
  expect tab.is_visible("Hint: slot 5 has a plug") and standing(tab) == ["Worth 1 point"]
}

test "a log is never worth less than a point, and a lost one earns nothing but is counted" {
  set_time_limit(120s)
  tab = open_timed("Novice", ["A"])
  for slot_number in 1..=4 { drill(tab, slot_number) }
  expect standing(tab) == ["Worth 2 points"]
  tab.click("Drill slot 6")
  expect tab.has_text(css("dialog"), "It costs 1 point, since a log is never worth less than 1")
  tab.click("Drill it")
  expect standing(tab) == ["Worth 1 point"]
  drill(tab, 5)
  time_from(tab, "B")
  expect findings(tab).last() == "Slot 5: 7 lb"
  expect standing(tab) == ["Worth 1 point"] and not tab.is_visible("Hint")
  expect toss_for_result(tab) == ["{found} 2 pegs and 6 drillings.", "You earned 1 point."]
  tab.click("Next log")
  load(tab, [(3, 5)])
  toss_on_a_guess(tab)
  tab.click("Skip to the result")
  expect tab.is_visible("They parted ways.") and tab.is_visible("You earned no points.")
  tab.click("Next log")
  expect standing(tab) == ["1 of 2 solved", "1 point from 2 logs", "Worth 10 points"]
  tab.click("Amateur")
  expect standing(tab) == ["Worth 10 points"]
}

const save_without_points = `{"level":"open","levels":[["open",{"results":[true,false],"twin":[0,0,0,0,0,0,0,0,0],"timed":["a","d"],"is_hinted":true,"is_tossed":false,"order":"new_order"}],["champion",{"results":[],"twin":[7,0,0,0,1,0,0,0,6],"timed":["a","c","f"],"is_hinted":false,"is_tossed":true,"order":"new_order"}]]}`

test "an older save's finished logs get no points, and its logs in play do" {
  set_time_limit(120s)
  tab = open_page(save: save_without_points)
  expect tab.has_text(css(".clue"), "Log 3 ") and tab.is_visible("Hint: slot 5 has a plug")
  expect standing(tab) == ["1 of 2 solved", "Worth 8 points"]
  drill(tab, 5)
  expect findings(tab) == ["Slot 5: 1 lb"] and tab.is_visible("Hint: slot 5 has a plug")
  load(tab, [(6, 4)])
  expect toss_for_result(tab) == ["{found} 2 pegs, 1 drilling and a hint.", "You earned 6 points."]
  tab.click("Next log")
  expect standing(tab) == ["2 of 3 solved", "6 points from 1 log", "Worth 10 points"]
  tab.click("Champion")
  tab.click("Skip to the result")
  expect tab.texts(css(".summary p")) == ["{found} 3 pegs.", "You earned 8 points."]
  tab.click("Next log")
  expect standing(tab) == ["1 of 1 solved", "8 points from 1 log", "Worth 10 points"]
}
