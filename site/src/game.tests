// How the player's own game is kept: over a reload, in each level, and between two tabs.
import test_tabs { BrowserTab, css, open_tab, wait }
import ./helpers {
  load, open_page, save_text, save_with_twin, stored_save, time_from, toss_on_a_guess, write_save,
}
import ./loading { Loading }
import ./season { Progress }

with test_tabs

test "a reload keeps the notebook and the twin" {
  tab = open_tab("/")
  time_from(tab, "B")
  load(tab, [(4, 9)])
  tab.reload()
  expect tab.texts(css(".notebook td")) == ["B", "9.819 s", "9.818 s", "1 ms fast"]
  expect tab.value("Slot 4") == "9"
}

test "a reload in the middle of a toss doesn't give another" {
  tab = open_tab("/")
  load(tab, [(4, 9)])
  toss_on_a_guess(tab)
  wait(2s)
  tab.reload()
  tab.click("Skip to the result")
  expect tab.is_visible("They parted ways.") and not tab.is_visible("Move up to Amateur")
  tab.click("Next log")
  expect tab.texts(css(".score")) == ["0 of 1 solved"]
  expect tab.has_text(css(".clue"), "Log 2 ") and tab.is_focused(css(".clue"))
  expect tab.count(css(".poured")) == 0
}

test "a win leads up a level, and each level keeps its own log and score" {
  tab = open_tab("/")
  load(tab, [(5, 7)])
  toss_on_a_guess(tab)
  tab.click("Skip to the result")
  tab.click("Move up to Amateur")
  expect tab.texts(css(".brief p"))
    == ["Log 1 has been doctored. It hides 2 plugs of lead, weighing 9 lb in all."]
  load(tab, [(6, 5), (7, 3)])
  expect tab.texts(css(".tally")) == ["2 of 2 plugs", "8 of 9 lb"]
    and tab.is_disabled("Toss the caber")
  tab.click("Novice")
  expect tab.texts(css(".score")) == ["1 of 1 solved"] and tab.count(css(".poured")) == 0
  tab.click("Amateur")
  load(tab, [(7, 4)])
  toss_on_a_guess(tab)
  tab.click("Skip to the result")
  expect tab.is_visible("They turned as one!")
}

test "two tabs that time and load at once share one round, and one toss" {
  set_time_limit(120s)
  (one, other) = (open_tab("/"), open_tab("/"))
  one.click("Hang from peg A")
  other.click("Hang from peg D")
  load(other, [(4, 9)])
  wait(6s)
  expect one.texts(css(".peg-chip")) == ["A", "D"] and one.value("Slot 4") == "9"
  toss_on_a_guess(one)
  wait(9s)
  expect other.is_visible("They parted ways.")
}

// Another tab saves this for Novice, in the new order, and this tab doesn't hear of it.
fn miss_a_save(tab: BrowserTab, twin: Loading, results: List<Bool> = [], is_tossed: Bool = false) {
  missed = Progress { results, twin, is_tossed, order: :new_order }
  write_save(tab, save_text(:novice, missed), is_heard: false)
}

test "a tab that missed a toss can't take it back" {
  tab = open_tab("/")
  load(tab, [(4, 9)])
  miss_a_save(tab, [0, 0, 0, 9, 0, 0, 0, 0, 0], is_tossed: true)
  tab.click(each("Empty", "Plug slot 5"))
  tab.click("Skip to the result")
  expect tab.texts(css("figcaption")) == ["The log: 7 lb in slot 5", "Your twin: 9 lb in slot 4"]
}

test "a tab that missed a whole log can't play it again, or change its score" {
  tab = open_tab("/")
  load(tab, [(5, 7)])
  miss_a_save(tab, [0, 0, 0, 0, 7, 0, 0, 0, 0], results: [false])
  toss_on_a_guess(tab)
  expect tab.has_text(css(".clue"), "Log 2 ") and tab.texts(css(".score")) == ["0 of 1 solved"]
}

test "a tab that missed the next log's toss doesn't score it, or lose it" {
  tab = open_tab("/")
  load(tab, [(5, 7)])
  toss_on_a_guess(tab)
  tab.click("Skip to the result")
  miss_a_save(tab, [1, 0, 0, 0, 0, 0, 0, 0, 0], results: [true], is_tossed: true)
  tab.click("Next log")
  tab.click("Skip to the result")
  tab.click("Next log")
  expect tab.texts(css(".score")) == ["1 of 2 solved"]
}

test "a tab that missed a change to the twin doesn't toss one that its player hasn't seen" {
  tab = open_tab("/")
  load(tab, [(4, 9)])
  miss_a_save(tab, [0, 0, 0, 2, 0, 0, 0, 0, 0])
  toss_on_a_guess(tab)
  expect tab.count(css(".field")) == 0 and tab.value("Slot 4") == "2"
}

test "a tab that missed a change of level still shows the toss that its player made" {
  tab = open_tab("/")
  load(tab, [(4, 9)])
  text = stored_save(tab) else panic("a move is saved")
  elsewhere = text.replace(`"level":"novice"`, `"level":"open"`)
  write_save(tab, elsewhere, is_heard: false)
  toss_on_a_guess(tab)
  expect tab.count(css(".field")) == 1
  tab.click("Skip to the result")
  expect tab.texts(css("figcaption")) == ["The log: 7 lb in slot 5", "Your twin: 9 lb in slot 4"]
}

test "a save with a lawful twin is read, and written back in the same shape" {
  tab = open_page(save: save_with_twin("9,0,0,0,0,0,0,0,0"))
  expect tab.has_text(css(".clue"), "Log 2 ") and tab.count(css(".poured")) == 9
  load(tab, [(9, 1)])
  expect stored_save(tab) == save_with_twin("9,0,0,0,0,0,0,0,1")
}

test "the game can be played when nothing can be saved" {
  set_time_limit(120s)
  tab = open_tab("/")
  tab.set_storage_full(true)
  time_from(tab, "A")
  load(tab, [(5, 7)])
  tab.click("Toss the caber")
  tab.click("Skip to the result")
  expect tab.is_visible("They turned as one!")
}
