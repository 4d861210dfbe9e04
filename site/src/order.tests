// The order of the logs as a player meets it, and saves from before there was one.
import test_tabs { BrowserTab, css }
import ./dealer
import ./helpers { load, log_times, open_page, plugs_in, save_text, time_from, toss_on_a_guess }
import ./level { Level }
import ./season { Progress }

with test_tabs

// The page wrote this when it drew each log by itself.
const old_save = `{"level":"open","levels":[["open",{"results":[true,true,false,true,true,true,true],"twin":[0,6,0,0,0,0,0,0,0],"timed":["a","d"],"is_hinted":true,"is_tossed":false}],["champion",{"results":[true,false],"twin":[0,0,2,4,9,0,0,0,0],"timed":["b"],"is_hinted":false,"is_tossed":true}]]}`

// Wins the log in play with the plugs that the new order has for it.
fn win(tab: BrowserTab, level: Level, number: Int) {
  expect tab.has_text(css(".clue"), "Log {number} ")
  load(tab, plugs_in(dealer.deal(level, number, :new_order).hidden))
  toss_on_a_guess(tab)
  tab.click("Skip to the result")
  expect tab.is_visible("They turned as one!")
}

test "a new player gets the new order" {
  set_time_limit(120s)
  tab = open_page()
  tab.click("Open")
  for number in 1..=9 {
    win(tab, :open, number)
    tab.click("Next log")
  }

  expect tab.texts(css(".score")) == ["9 of 9 solved, and 9 in a row"]
}

test "a level starts over once every fair log has been dealt" {
  (level, count, plugs) =
    each((Level.novice, 81, "7 lb in slot 5"), (Level.open, 1375, "6 lb in slot 2, 7 lb in slot 4"))

  tab = open_page(save: save_text(level, Progress {
    results: List.filled(count - 1, true),
    order: :new_order,
  }))

  win(tab, level, count)
  tab.click("Next log")
  win(tab, level, count + 1)
  expect tab.texts(css("figcaption"))[0] == "The log: {plugs}"
}

// A built program made the list, so a browser whose sums differed would refuse these two first.
test "a browser deals the listed logs that are fair by the least" {
  set_time_limit(120s)
  (level, number, plugs) = each(
    (Level.open, 1121, "3 lb in slot 2, 8 lb in slot 9"),
    (Level.champion, 13_180, "7 lb in slot 6, 8 lb in slot 7, 5 lb in slot 8"),
  )

  progress = Progress { results: List.filled(number - 1, true), order: :new_order }
  tab = open_page(save: save_text(level, progress))
  expect not tab.overflows_horizontally(css("html"))  // This needs Chromium.
  win(tab, level, number)
  expect tab.texts(css("figcaption"))[0] == "The log: {plugs}"
}

test "an old save keeps its scores and each level's log, and then joins the new order" {
  set_time_limit(120s)
  tab = open_page(save: old_save)
  expect tab.has_text(css(".clue"), "Log 8 ") and tab.value("Slot 2") == "6"
  expect tab.texts(css(".score")) == ["6 of 7 solved, and 4 in a row"]
  expect tab.count(css(".alert")) == 0
  expect tab.texts(css(".hint")) == ["Hint: slot 2 has a plug"]
  expect log_times(tab) == ["A", "10.545 s", "D", "9.978 s"]
  load(tab, [(4, 7)])
  tab.reload()
  expect log_times(tab) == ["A", "10.545 s", "D", "9.978 s"]
  tab.click("Toss the caber")
  tab.click("Skip to the result")
  expect tab.is_visible("They turned as one!")
  tab.click("Next log")
  expect tab.texts(css(".score")) == ["7 of 8 solved, and 5 in a row"]
  tab.reload()
  win(tab, :open, 9)

  // The save has been written many times by now, and Champion hasn't been touched.
  tab.click("Champion")
  tab.click("Skip to the result")
  expect tab.is_visible("They turned as one!")
  expect tab.texts(css("figcaption"))[0]
    == "The log: 2 lb in slot 3, 4 lb in slot 4, 9 lb in slot 5"
  tab.click("Next log")
  expect tab.texts(css(".score")) == ["2 of 3 solved"]
  win(tab, :champion, 4)
}

test "an old save's log is kept even if no move has been made on it" {
  tab = open_page(
    save: old_save
      .replace(`"twin":[0,6,`, `"twin":[0,0,`)
      .replace(`["a","d"],"is_hinted":true`, `[],"is_hinted":false`)
  )
  tab.click("Novice")
  tab.click("Open")
  time_from(tab, "A")
  expect log_times(tab) == ["A", "10.545 s"]
}

test "the new order's plugs for that number don't win an old save's log" {
  twin = dealer.deal(:open, 8, :new_order).hidden
  tab = open_page(save: old_save.replace("0,6,0,0,0,0,0,0,0", twin.map(it => "{it}").join(",")))
  toss_on_a_guess(tab)
  tab.click("Skip to the result")
  tab.click("Next log")
  expect tab.texts(css(".score")) == ["6 of 8 solved"]
}
