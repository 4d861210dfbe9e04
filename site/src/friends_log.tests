// Playing a log that a friend has sent.
import test_tabs { BrowserTab, css, open_tab, role, wait }
import ./helpers {
  bad_link_message, clue, cut_short_link, drill, findings, load, log_times, one_plug_link,
  open_page, open_timed, save_text, stored_save, three_plug_link, time_from, toss_on_a_guess,
  two_plug_link,
}
import ./season { Progress }

with test_tabs

fn is_untouched(tab: BrowserTab) -> Bool {
  tab.count(css(".bench")) == 1 and tab.count(css(".poured, .peg-chip, .findings li, .hint")) == 0
}

test "a link to one plug keeps its weight secret, and can be won without saving anything" {
  tab = open_page(one_plug_link)
  expect clue(tab)
    == "A friend has doctored this log. It hides 1 plug of lead, weighing from 1 to 9 lb."
  expect is_untouched(tab)
  time_from(tab, "A")
  expect log_times(tab) == ["A", "10.731 s"]
  expect tab.is_visible("Only 1 of the 81 allowed loadings fits the log's times.")
  load(tab, [(6, 9)])
  tab.click("Toss the caber")
  tab.click("Skip to the result")
  expect tab.is_visible("They turned as one!")
  expect tab.texts(css(".summary button")) == ["Back to my logs", "Watch again"]
  tab.click("Back to my logs")
  expect clue(tab).starts_with("Log 1 ") and tab.stored_keys(:local).is_empty()
}

test "a friend's log has the pegs, the ring, the advice, drilling and the hint" {
  set_time_limit(120s)
  tab = open_page(three_plug_link)
  expect clue(tab)
    == "A friend has doctored this log. It hides 3 plugs of lead, weighing 18 lb in all."
  tab.click("Hang from peg A")
  expect log_times(tab).is_empty()
  wait(6s)
  expect tab.is_visible("10 of the 4,368 allowed loadings fit the log's times. Try another peg.")
  expect tab.count(css(".crossing")) == 0
  time_from(tab, "C")
  expect log_times(tab) == ["A", "10.582 s", "C", "11.376 s"]
  expect tab.is_visible("Only 1 of the 4,368 allowed loadings fits the log's times.")
  expect tab.count(css(".crossing")) == 1
  drill(tab, 1)
  tab.click("Hint")
  expect findings(tab) == ["Slot 1: 5 lb"] and tab.is_disabled("Slot 1")
  expect tab.texts(css(".hint")) == ["Hint: slot 2 has a plug"]
  load(tab, [(2, 6), (6, 7)])
  expect tab.has_text(css(".advice"), "Toss it!")
  tab.click("Toss the caber")
  tab.click("Skip to the result")
  expect tab.is_visible(
    "You found every pound of lead, with times from 2 pegs, 1 drilling and a hint."
  )
}

test "a friend's log can be lost, and a reload starts it over" {
  tab = open_page(two_plug_link)
  time_from(tab, "A")
  expect log_times(tab) == ["A", "10.631 s"]
  expect tab.is_visible("3 of the 252 allowed loadings fit the log's times. Try another peg.")
  load(tab, [(2, 8), (6, 4)])
  toss_on_a_guess(tab)
  tab.click("Skip to the result")
  expect tab.is_visible("They parted ways.")
  expect tab.has_text(css(".summary"), "From peg C, your twin swings 187 ms slow.")
  expect tab.texts(css(".summary button")) == ["Back to my logs", "Watch again"]
  tab.reload()
  expect clue(tab)
    == "A friend has doctored this log. It hides 2 plugs of lead, weighing 12 lb in all."
  expect is_untouched(tab)
}

// The chart's "balance point" is the only point that isn't a score.
fn words_about_points(tab: BrowserTab) -> List<Text> {
  page = tab.texts(css(".page")).join("").lower_ascii().replace("balance point", "")
  words: List<Text> = ["point", "worth", "cost", "free", "earn", "solved"]
  words.filter(word => page.contains(word))
}

test "a friend's log never shows a worth, a price, points or a score" {
  set_time_limit(120s)
  progress = Progress { results: [true], earned: [9], order: :old_order }
  tab = open_page(three_plug_link, save: save_text(:novice, progress))
  last_plug = each((6, 7), (7, 7))
  always(
    () => words_about_points(tab).is_empty(),
    () => {
      for letter in ["A", "C"] { time_from(tab, letter) }
      drill(tab, 1)
      tab.click("Hint")
      load(tab, [(2, 6), last_plug])
      tab.click("Toss the caber")
      if last_plug != (6, 7) { tab.click("Toss anyway") }
      tab.click("Skip to the result")
    },
  )

  tab.click("Back to my logs")
  expect words_about_points(tab) == ["point", "worth", "cost", "free", "solved"]
}

test "winning a friend's log changes nothing in the player's own game, in any tab" {
  set_time_limit(120s)
  other = open_timed("Champion", ["A"])
  drill(other, 9)
  other.click("Take down")
  wait(2s)
  (save, screen) = (stored_save(other), other.screen())
  tab = open_page(three_plug_link)
  time_from(tab, "C")
  drill(tab, 1)
  load(tab, [(2, 6), (6, 7)])
  expect other.screen() == screen
  tab.click("Toss the caber")
  tab.click("Skip to the result")
  expect tab.is_visible("They turned as one!")
  tab.click("Back to my logs")
  for _ in 0..2 {
    expect tab.texts(css("[aria-selected=true]")) == ["Champion"]
    expect tab.texts(css(".standing > *")) == ["Worth 8 points"] and clue(tab).starts_with("Log 1 ")
    expect tab.texts(css(".peg-chip")) == ["A"] and findings(tab) == ["Slot 9: 6 lb"]
    expect stored_save(tab) == save and other.screen() == screen
    tab.reload()
  }
}

test "the way back is offered during a timing and during the toss, and keeps the keyboard's place" {
  tab = open_page(one_plug_link)
  tab.click("Hang from peg A")
  if each(false, true) {
    load(tab, [(1, 1)])
    toss_on_a_guess(tab)
  }

  tab.click("Back to my logs")
  expect tab.is_focused(css(".clue")) and not tab.is_visible("Back to my logs")
  wait(10s)
  expect is_untouched(tab) and tab.texts(css(".reading")) == ["0.000 s", "0.000 s"]
  expect tab.stored_keys(:local).is_empty()
}

test "going back to a log that was tossed shows its result, which hasn't been scored" {
  tab = open_tab("/")
  load(tab, [(5, 7)])
  toss_on_a_guess(tab)
  tab.visit(two_plug_link)
  expect is_untouched(tab)
  tab.click("Back to my logs")
  expect tab.is_focused(css(".result"))
  tab.click("Skip to the result")
  tab.click("Next log")
  expect tab.texts(css(".total")) == ["10 points from 1 log"]
}

test "choosing any level leaves a friend's log for good, even the level that was in play" {
  tab = open_page(two_plug_link)
  load(tab, [(1, 4)])
  expect tab.count(css("[aria-selected=true]")) == 0
  level = each("Novice", "Champion")
  tab.click(level)
  for _ in 0..2 {
    expect tab.texts(css("[aria-selected=true]")) == [level]
    expect clue(tab).starts_with("Log 1 ") and is_untouched(tab)
    tab.reload()
  }
}

test "what's done on one friend's log is gone on another, and on coming back to it" {
  tab = open_page(two_plug_link)
  time_from(tab, "A")
  tab.visit(one_plug_link)
  expect is_untouched(tab) and clue(tab).contains("1 plug")
  load(tab, [(1, 4)])
  tab.click("Back to my logs")
  tab.back()
  expect is_untouched(tab) and clue(tab).starts_with("A friend ")
}

test "a question that was left open goes with the friend's log, and doesn't toss the player's own" {
  tab = open_page(one_plug_link)
  tab.click("Back to my logs")
  load(tab, [(4, 9)])
  tab.back()
  load(tab, [(4, 9)])
  tab.click("Toss the caber")
  expect tab.is_visible("Toss anyway")
  tab.forward()
  expect not tab.is_visible("Toss anyway")
  expect tab.count(css(".field")) == 0 and clue(tab).starts_with("Log 1 ")
}

test "tabs that play the same link, and the player's own game, at once don't disturb each other" {
  (one, other, own) = (open_page(one_plug_link), open_page(one_plug_link), open_page())
  one.click("Hang from peg A")
  other.click("Hang from peg D")
  load(one, [(4, 9)])
  one.click("Toss the caber")
  own.click("Open")
  own.click("Hang from peg F")
  wait(6s)
  expect [one, other, own].map(tab => tab.texts(css(".peg-chip"))) == [["A"], ["D"], ["F"]]
  expect other.count(css(".poured")) == 0 and own.count(css(".poured")) == 0
  one.click("Toss anyway")
  expect [one, other, own].map(tab => tab.count(css(".field"))) == [1, 0, 0]
}

test "a link that can't be played opens the player's own game, and says so until their next move" {
  set_time_limit(120s)
  own = open_timed("Amateur", ["D"])
  save = stored_save(own)

  // After those that are cut short come one with a slip, one with four plugs, and an unfair one.
  tab = open_page(
    each(cut_short_link, "/#1", "/#11e44a769bb", "/#19a987374c6", "/#61d5393b0dc", "/#%E0%A4%A")
  )
  expect tab.texts(role(:alert)) == [bad_link_message] and tab.texts(css(".peg-chip")) == ["D"]
  expect clue(tab) == "Log 1 has been doctored. It hides 2 plugs of lead, weighing 9 lb in all."
  tab.click("How to play")
  tab.click("Got it")
  wait(60s)
  expect tab.is_visible(bad_link_message) and stored_save(tab) == save
  tab.click("Hang from peg A")
  expect not tab.is_visible(bad_link_message)
  wait(6s)
  expect tab.texts(css(".peg-chip")) == ["D", "A"]
  tab.reload()
  expect not tab.is_visible(bad_link_message)
}

test "a bad link is mentioned over a log that has been tossed, and an ordinary visit isn't" {
  tab = open_tab("/?from=a-friend")
  expect not tab.is_visible(bad_link_message)
  load(tab, [(5, 7)])
  toss_on_a_guess(tab)
  tab.visit(cut_short_link)
  tab.click("Skip to the result")
  expect tab.texts(role(:alert)) == [bad_link_message]
  tab.click("Next log")
  expect not tab.is_visible(bad_link_message) and clue(tab).starts_with("Log 2 ")
}

test "the move that clears a bad link's message leaves the focus and the page where they are" {
  set_time_limit(120s)
  tab = open_page(cut_short_link, window: (390, 600))
  tab.press_in("Slot 3", "up")
  tab.press("up")
  expect not tab.is_visible(bad_link_message) and tab.value("Slot 3") == "2"
  expect 0.0 <= tab.bounding_box("Slot 3").y < 600.0
}
