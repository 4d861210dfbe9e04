// The advice, the toss's button, and the question before a guess is tossed.
import test_tabs { css, open_tab, wait }
import ../helpers { drill, load, open_page, open_timed, time_from, toss_on_a_guess }

with test_tabs

test "the advice says which way the log is from the twin" {
  tab = open_tab("/")
  for letter in ["A", "C"] { time_from(tab, letter) }
  steer = "Steer the twin into the ring, until its times are in step. The log's balance point is"
  expect tab.texts(css(".advice"))
    == ["{steer} 0.84 inches nearer the tip, and its spread is 2.89 inches narrower."]
  load(tab, [(5, 9)])
  expect tab.texts(css(".advice"))
    == ["{steer} 0.21 inches nearer the butt, and its spread is 0.75 inches wider."]
  load(tab, [(5, 7)])
  expect tab.has_text(css(".advice"), "Toss it!")
}

test "the advice says when the twin balances where the log does" {
  tab = open_timed("Amateur", ["A", "C"])
  load(tab, [(6, 7), (8, 2)])
  expect tab.texts(css(".gap")) == ["8 ms slow", "24 ms slow"]
  expect tab.texts(css(".advice")) == [
    "Steer the twin into the ring, until its times are in step. The log's balance point is about the same, and its spread is 0.18 inches narrower.",
  ]
}

test "a twin that keeps time with too many plugs is told so, and can't be tossed" {
  tab = open_page("/#0e8c26f9d3f")  // This hides 5 lb in slot 2 and 1 lb in slot 4.
  for letter in ["A", "C"] { time_from(tab, letter) }
  load(tab, [(1, 1), (2, 2), (3, 3)])
  expect tab.texts(css(".notebook td")) == [
    "A", "10.719 s", "10.719 s", "in step",
    "C", "11.012 s", "11.012 s", "in step",
  ]
  expect tab.texts(css(".tally")) == ["3 plugs, needs 2", "6 of 6 lb"]
  expect tab.is_disabled("Toss the caber")
  expect tab.texts(css(".advice"))
    == ["Your twin keeps time, but its plugs don't fit the clue. Another loading does both."]
}

test "the advice says when it rests on the drillings" {
  tab = open_timed("Champion", ["A"])
  load(tab, [(1, 7), (5, 1)])
  drill(tab, 9)
  expect tab.texts(css(".advice")) == [
    "Your twin matches the drillings and keeps time so far, like 1 other loading. Another peg could settle it.",
  ]
  drill(tab, 7)
  expect tab.texts(css(".advice")) == [
    "Your twin is the only allowed loading that matches the drillings and keeps the log's time. Toss it!",
  ]
  tab.click("Toss the caber")
  tab.click("Skip to the result")
  expect tab.is_visible("They turned as one!")
}

test "the toss waits for a twin that fits the clue" {
  tab = open_tab("/")
  expect tab.is_disabled("Toss the caber")
    and tab.is_visible("To toss, the twin needs exactly 1 plug.")
  load(tab, [(1, 4)])
  expect not tab.is_disabled("Toss the caber")
  load(tab, [(2, 4)])
  expect tab.is_disabled("Toss the caber")
}

test "a guess is questioned before it's tossed, and can be taken back" {
  tab = open_tab("/")
  load(tab, [(5, 7)])
  tab.click("Toss the caber")
  tab.click("Keep looking")
  expect tab.count(css(".field")) == 0 and tab.value("Slot 5") == "7"
  toss_on_a_guess(tab)
  expect tab.count(css(".field")) == 1 and tab.is_focused(css(".result"))
}

test "the toss says what weight it needs, and its question says whether there are drillings" {
  tab = open_timed("Champion", ["A"])
  expect tab.texts(css("#toss-hint"))
    == ["To toss, the twin needs exactly 3 plugs, weighing 14 lb."]
  load(tab, [(1, 7), (5, 1), (9, 6)])
  doubt = "so far don't show that your twin is right, and this log gets only one toss."
  tab.click("Toss the caber")
  expect tab.is_visible("The times {doubt}")
  tab.click("Keep looking")
  drill(tab, 9)
  tab.click("Toss the caber")
  expect tab.is_visible("The times and drillings {doubt}")
}

test "a timing that ends while the question is open doesn't cancel the toss" {
  tab = open_tab("/")
  load(tab, [(4, 9)])
  tab.click("Hang from peg A")
  tab.click("Toss the caber")
  wait(6s)
  tab.click("Toss anyway")
  expect tab.count(css(".field")) == 1
}

test "a question that was left open doesn't toss a twin that another tab has since changed" {
  (one, other) = (open_tab("/"), open_tab("/"))
  load(one, [(4, 9)])
  one.click("Toss the caber")
  load(other, [(4, 2)])
  one.click("Toss anyway")
  expect one.count(css(".field")) == 0 and one.value("Slot 4") == "2"
}

test "a question that was left open doesn't toss the same twin against another log" {
  (one, other) = (open_tab("/"), open_tab("/"))
  load(one, [(4, 9)])
  one.click("Toss the caber")
  toss_on_a_guess(other)
  other.click("Skip to the result")
  other.click("Next log")
  load(other, [(4, 9)])
  one.click("Toss anyway")
  expect one.count(css(".field")) == 0 and one.has_text(css(".clue"), "Log 2 ")
}
