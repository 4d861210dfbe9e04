import test_tabs { BrowserTab, css, open_tab, wait }
import ../helpers { attribute, time_from, toss_on_a_guess }

with test_tabs

fn are_together(tab: BrowserTab) -> Bool {
  attribute(tab, ".original .caber", "transform") == attribute(tab, ".twin .caber", "transform")
}

test "the toss waits for a twin that fits the clue" {
  tab = open_tab("/")
  expect tab.is_disabled("Toss the caber")
    and tab.is_visible("To toss, the twin needs exactly 1 plug.")
  tab.type("Slot 1", "4")
  expect not tab.is_disabled("Toss the caber")
  tab.type("Slot 2", "4")
  expect tab.is_disabled("Toss the caber")
}

test "a guess is questioned before it's tossed, and can be taken back" {
  tab = open_tab("/")
  tab.type("Slot 5", "7")
  tab.click("Toss the caber")
  tab.click("Keep looking")
  expect tab.count(css(".field")) == 0 and tab.value("Slot 5") == "7"
  toss_on_a_guess(tab)
  expect tab.count(css(".field")) == 1
}

test "the right twin tumbles with the log all the way over" {
  tab = open_tab("/")
  time_from(tab, "A")
  tab.type("Slot 5", "7")
  tab.click("Toss the caber")
  for _ in 0..36 {
    wait(250ms)
    expect are_together(tab)
  }

  expect attribute(tab, ".twin .caber", "transform").ends_with("rotate(180.00)")
}

test "a twin that's a pound too heavy is carried with the log, and then falls back" {
  tab = open_tab("/")
  tab.type("Slot 5", "8")
  toss_on_a_guess(tab)
  wait(1s)
  expect are_together(tab)
  wait(8s)
  expect attribute(tab, ".original .caber", "transform").ends_with("rotate(180.00)")
  expect attribute(tab, ".twin .caber", "transform").ends_with("rotate(0.00)")
}
