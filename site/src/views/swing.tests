// The rig and its stopwatches, and when a peg counts.
import test_tabs { BrowserTab, css, open_tab, wait }
import ../helpers { angle, attribute, load, log_times, time_from, toss_on_a_guess }

with test_tabs

test "each stopwatch stops at its own log's time" {
  tab = open_tab("/")
  expect tab.texts(css(".reading")) == ["0.000 s", "0.000 s"]
  tab.click("Hang from peg A")
  wait(5s)
  expect tab.texts(css(".reading")) == ["10.698 s", "10.862 s"]
  tab.click("Take down")
  expect tab.texts(css(".reading")) == ["0.000 s", "0.000 s"]
}

test "the rig shows the twin's plugs, and never the log's" {
  tab = open_tab("/")
  expect tab.count(css(".scene .plug")) == 0
  load(tab, [(2, 3)])
  expect tab.count(css(".scene .plug")) == 1
    and attribute(tab, ".scene > .twin .plug", "cx") == "42"
}

test "a twin with the log's own plugs swings in step with it, and another doesn't" {
  tab = open_tab("/")
  tab.click("Hang from peg C")
  wait(20s)
  expect angle(tab, "original") != angle(tab, "twin")
  load(tab, [(5, 7)])
  wait(3s)
  expect angle(tab, "original") == angle(tab, "twin")
  expect tab.texts(css(".reading")) == ["10.254 s", "10.254 s"]
}

fn glimpse(tab: BrowserTab, letter: Str) {
  tab.click("Hang from peg {letter}")
  wait(2s)
}

test "a log that's taken down early has its full time noted, and only once" {
  tab = open_tab("/")
  glimpse(tab, "A")
  expect log_times(tab) == [] and tab.count(css(".curve")) == 0
  tab.click("Take down")
  expect log_times(tab) == ["A", "10.698 s"] and tab.texts(css(".curve")) == ["A"]
  always(() => log_times(tab) == ["A", "10.698 s"], () => time_from(tab, "A"))
  load(tab, [(5, 7)])
  tab.click("Toss the caber")
  tab.click("Skip to the result")
  expect tab.is_visible("You found every pound of lead, with times from 1 peg.")
}

test "a timing that's interrupted is noted all the same" {
  tab = open_tab("/")
  tab.click("Hang from peg A")
  wait(4s)
  tab.click("Hang from peg B")
  expect tab.texts(css(".peg-chip")) == ["A"]
  wait(4s)
  tab.click("Take down")
  expect tab.texts(css(".peg-chip")) == ["A", "B"]
  wait(10s)
  time_from(tab, "E")
  expect tab.texts(css(".peg-chip")) == ["A", "B", "E"]
}

test "another peg, or a reload, notes a timing that hadn't ended" {
  tab = open_tab("/")
  for letter in ["A", "B"] { glimpse(tab, letter) }
  expect log_times(tab) == ["A", "10.698 s"] and not tab.is_visible("Hint")
  tab.reload()
  expect log_times(tab) == ["A", "10.698 s", "B", "9.819 s"] and tab.is_visible("Hint")
}

test "a toss before the stopwatch stops counts the peg, and the next log starts without it" {
  tab = open_tab("/")
  load(tab, [(5, 7)])
  glimpse(tab, "C")
  toss_on_a_guess(tab)
  tab.click("Skip to the result")
  expect tab.is_visible("You found every pound of lead, with times from 1 peg.")
  tab.click("Next log")
  wait(6s)
  expect log_times(tab) == []
}

// All that the times so far have told the player.
fn told_so_far(tab: BrowserTab) -> List<Text> {
  tab.texts(css(".notebook, .curve, .crossing-name, .advice, .pegs .timed"))
}

test "the notebook, the chart, the advice and the hint wait for a first timing's stopwatch" {
  set_time_limit(120s)
  tab = open_tab("/")
  time_from(tab, "A")
  before = told_so_far(tab)
  always(
    () => told_so_far(tab) == before,
    () => {
      // Neither of these ends the timing, though the second starts it again.
      glimpse(tab, "C")
      tab.click("Novice")
      glimpse(tab, "C")
      wait(2s)
    },
  )

  wait(1s)
  expect log_times(tab) == ["A", "10.698 s", "C", "10.254 s"] and tab.is_visible("Hint")
  expect tab.texts(css(".curve")) == ["A", "C"] and tab.has_text(css(".advice"), "Steer the twin")
}

test "changing level in the middle of a timing notes it on its own log alone" {
  tab = open_tab("/")
  tab.click("Hang from peg A")
  wait(4s)
  tab.click("Open")
  wait(6s)
  expect tab.count(css(".peg-chip")) == 0
  tab.click("Novice")
  expect log_times(tab) == ["A", "10.698 s"]
}

test "a timing on one level doesn't hide the same peg's time on another" {
  tab = open_tab("/")
  tab.click("Open")
  time_from(tab, "A")
  tab.click("Novice")
  glimpse(tab, "A")
  tab.click("Open")
  expect log_times(tab) == ["A", "10.545 s"]
}

test "a timing that another tab cuts short is noted, and two tabs count a peg once" {
  (one, other) = (open_tab("/"), open_tab("/"))
  glimpse(one, "A")
  other.click("Hang from peg A")
  expect log_times(one) == []
  other.click("Open")
  other.click("Novice")
  expect log_times(one) == ["A", "10.698 s"] and log_times(other) == ["A", "10.698 s"]
}
