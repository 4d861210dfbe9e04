import test_tabs { css, open_tab, wait }

with test_tabs

test "each stopwatch stops at its own log's time" {
  tab = open_tab("/")
  expect tab.texts(css(".reading")) == ["0.000 s", "0.000 s"]
  tab.click("Hang from peg A")
  wait(5s)
  expect tab.texts(css(".reading")) == ["10.698 s", "10.862 s"]
  tab.click("Take down")
  expect tab.texts(css(".reading")) == ["0.000 s", "0.000 s"]
}
