import test_tabs { BrowserTab, css, open_tab, role }
import ./helpers { load, twin }

with test_tabs

// A test can't open "//", but the browser makes that of this.
const two_slashes = "/.//"

fn clue(tab: BrowserTab) -> Text { tab.texts(css(".clue strong")).join("") }

test "with a doubled slash in the address, a friend's log can be left for good" {
  (way_out, level) = each(("Back to my logs", "Novice"), ("Open", "Open"))
  tab = open_tab("{two_slashes}#11e44a769ba")
  expect tab.address() == "//#11e44a769ba" and clue(tab) == "A friend has doctored this log."
  tab.click(way_out)
  for _ in ["before a reload", "after one"] {
    expect clue(tab) == "Log 1 has been doctored." and tab.count(role(:alert)) == 0
    expect tab.texts(css("[aria-selected=true]")) == [level]
    tab.reload()
  }
}

test "with a doubled slash in the address, lead can be poured after a bad link" {
  tab = open_tab("{two_slashes}#11e44a769b")
  expect tab.texts(role(:alert)) == ["That link isn't a log that can be played."]
  load(tab, [(5, 4)])
  expect twin(tab) == [(5, 4)] and tab.count(role(:alert)) == 0
}
