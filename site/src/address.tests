import test_tabs { BrowserTab, css, open_tab, role, wait }
import ./helpers { cut_short_link, load, one_plug_link, three_plug_link, twin }

with test_tabs

// A link with another path. A test can't open "//", but the browser makes that of "/.//".
fn at_path(path: Str, link: Str) -> Text { "/.{path}{link[1..]}" }

fn whose_log(tab: BrowserTab) -> Text { tab.texts(css(".clue strong")).join("") }

test "with a doubled slash in the address, a friend's log can be left for good" {
  (way_out, level) = each(("Back to my logs", "Novice"), ("Open", "Open"))
  tab = open_tab(at_path("//", three_plug_link))
  expect tab.address() == "/{three_plug_link}"
    and whose_log(tab) == "A friend has doctored this log."
  tab.click(way_out)
  for _ in ["before a reload", "after one"] {
    expect whose_log(tab) == "Log 1 has been doctored." and tab.count(role(:alert)) == 0
    expect tab.texts(css("[aria-selected=true]")) == [level]
    tab.reload()
  }
}

test "with a doubled slash in the address, lead can be poured after a bad link" {
  tab = open_tab(at_path("//", cut_short_link))
  expect tab.texts(role(:alert)) == ["That link isn't a log that can be played."]
  load(tab, [(5, 4)])
  expect twin(tab) == [(5, 4)] and tab.count(role(:alert)) == 0
}

test "at any path, the page makes a link that opens, and can leave one and come back" {
  set_time_limit(120s)
  (path, plain) = each(
    ("/", "/"),
    ("//", "/"),
    ("////?from=//a-friend", "/"),
    ("/index.html", "/index.html"),
    ("//index.html", "/index.html"),
  )

  tab = open_tab(at_path(path, three_plug_link))
  load(tab, [(6, 9)])
  tab.click("Send to a friend")
  expect tab.value("Link") == "https://page.test{plain}{one_plug_link[1..]}"
  tab.press("escape")
  wait(1s)
  tab.click("Back to my logs")
  expect tab.address() == plain and whose_log(tab) == "Log 1 has been doctored."
  tab.back()
  expect whose_log(tab) == "A friend has doctored this log."
  tab.visit(at_path(path, cut_short_link))
  load(tab, [(5, 4)])
  expect tab.address() == plain and twin(tab) == [(5, 4)]
}
