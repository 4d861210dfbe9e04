import test_tabs { BrowserTab, css, open_tab, role, wait }
import ../helpers {
  drill, load, one_plug_link, open_page, open_timed, stored_save, three_plug_link, two_plug_link,
}

with test_tabs

// Returns the link's address within the site.
fn send(tab: BrowserTab) -> Text {
  tab.click("Send to a friend")
  link = tab.value("Link")
  tab.click("Close")
  link.strip_prefix("https://page.test") else panic("{link} is on another site")
}

// friends_log.tests plays these links.
test "a twin is sent whatever the sender's clue is, and that changes nothing in their game" {
  sent: List<(Text, List<(Int, Int)>, Text, Text)> = [
    ("Champion", [(6, 9)], one_plug_link, "1 plug of lead, weighing from 1 to 9 lb"),
    ("Open", [(1, 4), (5, 8)], two_plug_link, "2 plugs of lead, weighing 12 lb in all"),
    ("Novice", [(1, 5), (2, 6), (6, 7)], three_plug_link, "3 plugs of lead, weighing 18 lb in all"),
  ]

  (level, plugs, address, clue) = each(sent)
  tab = open_tab("/?from=somewhere")
  tab.click(level)
  load(tab, plugs)
  (save, screen) = (stored_save(tab), tab.screen())
  expect send(tab) == address
  expect stored_save(tab) == save and tab.screen() == screen
  expect tab.is_visible("Worth 10 points")
  friend = open_tab(address, browser: "friend")
  expect friend.texts(css(".clue")) == ["A friend has doctored this log. It hides {clue}."]
}

test "a twin that can't be sent gets a reason, and no link" {
  needs = "A twin needs one to three plugs to be sent."
  remedy = "Move a plug or change its weight, and try again."
  refused: List<(List<(Int, Int)>, Text)> = [
    ([], needs),
    ([(1, 1), (2, 2), (3, 3), (4, 4)], needs),
    (
      [(1, 5), (5, 5), (6, 5)],
      "The pegs can't clearly tell it from a log with 2 lb in slot 1, 5 lb in slot 2, 8 lb in slot 6, so your friend would have to guess. {remedy}",
    ),
    (
      [(1, 2), (5, 2), (9, 8)],
      "A wrong answer would tumble within two feet of it, so the toss wouldn't show your friend that they'd lost. {remedy}",
    ),
  ]

  (plugs, reason) = each(refused)
  tab = open_tab("/")
  load(tab, plugs)
  tab.click("Send to a friend")
  expect tab.texts(css("dialog p")) == [reason] and tab.count(css("dialog input")) == 0
  tab.click("Close")
  tab.click("Plug slot 8")
  tab.click("Empty")
  load(tab, [(6, 9)])
  expect send(tab) == one_plug_link
}

test "a drilled plug is sent with the rest of the twin" {
  set_time_limit(120s)
  tab = open_timed("Amateur", ["A"])
  drill(tab, 6)
  load(tab, [(1, 2)])
  expect send(tab) == "/#{link.code_for([2, 0, 0, 0, 0, 5, 0, 0, 0])}"
}

test "a twin can be sent from a friend's log, and the link is the twin's and not that log's" {
  tab = open_tab(three_plug_link)
  load(tab, [(6, 9)])
  expect send(tab) == one_plug_link and tab.address() == three_plug_link
}

test "the link can be copied by keyboard alone" {
  tab = open_tab("/")
  load(tab, [(6, 9)])
  tab.press_in("Slot 9", "tab")
  tab.press("enter")
  expect tab.is_focused("Copy link") and tab.copied() is none
  tab.press("enter")
  expect tab.copied() == "https://page.test{one_plug_link}"
  expect tab.texts(css("dialog [role=status]")) == ["Copied."]
  tab.press("escape")
  expect tab.count(role(:dialog)) == 0 and tab.is_focused("Send to a friend")
}

test "the link can be copied on a small phone" {
  set_time_limit(120s)
  tab = open_page(window: (320, 568), has_touch: true)
  load(tab, [(6, 9)])
  tab.tap("Send to a friend")
  box = tab.bounding_box(css("dialog"))
  expect box.x >= 0.0
    and box.x + box.width <= 320.0
    and box.y >= 0.0
    and box.y + box.height <= 568.0
  wait(1s)  // The button comes up under the finger, and ignores the second half of a double tap.
  tab.tap("Copy link")
  expect tab.copied() == "https://page.test{one_plug_link}"
}
