// However the player comes and goes, an unreadable save isn't replaced without their being told.
import test_tabs { BrowserTab, css, open_tab, role, wait }
import ./helpers {
  apology, at_log, clue, cut_short_link, load, one_plug_link, open_page, save_text, save_with_twin,
  stored_save, three_plug_link, unread_text, write_save,
}
import ./level { Level }

with test_tabs

test "a save that can't be read gives a new game" {
  text = each(
    save_with_twin("10,0,0,0,0,0,0,0,0"),
    save_with_twin("9,-1,0,0,0,0,0,0,0"),
    save_with_twin("9,0.5,0,0,0,0,0,0,0"),
    save_with_twin("[4,5],0,0,0,0,0,0,0,0"),
    save_with_twin("9,0,0,0,0,0,0,0"),
    save_with_twin("9,0,0,0,0,0,0,0,0,0"),
    `{"level": "novice", "levels": {"novice": {"twin": [99]}}}`,
  )

  tab = open_page(save: text)
  expect tab.has_text(css(".clue"), "Log 1 ") and tab.count(css(".poured")) == 0
  expect tab.texts(role(:alert)) == [apology]
}

test "a first visit and a readable save get no such message" {
  tab = open_tab("/")
  expect not tab.is_visible(apology)
  load(tab, [(1, 1)])
  tab.reload()
  expect not tab.is_visible(apology)
}

test "the page says that a save can't be read until the next move, and keeps its text" {
  tab = open_page(save: "oops")
  expect tab.texts(role(:alert)) == [apology] and tab.has_text(css(".clue"), "Log 1 ")
  tab.click("How to play")
  tab.click("Got it")
  wait(60s)
  tab.reload()
  expect tab.is_visible(apology)
  tab.click(each("Plug slot 1", "Hang from peg A", "Open"))
  expect not tab.is_visible(apology)
  tab.reload()
  expect not tab.is_visible(apology) and unread_text(tab) == "oops"
}

test "a save that still owes the message shows it until a move, and then drops it" {
  tab = open_page(save: `{"level":"open","levels":[],"untold":"new_game"}`)
  for _ in ["before a reload", "after one"] {
    expect tab.texts(css("[aria-selected=true]")) == ["Open"]
    expect tab.texts(role(:alert)) == [apology]
    tab.reload()
  }

  load(tab, [(1, 1)])
  expect tab.count(role(:alert)) == 0
  expect stored_save(tab) is some(text) and not text.contains("untold")
}

test "a move ends the message even if it can't be saved" {
  tab = open_page(save: "oops")
  tab.set_storage_full(true)
  for number in [1, 2] {
    load(tab, [(number, 1)])
    expect tab.texts(css(".page > .alert")) == [] and tab.count(css(".poured")) == number
  }

  expect stored_save(tab) == "oops"
}

test "if the save is spoiled while the page is open, the game goes on and isn't called new" {
  tab = open_tab("/")
  load(tab, [(1, 1)])
  write_save(tab, "oops")
  expect tab.texts(role(:alert))
    == ["Your save has become unreadable, so the game that was open takes its place."]
  load(tab, [(2, 2)])
  expect tab.count(role(:alert)) == 0
  tab.reload()
  expect tab.count(css(".poured")) == 3 and unread_text(tab) == "oops"
}

test "a save that can't be read is left alone by a friend's log, and mentioned on going back" {
  tab = open_page(one_plug_link, save: "oops")
  expect tab.count(role(:alert)) == 0
  load(tab, [(4, 9)])
  tab.click("Back to my logs")
  expect tab.texts(role(:alert)) == [apology]
  expect stored_save(tab) == "oops"
}

test "choosing a level from a friend's log says that the save couldn't be read, until the next move" {
  set_time_limit(120s)
  level = each("Amateur", "Novice")
  tab = open_page(three_plug_link, save: "oops", window: (1280, 800))
  tab.click(level)
  expect tab.texts(css("[aria-selected=true]")) == [level] and clue(tab).starts_with("Log 1 ")
  expect tab.texts(role(:alert)) == [apology]
  expect unread_text(tab) == "oops"
  tab.click("Hang from peg A")
  expect tab.count(role(:alert)) == 0
}

test "choosing a level from a friend's log brings no message with no save, or a readable one" {
  tab = open_page(
    three_plug_link,
    save: each(none, save_text(:open, at_log(1, :old_order))),
    window: (1280, 800),
  )
  tab.click(each("Amateur", "Novice"))
  expect clue(tab).starts_with("Log 1 ") and tab.count(role(:alert)) == 0
}

test "the message is in the window after going back from a friend's log that was scrolled" {
  set_time_limit(120s)
  tab = open_page(one_plug_link, save: "oops", window: (390, 844))
  tab.scroll_by(css("html"), 0.0, tab.bounding_box(css(".clue")).y)
  tab.click("Back to my logs")
  expect tab.bounding_box(role(:alert)).y >= 0.0 and tab.is_focused(css(".clue"))
}

type Step =
  | open_own_game
  | open_link
  | open_bad_link
  | leave_link
  | reload
  | choose(Level)
  | pour
  | spoil
  | pour_on_a_save_spoiled_unheard

fn is_telling(tab: BrowserTab) -> Bool {
  tab.texts(role(:alert)).any(text => text.starts_with("Your save"))
}

// The player is owed a message from when the save is spoiled until they make a move in their own
// game while it's showing. It shows whenever it's owed there, and at no other time.
fn expect_to_be_told(steps: [Step]) {
  tab = open_page(one_plug_link, save: "oops")
  var is_owed = true
  for step in steps {
    was_telling = is_telling(tab)
    match step {
      :open_own_game => tab.visit("/")
      :open_link => tab.visit(one_plug_link)
      :open_bad_link => tab.visit(cut_short_link)
      :leave_link => if tab.is_visible("Back to my logs") { tab.click("Back to my logs") }
      :reload => tab.reload()
      :choose(level) => {
        if tab.texts(css("[aria-selected=true]")) == [level.title] { continue }
        tab.click(level.title)
      }
      :pour => tab.click(css(".slot:nth-of-type(1) .hole"))
      :spoil => write_save(tab, "oops")
      :pour_on_a_save_spoiled_unheard => {
        if was_telling { continue }
        write_save(tab, "oops", is_heard: false)
        tab.click(css(".slot:nth-of-type(1) .hole"))
      }
    }

    wait(1s)
    if step is :spoil | :pour_on_a_save_spoiled_unheard { is_owed = true }
    if step is :choose(_) | :pour and was_telling { is_owed = false }
    expect is_telling(tab) == (is_owed and not tab.is_visible("Back to my logs"))
    expect stored_save(tab) == "oops" or unread_text(tab) == "oops"
  }
}

type Steps = List<Step> where it.size <= 10

test "an unreadable save is told of until the next move in the player's own game" (steps: Steps) {
  set_time_limit(120s)
  expect_to_be_told(steps)
}

test "the message outlasts a reload and a friend's log, and comes for a save that's spoiled later" {
  set_time_limit(120s)
  routes: List<List<Step>> = [
    [:choose(:amateur), :reload, :open_link, :choose(:open), :open_bad_link, :pour, :reload],
    [:leave_link, :pour, :spoil, :pour, :reload],
    [:leave_link, :pour, :open_link, :spoil, :choose(:open), :reload, :choose(:novice)],
    [:leave_link, :pour, :pour_on_a_save_spoiled_unheard, :reload, :pour],
  ]

  expect_to_be_told(each(routes))
}
