// However the player comes and goes, an unreadable save isn't replaced without their being told.
import test_tabs { BrowserTab, css, role, wait }
import ./helpers { cut_short_link, one_plug_link, open_page, stored_save, unread_text, write_save }
import ./puzzle { Level }

with test_tabs

type Step =
  | open_own_game
  | open_link
  | open_bad_link
  | leave_link
  | reload
  | choose(Level)
  | pour
  | spoil
  | pour_on_a_save_spoiled_unheard

fn is_telling(tab: BrowserTab) -> Bool {
  tab.texts(role(:alert)).any(text => text.starts_with("Your save"))
}

// The player is owed a message from when the save is spoiled until they make a move in their own
// game while it's showing. It shows whenever it's owed there, and at no other time.
fn expect_to_be_told(steps: [Step]) {
  tab = open_page(one_plug_link, save: "oops")
  var is_owed = true
  for step in steps {
    was_telling = is_telling(tab)
    match step {
      :open_own_game => tab.visit("/")
      :open_link => tab.visit(one_plug_link)
      :open_bad_link => tab.visit(cut_short_link)
      :leave_link => if tab.is_visible("Back to my logs") { tab.click("Back to my logs") }
      :reload => tab.reload()
      :choose(level) => {
        if tab.texts(css("[aria-selected=true]")) == [level.title] { continue }
        tab.click(level.title)
      }
      :pour => tab.click(css(".slot:nth-of-type(1) .hole"))
      :spoil => write_save(tab, "oops")
      :pour_on_a_save_spoiled_unheard => {
        if was_telling { continue }
        write_save(tab, "oops", is_heard: false)
        tab.click(css(".slot:nth-of-type(1) .hole"))
      }
    }

    wait(1s)
    if step is :spoil | :pour_on_a_save_spoiled_unheard { is_owed = true }
    if step is :choose(_) | :pour and was_telling { is_owed = false }
    expect is_telling(tab) == (is_owed and not tab.is_visible("Back to my logs"))
    expect stored_save(tab) == "oops" or unread_text(tab) == "oops"
  }
}

type Steps = List<Step> where it.size <= 10

test "an unreadable save is told of until the next move in the player's own game" (steps: Steps) {
  set_time_limit(120s)
  expect_to_be_told(steps)
}

test "the message outlasts a reload and a friend's log, and comes for a save that's spoiled later" {
  set_time_limit(120s)
  routes: List<List<Step>> = [
    [:choose(:amateur), :reload, :open_link, :choose(:open), :open_bad_link, :pour, :reload],
    [:leave_link, :pour, :spoil, :pour, :reload],
    [:leave_link, :pour, :open_link, :spoil, :choose(:open), :reload, :choose(:novice)],
    [:leave_link, :pour, :pour_on_a_save_spoiled_unheard, :reload, :pour],
  ]

  expect_to_be_told(each(routes))
}

test "the message is in the window after going back from a friend's log that was scrolled" {
  set_time_limit(120s)
  tab = open_page(one_plug_link, save: "oops", window: (390, 844))
  tab.scroll_by(css("html"), 0.0, tab.bounding_box(css(".clue")).y)
  tab.click("Back to my logs")
  expect tab.bounding_box(role(:alert)).y >= 0.0 and tab.is_focused(css(".clue"))
}
