// Steps and readings that the tests share.
//
// The times that the page tests expect were worked out separately, from the pendulum formula. The
// first Novice log has 7 lb in slot 5, and the first Amateur log has 5 lb in slot 6 and 4 lb in
// slot 7. The first Champion log has 7, 1 and 6 lb in slots 1, 5 and 9.
import json
import test_tabs { BoundingBox, BrowserTab, css, open_blank_tab, wait }
import ./caber
import ./clue { Clue }
import ./dealer { Order }
import ./level { Level }
import ./loading { Loading }
import ./season { Progress }
import ./toss

pub const one_plug_link = "/#7051ea41056"    // This hides 9 lb in slot 6.
pub const two_plug_link = "/#082e0795fd5"    // This hides 4 lb in slot 1 and 8 lb in slot 5.
pub const three_plug_link = "/#11e44a769ba"  // This hides 5, 6 and 7 lb in slots 1, 2 and 6.
pub const cut_short_link = "/#11e44a769b"

pub const bad_link_message = "That link isn't a log that can be played."
pub const apology = "Your saved game couldn't be read, so this is a new one."

// This isn't taken from the page's code, since a change to it there would lose everyone's save.
const save_key = "loaded-caber"

pub fn stored_save(tab: BrowserTab) -> Text? { tab.stored(:local, save_key) }

// Where the page keeps the text of a save that it couldn't read.
pub fn unread_text(tab: BrowserTab) -> Text? { tab.stored(:local, "{save_key}.unread") }

// Writes the save as another tab would. A tab that's frozen or in the back/forward cache doesn't
// hear of that.
pub fn write_save(tab: BrowserTab, text: Str?, is_heard: Bool = true) {
  tab.store(:local, save_key, text, is_heard: is_heard)
}

// A level's log of some number, untouched, after all the earlier ones were lost. Tests start from
// this, since a bare `Progress` is in the old order without saying so.
pub fn at_log(number: Int, order: Order) -> Progress {
  Progress { results: List.filled(number - 1, false), order }
}

// What the page saves when one level has been played, and is showing.
pub fn save_text(level: Level, progress: Progress) -> Text {
  `{"level":"LEVEL","levels":[["LEVEL",PROGRESS]]}`
    .replace("LEVEL", level.name)
    .replace("PROGRESS", json.encode(progress))
}

// A save of the second Novice log, in the shape that the page writes.
pub fn save_with_twin(slots: Str) -> Text {
  `{"level":"novice","levels":[["novice",{"results":[true],"twin":[SLOTS],"timed":[],"is_hinted":false,"is_tossed":false,"order":"new_order","drilled":[],"earned":[]}]]}`.replace(
    "SLOTS",
    slots,
  )
}

// Opens a tab that's set up before the page loads. `test_tabs.open_tab` does for one that needs
// nothing. Waits are quicker at four frames a second, so a test that watches motion has to ask for
// `every_frame`. With no `save`, the tab finds whatever its browser has.
pub fn open_page(
  address: Str = "/",
  save: Str? = none,
  window: (Int, Int)? = none,
  has_touch: Bool = false,
  reduced_motion: Bool = false,
  every_frame: Bool = false,
  browser: Str = "tab",
) -> BrowserTab {
  tab = open_blank_tab(browser: browser)
  if save is not none { write_save(tab, save) }
  if has_touch { tab.add_touch_screen() }
  if window is some((width, height)) { tab.resize(width, height) }
  if reduced_motion { tab.set_reduced_motion(true) }
  if not every_frame { tab.set_frame_rate(4) }
  tab.visit(address)
  tab
}

// Opens a level's first log, and times it from some pegs.
pub fn open_timed(level: Str, letters: [Str]) -> BrowserTab {
  tab = open_page()
  tab.click(level)
  for letter in letters { time_from(tab, letter) }
  tab
}

// Opens a log that has just been tossed.
pub fn watch_toss(level: Level, log_number: Int, order: Order, twin: Loading) -> BrowserTab {
  progress = Progress { ..at_log(log_number, order), twin, is_tossed: true }
  open_page(save: save_text(level, progress), every_frame: true)
}

pub fn time_from(tab: BrowserTab, letter: Str) {
  tab.click("Hang from peg {letter}")
  wait(6s)
}

pub fn drill(tab: BrowserTab, slot_number: Int) {
  tab.click("Drill slot {slot_number}")
  tab.click("Drill it")
}

pub fn findings(tab: BrowserTab) -> List<Text> { tab.texts(css(".findings li")) }

// Pours each (slot number, pounds) into the twin.
pub fn load(tab: BrowserTab, plugs: [(Int, Int)]) {
  for (number, pounds) in plugs { tab.type("Slot {number}", "{pounds}") }
}

// These give plugs in the form that `load` takes.
pub fn plugs_in(slots: [Int]) -> List<(Int, Int)> {
  List.filled_by(9, slot => (slot + 1, slots[slot])).filter(((_, pounds)) => pounds > 0)
}

pub fn twin(tab: BrowserTab) -> List<(Int, Int)> {
  plugs_in(List.filled_by(9, slot => tab.count(css(".slot:nth-of-type({slot + 1}) .poured"))))
}

// The line above the workshop, which says whose log it is and what it hides.
pub fn clue(tab: BrowserTab) -> Text { tab.texts(css(".clue")).join("") }

// Each peg in the notebook, followed by the log's time from it.
pub fn log_times(tab: BrowserTab) -> List<Text> { tab.texts(css(".notebook td:nth-child(-n + 2)")) }

pub fn attribute(tab: BrowserTab, selector: Str, name: Str) -> Text {
  tab.attribute(css(selector), name) else panic("{selector} has no {name}")
}

// Reads a number, which may be a percentage.
pub fn number(text: Str) -> F64 {
  text.replace("%", "").to_float() else panic("{text} isn't a number")
}

// The numbers in a viewBox, or in a transform's "translate(X Y)".
pub fn numbers(tab: BrowserTab, selector: Str, name: Str) -> List<F64> {
  attribute(tab, selector, name).replace("translate(", "").cut(')').0.words().list().map(number)
}

// How far the "original" or the "twin" is turned on the rig.
pub fn angle(tab: BrowserTab, side: Str) -> Text {
  transform =
    tab.attribute(css(".scene > .{side}"), "transform") else panic("the log has no transform")
  transform.cut_text("rotate").1 else panic("the log isn't rotated")
}

pub fn toss_on_a_guess(tab: BrowserTab) {
  tab.click("Toss the caber")
  tab.click("Toss anyway")
}

// The least that a wrong answer parts from a log by, in inches.
// This follows every rival through every frame, as the page would draw it.
pub fn narrowest_parting(clue: Clue, hidden: Loading) -> F64 {
  heave = toss.perfect_heave(caber.body_of(hidden))
  own = toss.flight(caber.body_of(hidden), heave)
  rivals = clue.loadings().filter(other => other != hidden)
  gaps = rivals.map(rival => toss.widest_gap(own, toss.flight(caber.body_of(rival), heave)))
  gaps.min() else panic("a clue allows more than one loading")
}

// The clue with the most lead in each level, and the two with the most that a friend can send.
pub fn heaviest_clues() -> List<Clue> {
  Level.all.map(level => Clue { plugs: level.plugs, lead: level.totals.max() })
    + [Clue { plugs: 2, lead: 18 }, Clue { plugs: 3, lead: 27 }]
}

// A place in the window. A person's hand stays there when the page moves under it.
pub data Place { x: F64, y: F64 }

pub fn middle(box: BoundingBox) -> Place {
  Place { x: box.x + box.width / 2.0, y: box.y + box.height / 2.0 }
}

pub fn ingot(tab: BrowserTab, slot_number: Int, pounds: Int) -> Place {
  middle(tab.bounding_box(css(".slot:nth-of-type({slot_number}) i:nth-child({10 - pounds})")))
}

// A step needs an element to aim at, and a point that's measured from its corner.
fn target_at(tab: BrowserTab, place: Place) -> (Text, F64, F64) {
  target = css(if tab.count(css("dialog")) > 0 { "dialog" } else { "html" })
  box = tab.bounding_box(target)
  (target, place.x - box.x, place.y - box.y)
}

pub fn point_to(tab: BrowserTab, place: Place) {
  (target, x, y) = target_at(tab, place)
  tab.point_at(target, x, y)
}

pub fn touch(tab: BrowserTab, place: Place, slide_to: Place? = none) {
  (target, x, y) = target_at(tab, place)
  tab.finger_down(target, x, y)
  if slide_to is some(end) {
    (end_target, end_x, end_y) = target_at(tab, end)
    tab.finger_move(end_target, end_x, end_y)
  }

  tab.finger_up()
}
