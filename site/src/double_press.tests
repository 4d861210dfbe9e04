// A double click or a double tap on a button does just what a single one does.
import test_tabs { BrowserTab, css, wait }
import ./helpers {
  Place, findings, ingot, load, middle, one_plug_link, open_page, point_to, stored_save,
  three_plug_link, time_from, toss_on_a_guess, touch, twin,
}

with test_tabs

type Pointer = mouse | finger

fn press_with(tab: BrowserTab, pointer: Pointer, place: Place) {
  match pointer {
    :finger => touch(tab, place)
    :mouse => {
      point_to(tab, place)
      tab.pointer_down()
      tab.pointer_up()
    }
  }
}

// Scrolls just far enough to show a button, after a pause.
fn aim_at(tab: BrowserTab, button: Str) -> Place {
  wait(1s)
  tab.hover(button)
  middle(tab.bounding_box(button))
}

fn double_press(tab: BrowserTab, pointer: Pointer, button: Str) {
  place = aim_at(tab, button)
  press_with(tab, pointer, place)
  wait(150ms)
  press_with(tab, pointer, place)
}

test "a double click on the way back from a friend's toss leaves the player's own twin alone" {
  set_time_limit(120s)
  tab = open_page(window: (1024, 768))
  load(tab, [(5, 7)])
  tab.visit(three_plug_link)
  load(tab, [(1, 5), (2, 6), (6, 7)])
  toss_on_a_guess(tab)
  double_press(tab, each(Pointer.all), "Back to my logs")
  expect tab.has_text(css(".clue"), "Log 1 ") and twin(tab) == [(5, 7)]
  tab.reload()
  expect twin(tab) == [(5, 7)]
}

test "a double click that closes the send dialog leaves the twin alone" {
  set_time_limit(120s)
  pointer = each(Pointer.all)
  tab = open_page(window: (768, 1024), has_touch: pointer is :finger)
  load(tab, [(6, 9)])
  tab.click("Send to a friend")
  double_press(tab, pointer, "Close")
  expect tab.count(css("dialog")) == 0 and twin(tab) == [(6, 9)]
}

test "a double tap on either of the drill's answers leaves the twin alone, and a later tap pours" {
  set_time_limit(120s)
  tab = open_page(window: (390, 844), has_touch: true)
  tab.click("Champion")
  for letter in ["A", "C"] { time_from(tab, letter) }
  load(tab, [(1, 7), (5, 1), (9, 6)])
  cork = tab.bounding_box("Drill slot 3")
  tab.scroll_by(css("html"), 0.0, cork.y + cork.height - 844.0)
  tab.tap("Drill slot 3")
  double_press(tab, :finger, "Leave it")
  expect twin(tab) == [(1, 7), (5, 1), (9, 6)] and tab.is_visible("Worth 9 points")
  tab.tap("Drill slot 3")
  double_press(tab, :finger, "Drill it")
  expect findings(tab) == ["Slot 3: empty"] and tab.is_visible("Worth 7 points")
  expect twin(tab) == [(1, 7), (5, 1), (9, 6)]
  wait(1s)
  touch(tab, ingot(tab, 6, 2))
  expect twin(tab) == [(1, 7), (5, 1), (6, 2), (9, 6)]
}

test "a double tap can't drill, even where the question's button comes up under the finger" {
  set_time_limit(120s)
  tab = open_page(window: (390, 640), has_touch: true, reduced_motion: true, every_frame: true)
  for target in ["Hang from peg A", "Drill slot 8"] { tab.tap(target) }
  yes = tab.bounding_box("Drill it")
  tab.tap("Leave it")
  tab.scroll_by(css("html"), 0.0, tab.bounding_box("Drill slot 8").y - yes.y)
  expect tab.bounding_box("Drill slot 8").overlaps(yes)
  tab.point_at("Drill slot 8", 18.0, 18.0)
  for _ in 0..2 {
    tab.pointer_down()
    tab.pointer_up()
    wait(150ms)
  }

  expect findings(tab) == []
  wait(1s)
  tab.pointer_down()
  tab.pointer_up()
  expect findings(tab) == ["Slot 8: empty"]
}

// All that a press could change.
fn state(tab: BrowserTab) -> (Text, Text?, Bool) {
  (tab.screen(), stored_save(tab), tab.count(css(".slot :focus")) > 0)
}

fn expect_second_half_does_nothing(tab: BrowserTab, pointer: Pointer, place: Place) {
  before = state(tab)
  press_with(tab, pointer, place)
  after_one = state(tab)
  expect after_one != before
  wait(250ms)
  press_with(tab, pointer, Place { x: place.x + 3.0, y: place.y - 3.0 })
  expect state(tab) == after_one
}

test "on every button that opens or closes a dialog or changes the screen, a double press is one" {
  set_time_limit(300s)
  (width, height, pointer) = each(
    (390, 844, Pointer.finger),
    (768, 1024, Pointer.finger),
    (1024, 768, Pointer.mouse),
    (1366, 768, Pointer.mouse),
  )

  tab = open_page(window: (width, height), has_touch: pointer is :finger)
  load(tab, [(5, 7)])
  tab.visit(one_plug_link)
  load(tab, [(4, 9)])
  time_from(tab, "A")
  tab.click("Take down")
  buttons: List<Text> = [
    "How to play", "Got it", "Send to a friend", "Close",
    "Drill slot 3", "Leave it", "Drill slot 3", "Drill it",
    "Toss the caber", "Keep looking", "Toss the caber", "Toss anyway",
    "Skip to the result", "Watch again", "Back to my logs",
    "Toss the caber", "Toss anyway", "Skip to the result", "Move up to Amateur", "Novice",
  ]

  for button in buttons {
    expect_second_half_does_nothing(tab, pointer, aim_at(tab, button))
  }

  load(tab, [(1, 1)])
  for button in ["Toss the caber", "Toss anyway", "Skip to the result", "Next log"] {
    expect_second_half_does_nothing(tab, pointer, aim_at(tab, button))
  }

  // A press outside a dialog closes it too.
  press_with(tab, pointer, aim_at(tab, "Send to a friend"))
  wait(1s)
  expect_second_half_does_nothing(tab, pointer, ingot(tab, 9, 1))
}

test "a press counts once it's half a second later or 24 pixels away, and so does any key" {
  set_time_limit(120s)
  tab = open_page(window: (768, 1024))
  load(tab, [(6, 9)])
  tab.click("Send to a friend")
  tab.set_frame_rate(60)
  place = aim_at(tab, "Close")
  press_with(tab, :mouse, place)
  match each("later", "elsewhere", "key") {
    "later" => {
      wait(550ms)
      press_with(tab, :mouse, place)
    }
    "elsewhere" => press_with(tab, :mouse, Place { ..place, x: place.x + 25.0 })
    else => tab.press_in("Slot 1", "up")
  }

  expect twin(tab).size == 2
}

test "quick presses on the pegs and on the bench all count" {
  set_time_limit(120s)
  pointer = each(Pointer.all)
  tab = open_page(window: (390, 1400), has_touch: pointer is :finger)
  for peg in ["B", "C"] {
    press_with(tab, pointer, middle(tab.bounding_box("Hang from peg {peg}")))
  }

  expect tab.is_visible("Worth 9 points")
  hole = middle(tab.bounding_box("Plug slot 9"))
  for pounds in [1, 0, 1] {
    press_with(tab, pointer, hole)
    expect tab.value("Slot 9") == "{pounds}"
  }

  for pounds in [2, 3] {
    press_with(tab, pointer, ingot(tab, 9, pounds))
    expect twin(tab) == [(9, pounds)]
  }

  press_with(tab, pointer, middle(tab.bounding_box("Empty")))
  press_with(tab, pointer, ingot(tab, 9, 9))
  expect twin(tab) == [(9, 9)]
}
