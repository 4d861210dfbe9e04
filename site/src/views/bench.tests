// The tallies, and pouring lead. The slots keep their place, so that a press pours up to the ingot
// that it was aimed at.
import test_tabs { BoundingBox, BrowserTab, css, open_tab, role, wait }
import ../helpers {
  Place, apology, at_log, bad_link_message, cut_short_link, drill, ingot, load, open_page, point_to,
  save_text, three_plug_link, time_from, toss_on_a_guess, touch, twin,
}

with test_tabs

test "the bench shows the lead that's poured, and counts it against the clue" {
  tab = open_tab("/")
  expect tab.texts(css(".tally")) == ["0 of 1 plug"]
  load(tab, [(3, 6)])
  expect tab.texts(css(".tally.success")) == ["1 of 1 plug"]
  tab.click("Plug slot 9")
  expect tab.texts(css(".tally.danger")) == ["2 plugs, needs 1"]
  expect tab.texts(css(".hole")) == ["+", "+", "6 lb", "+", "+", "+", "+", "+", "1 lb"]
  expect tab.count(css(".poured")) == 7
  tab.click("Unplug slot 3")
  expect tab.value("Slot 3") == "0" and tab.value("Slot 9") == "1"
  tab.click("Empty")
  expect tab.count(css(".poured")) == 0 and tab.is_disabled("Empty")
}

test "with too much lead, the tally says how much is needed" {
  tab = open_tab("/")
  tab.click("Amateur")
  load(tab, [(2, 8)])
  expect tab.texts(css(".tally")) == ["1 of 2 plugs", "8 of 9 lb"]
  load(tab, [(6, 4)])
  expect tab.texts(css(".tally")) == ["2 of 2 plugs", "12 lb, needs 9"]
  load(tab, [(6, 1)])
  expect tab.texts(css(".tally")) == ["2 of 2 plugs", "9 of 9 lb"]
}

test "pressing an ingot, or dragging to one, pours up to that ingot" {
  set_time_limit(120s)
  tab = open_page(window: (1360, 800))
  slider = tab.bounding_box("Slot 3")
  for pounds in [4, 9, 1] {
    ingot = tab.bounding_box(css(".slot:nth-of-type(3) i:nth-child({10 - pounds})"))
    tab.point_at("Slot 3", slider.width / 2.0, ingot.y + ingot.height / 2.0 - slider.y)
    if pounds == 4 { tab.pointer_down() }
    expect tab.value("Slot 3") == "{pounds}" and tab.count(css(".poured")) == pounds
  }

  tab.pointer_up()
  tab.press("up")
  expect tab.count(css(".poured")) == 2
}

// Holds the mouse's button down for a while, slips one pixel sideways, and lets go.
fn press_and_slip(tab: BrowserTab, place: Place, held_for: Duration = 0s) {
  point_to(tab, place)
  tab.pointer_down()
  wait(held_for)
  point_to(tab, Place { ..place, x: place.x + 1.0 })
  tab.pointer_up()
}

test "an ingot that's held while the stopwatch stops pours its own weight" {
  set_time_limit(120s)
  (width, height, level, timed, peg, pounds) = each(
    (1366, 768, "Novice", "", "A", 7),
    (1280, 720, "Novice", "", "A", 7),
    (1366, 768, "Champion", "A B C D", "E", 4),
  )

  tab = open_page(window: (width, height))
  tab.click(level)
  for letter in timed.words() { time_from(tab, letter) }
  tab.click("Hang from peg {peg}")
  wait(4s)
  expect not tab.texts(css(".peg-chip")).has(peg)
  slots = tab.bounding_box(css(".slots"))
  press_and_slip(tab, ingot(tab, 5, pounds), held_for: 6s)
  expect tab.texts(css(".peg-chip")).has(peg)
  expect twin(tab) == [(5, pounds)] and tab.bounding_box(css(".slots")) == slots
}

test "the press that clears a message pours its own weight" {
  set_time_limit(120s)
  cases: List<(Int, Int, Text, Text?, Int, Int)> = [
    (1366, 768, cut_short_link, none, 5, 4),
    (1360, 850, cut_short_link, none, 3, 7),
    (1024, 768, "/", "oops", 5, 4),
  ]

  (width, height, address, save, slot_number, pounds) = each(cases)
  tab = open_page(address, save: save, window: (width, height))
  expect tab.texts(css(".alert")).size == 1
  press_and_slip(tab, ingot(tab, slot_number, pounds))
  expect twin(tab) == [(slot_number, pounds)] and tab.texts(css(".alert")) == []
}

test "two messages leave their room when they go, and the next toss takes it back" {
  set_time_limit(120s)
  first_visit = open_page(window: (1366, 768), browser: "newcomer")
  first_visit.click("Open")
  tab = open_page(cut_short_link, save: "oops", window: (1366, 768))
  expect tab.texts(role(:alert)) == [bad_link_message, apology]
  [upper, lower] = tab.bounding_boxes(role(:alert)) else panic("there are two messages")
  expect upper.y + upper.height <= lower.y
  depth = depth_of_slots(tab)
  load(tab, [(5, 7)])
  expect tab.count(role(:alert)) == 0 and depth_of_slots(tab) == depth
  toss_on_a_guess(tab)
  for button in ["Skip to the result", "Next log", "Open"] { tab.click(button) }
  expect depth_of_slots(tab) == depth_of_slots(first_visit) and depth_of_slots(tab) < depth
}

// How far down the page the slots are, however it's scrolled.
fn depth_of_slots(tab: BrowserTab) -> F64 {
  tab.bounding_box(css(".slots")).y - tab.bounding_box(css("html")).y
}

test "a press that adds one plug too many pours its own weight" {
  set_time_limit(120s)
  tab = open_page(window: (1200, 800))
  tab.click("Amateur")
  load(tab, [(1, 1), (2, 1)])
  press_and_slip(tab, ingot(tab, 5, 4))
  expect twin(tab) == [(1, 1), (2, 1), (5, 4)]
  expect tab.texts(css(".tally")) == ["3 plugs, needs 2", "6 of 9 lb"]
}

test "a finger that drags in one plug too many pours up to the ingot that it stops on" {
  set_time_limit(120s)
  tab = open_page(window: (375, 667), has_touch: true)
  load(tab, [(1, 1)])
  (first, fourth) = (ingot(tab, 5, 1), ingot(tab, 5, 4))
  touch(tab, first, slide_to: fourth)
  expect twin(tab) == [(1, 1), (5, 4)]
}

test "the slots stay where they are when the tally of weight goes over" {
  set_time_limit(120s)
  tab = open_tab("/")
  tab.click("Champion")
  load(tab, [(1, 5), (2, 6)])
  for width in [320, 430, 450, 480, 800, 1150, 1200] {
    tab.resize(width, 800)
    tops = [3, 4].map(pounds => {
      load(tab, [(6, pounds)])
      tab.bounding_box(css(".slots")).y - tab.bounding_box(css(".bench")).y
    })

    expect tops[0] == tops[1] and not tab.overflows_horizontally(css(".bench"))
  }
}

// These take in each layout, and are closer together where words wrap.
fn windows() -> List<(Int, Int)> {
  [320, 333, 360, 375, 390, 412, 480, 736].map(width => (width, 667))
    + [(768, 1024), (890, 390), (1088, 1400), (1089, 600), (1200, 800), (1366, 768), (1920, 950)]
}

// Where the slots are on the page, and how far the page can be scrolled.
data Layout { window: (Int, Int), slots: BoundingBox, page_height: F64 }

fn layouts(tab: BrowserTab) -> List<Layout> {
  windows().map(window => {
    tab.resize(window.0, window.1)
    [page, slots] = tab.bounding_boxes(css("html, .slots")) else panic("the bench is showing")
    Layout { window, slots: BoundingBox { ..slots, y: slots.y - page.y }, page_height: page.height }
  })
}

type Step = hang(pegs: Text) | let_it_stop | pour(List<(Int, Int)>) | drill_slot(Int) | take_hint

// On Champion log 1, these bring the shortest and the longest of the words that change.
const steps: List<Step> = [
  :hang("A"),
  :let_it_stop,
  :pour([(1, 7), (5, 1), (9, 6)]),
  :hang("C"),
  :let_it_stop,
  :pour([(1, 9), (2, 9), (3, 9), (4, 9), (5, 9), (6, 9), (7, 9), (8, 9), (9, 9)]),
  :drill_slot(2),
  :take_hint,
  :pour([(1, 7), (3, 0), (4, 0), (5, 1), (6, 0), (7, 0), (8, 0), (9, 6)]),
  :hang("B D E F"),
  :let_it_stop,
  :pour([(9, 1)]),
]

test "in any window, nothing that's done on a log moves its slots or shortens the page" {
  set_time_limit(300s)
  starts: List<(Text, Text?, Size)> = [
    ("/", save_text(:champion, at_log(1, :new_order)), steps.size),
    (cut_short_link, "oops", 3),
    (three_plug_link, none, 5),
  ]

  (address, save, step_count) = each(starts)
  tab = open_page(address, save: save, window: (1280, 800))
  var before = layouts(tab)
  for step in steps[..step_count] {
    match step {
      :hang(pegs) => for peg in pegs.words() { tab.click("Hang from peg {peg}") }
      :let_it_stop => wait(6s)
      :pour(plugs) => load(tab, plugs)
      :drill_slot(number) => drill(tab, number)
      :take_hint => tab.click("Hint")
    }

    after = layouts(tab)
    expect after.map(it => (it.window, it.slots)) == before.map(it => (it.window, it.slots))

    // A page that shrinks pulls the slots down a window that's scrolled to its foot. The hint may
    // do that, since its badge is lower than its button, and nobody is pouring just then.
    if step is not :take_hint {
      for i, now in after { expect now.page_height >= before[i].page_height }
    }

    before = after
  }
}

test "the slots keep their place in a window that's scrolled to the foot of the page" {
  set_time_limit(120s)
  (width, height) = each((320, 800), (390, 844), (1024, 768), (1100, 600), (1366, 768))
  tab = open_page(cut_short_link, window: (width, height))
  for peg in ["A", "C"] {
    tab.click("Hang from peg {peg}")
    tab.scroll_by(css("html"), 0.0, 3000.0)
    slots = tab.bounding_box(css(".slots"))
    always(
      () => tab.bounding_box(css(".slots")) == slots,
      () => {
        wait(6s)
        for pounds in [7, 3] { press_and_slip(tab, ingot(tab, 5, pounds)) }
      },
    )

    expect twin(tab) == [(5, 3)]
  }
}

test "the slots keep their place in a short, scrolled window as the notebook outgrows the chart" {
  set_time_limit(120s)
  tab = open_page(window: (1366, 500))
  for peg in ["A", "B", "C", "D", "E", "F"] { tab.click("Hang from peg {peg}") }
  tab.scroll_by(css("html"), 0.0, tab.bounding_box(css(".slots")).y - 150.0)
  slots = tab.bounding_box(css(".slots"))
  wait(6s)
  expect tab.count(css(".peg-chip")) == 6 and tab.bounding_box(css(".slots")) == slots
}
