import test_tabs { BrowserTab, css, open_tab }
import ../helpers { attribute, load, number, open_page, open_timed, three_plug_link, time_from }
import ../labels { name_half_height }

with test_tabs

// Where a marker is on the chart, as percentages from the left and the top.
fn place_of(tab: BrowserTab, marker: Str) -> (F64, F64) {
  (number(attribute(tab, marker, "x")), number(attribute(tab, marker, "y")))
}

// Reads a place off one of the chart's axes, by two of its marks, as a person would.
fn read_axis(tab: BrowserTab, side: Str, marks: (Int, Int), percent: F64) -> F64 {
  name = if side == "left" { "y" } else { "x" }
  [low, high] = [marks.0, marks.1].map(mark => {
    number(tab.attribute(css(".tick.{side}", text: "{mark}"), name) else "missing")
  }) else panic("there are two marks")

  F64(marks.0) + F64(marks.1 - marks.0) * (percent - low) / (high - low)
}

fn is_at(tab: BrowserTab, place: (F64, F64), balance: F64, spread: F64) -> Bool {
  read_axis(tab, "bottom", (100, 105), place.0).is_near(balance, 0.02)
    and read_axis(tab, "left", (52, 54), place.1).is_near(spread, 0.02)
}

// How high a peg's curve is drawn at a place across the chart.
fn curve_height(tab: BrowserTab, peg: Str, x: F64) -> F64 {
  corners = attribute(tab, ".curve.peg-{peg} polyline", "points").split(' ').list().map(corner => {
    (across, down) = corner.cut(',')
    (number(across), number(down else ""))
  })

  i = corners.partition_point(corner => corner.0 < x)
  (left, right) = (corners[i - 1], corners[i])
  left.1 + (right.1 - left.1) * (x - left.0) / (right.0 - left.0)
}

const twin_dot = ".twin-dot .marker"
const log_ring = ".marker:has(.crossing)"

test "the twin's dot is at its balance and spread, and moves to the end of a slot's trail" {
  tab = open_tab("/")
  expect is_at(tab, place_of(tab, twin_dot), 104.0, 55.0)
  trail_end = place_of(tab, ".trails > :nth-child(2) .marker:has(.tag)")
  load(tab, [(2, 9)])
  expect place_of(tab, twin_dot) == trail_end
  expect is_at(tab, trail_end, 95.91, 55.38)
  tab.hover("Slot 7")
  expect tab.texts(css(".trail.pointed")) == ["7"]
}

test "the curves cross at the log's balance and spread, which is marked once there are two" {
  tab = open_tab("/")
  expect tab.count(css(".curve")) == 0
  time_from(tab, "C")
  expect tab.count(css(log_ring)) == 0 and tab.is_disabled("Close up")
  time_from(tab, "D")
  (x, y) = place_of(tab, log_ring)
  expect is_at(tab, (x, y), 103.16, 52.11)
  expect tab.texts(css(".curve")) == ["C", "D"]
  expect curve_height(tab, "c", x).is_near(y, 0.2) and curve_height(tab, "d", x).is_near(y, 0.2)
}

test "the close-up centers on the log, and keeps a distant twin at its edge" {
  tab = open_tab("/")
  for letter in ["A", "C"] { time_from(tab, letter) }
  tab.click("Close up")
  expect place_of(tab, log_ring) == (50.0, 50.0)
  expect tab.texts(css(".twin-dot")) == ["twin, further off"] and place_of(tab, twin_dot).1 == 0.0
  load(tab, [(5, 7)])
  expect tab.texts(css(".twin-dot")) == ["twin"] and place_of(tab, twin_dot) == (50.0, 50.0)
}

test "the labels keep off the ring and off each other, on a laptop and on a phone" {
  set_time_limit(240s)
  tab = open_page(window: (each(1360, 390, 320), 800), reduced_motion: true)
  tab.click("Champion")
  for letter in ["A", "D"] { tab.click("Hang from peg {letter}") }
  load(tab, [(1, 7), (5, 2), (9, 5)])
  expect_apart(tab, 5)
  load(tab, [(2, 1)])
  expect tab.texts(css(".tally"))[0] == "4 plugs, needs 3"

  // The twin ends up in the ring, with every curve drawn.
  for letter in ["B", "C", "E", "F"] { tab.click("Hang from peg {letter}") }
  for plug in [(2, 0), (5, 1), (9, 6)] {
    load(tab, [plug])
    expect_apart(tab, 9)
  }

  tab.click("Close up")
  expect_apart(tab, 9)

  // The layout counts on the plot being at least this large.
  paper = tab.bounding_box(css(".paper"))
  expect paper.width >= 200.0 and paper.height >= 176.0
}

fn expect_apart(tab: BrowserTab, count: Int) {
  boxes = tab.bounding_boxes(css(".crossing, .crossing-name, .twin-dot text, .curve circle"))
  expect boxes.size == count
  for i, box in boxes { expect not boxes[..i].any(other => box.overlaps(other)) }
}

test "each mark and name is drawn within the room that the layout keeps for it" {
  set_time_limit(120s)
  tab = open_timed("Novice", ["A", "C"])
  marks = [(".twin-dot circle", Mark.dot), (".crossing", Mark.ring), (".curve circle", Mark.letter)]
  for (selector, mark) in marks { expect_within(tab, selector, mark.room, mark.room) }
  expect_within(tab, ".crossing-name", Name.log.half_width, name_half_height)
  expect_within(tab, ".twin-dot text", Name.twin.half_width, name_half_height)
  tab.click("Close up")
  expect tab.texts(css(".twin-dot")) == ["twin, further off"]
  expect_within(tab, ".twin-dot text", Name.distant_twin.half_width, name_half_height)
}

fn expect_within(tab: BrowserTab, selector: Str, half_width: F64, half_height: F64) {
  boxes = tab.bounding_boxes(css(selector))
  expect not boxes.is_empty()
  for box in boxes {
    expect box.width <= 2.0 * half_width and box.height <= 2.0 * half_height
  }
}

// The plot is inside the chart's panel, and the words and the axes' numbers are all outside it.
fn expect_names_on_the_plot(tab: BrowserTab) {
  paper = tab.bounding_box(css(".paper"))
  for name in tab.bounding_boxes(css(".twin-dot text, .crossing-name")) {
    expect paper.x <= name.x and name.x + name.width <= paper.x + paper.width
    expect paper.y <= name.y and name.y + name.height <= paper.y + paper.height
  }
}

test "on a phone, the close-up shows all of a distant twin's label" {
  set_time_limit(120s)
  address = each("/", three_plug_link)
  tab = open_page(address, window: (390, 844), has_touch: true)
  if address == "/" { tab.click("Open") }
  for letter in ["A", "C"] { time_from(tab, letter) }
  tab.tap("Close up")
  for width in [320, 390, 412] {
    tab.resize(width, 844)
    expect tab.texts(css(".twin-dot")) == ["twin, further off"]
    expect_names_on_the_plot(tab)
  }
}

test "the names are drawn on the plot whichever way the twin is from the log" {
  set_time_limit(120s)
  tab = open_page(window: (each(320, 1100), 700))
  tab.click("Champion")
  for letter in ["A", "C"] { time_from(tab, letter) }
  tab.click("Take down")
  twins: List<List<(Int, Int)>> = [
    [(1, 9), (2, 9)],
    [(1, 9), (9, 9)],
    [(8, 9), (9, 9)],
    [(4, 9), (5, 9)],
    [(1, 7), (5, 1), (9, 6)],
  ]

  for plugs in twins {
    load(tab, plugs)
    for zoom in ["Close up", "Whole"] {
      tab.click(zoom)
      expect_names_on_the_plot(tab)
      expect_apart(tab, 5)
    }

    tab.click("Empty")
  }
}
