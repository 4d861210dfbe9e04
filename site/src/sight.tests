// No claim says what a view draws, so these play two logs side by side, and compare the pages.
import test_tabs { BrowserTab, css, wait }
import ./dealer
import ./helpers { at_log, drill, load, open_page, plugs_in, save_text }
import ./level { Level }

with test_tabs

// Two logs of a level with different plugs, but the same clue and the same times from two pegs.
// They're numbered in the old order.
data Lookalikes { level: Level, numbers: (Int, Int), pegs: List<Text>, share_a_hint: Bool }

const lookalikes = [
  Lookalikes { level: :novice, numbers: (17, 22), pegs: ["B", "E"], share_a_hint: false },
  Lookalikes { level: :open, numbers: (48, 53), pegs: ["C", "F"], share_a_hint: true },
  Lookalikes { level: :champion, numbers: (29, 94), pegs: ["B", "E"], share_a_hint: true },
]

// All that the page says, apart from the log's number and the score that goes with it.
fn words(tab: BrowserTab, number: Int) -> Text {
  all = "{tab.screen()}\n{tab.texts(css(".page")).join("\n")}"
  all.replace("Log {number} ", "Log N ").replace("0 of {number - 1} solved", "")
}

// A test can't list an element's attributes, so these are the ones that could show something.
const attributes: List<Text> = [
  "class", "style", "title", "hidden", "fill", "stroke", "opacity", "transform", "viewBox", "d",
  "points", "x", "y", "x1", "x2", "y1", "y2", "dy", "cx", "cy", "r", "rx", "ry", "width", "height",
  "min", "max", "aria-label", "aria-valuetext",
]

// A line for each attribute of an element, and of everything in it.
fn drawing(tab: BrowserTab, path: Str, names: [Text]) -> List<Text> {
  var lines = names.filter_map(name => "{path} {name}={try tab.attribute(css(path), name)}")
  children = tab.count(css("{path} > *"))
  if children == 0 { return lines }
  inner = names.filter(name => tab.count(css("{path} [{name}]")) > 0)
  for child in 1..=children {
    lines.append(drawing(tab, "{path} > :nth-child({child})", inner))
  }

  lines
}

fn drawn_differently(one: BrowserTab, other: BrowserTab, path: Str) -> List<Text> {
  (these, those) = (drawing(one, path, attributes), drawing(other, path, attributes))
  these.filter(line => not those.has(line)) + those.filter(line => not these.has(line))
}

test "two logs with the same clue, times, drillings and hint look alike until another peg is tried" {
  set_time_limit(240s)
  pair = each(lookalikes)
  (first, second) = pair.numbers
  [one, other] = [first, second].map(number => {
    open_page(save: save_text(pair.level, at_log(number, :old_order)), browser: "log {number}")
  }) else panic("a pair has two logs")

  expect words(one, first) == words(other, second)

  // The twin gets the first log's plugs, so it's right in one tab and wrong in the other.
  (these, those) = (
    dealer.deal(pair.level, first, :old_order).hidden,
    dealer.deal(pair.level, second, :old_order).hidden,
  )

  for tab in [one, other] { load(tab, plugs_in(these)) }
  for letter in pair.pegs {
    expect words(one, first) == words(other, second)
    for tab in [one, other] { tab.click("Hang from peg {letter}") }
    wait(6s)
  }

  if pair.share_a_hint {
    for tab in [one, other] { tab.click("Hint") }
  }

  for slot, pounds in these {
    if pounds != those[slot] { continue }
    for tab in [one, other] { drill(tab, slot + 1) }
    break
  }

  expect one.count(css(".drill-hole")) == 1
  expect one.count(css(".curve")) == 2 and words(one, first) == words(other, second)

  // Reading a whole drawing is slow, so it's done for just one pair.
  if pair.level == :open { expect drawn_differently(one, other, ".page") == [] }
  for tab in [one, other] { tab.click("Toss the caber") }
  expect one.is_visible("Toss anyway") and words(one, first) == words(other, second)

  // From a third peg the swings differ at once, and the words do when a stopwatch stops.
  for tab in [one, other] {
    tab.click("Keep looking")
    tab.click("Hang from peg A")
  }

  wait(2s)
  expect words(one, first) == words(other, second)
  expect drawn_differently(one, other, ".scene > .original").size == 2
  wait(4s)
  expect words(one, first) != words(other, second)
}
