import test_tabs { BrowserTab, css, open_blank_tab, wait }
import ../helpers { attribute, number, save_text }
import ../loading { Loading }
import ../puzzle { Level }
import ../season { Progress }

with test_tabs

fn watch_toss(level: Level, log_number: Int, twin: Loading) -> BrowserTab {
  tab = open_blank_tab()
  progress = Progress { results: List.filled(log_number - 1, false), twin, is_tossed: true }
  tab.store(:local, "loaded-caber", save_text(level, progress))
  tab.visit("/")
  tab
}

// The numbers in a viewBox, or in a transform's "translate(X Y)".
fn numbers(tab: BrowserTab, selector: Str, name: Str) -> List<F64> {
  attribute(tab, selector, name).replace("translate(", "").cut(')').0.words().list().map(number)
}

test "a twin that's far too light stays in the picture at the top of its flight" {
  tab = watch_toss(:open, 16, [0, 0, 0, 0, 0, 0, 0, 1, 1])
  top = numbers(tab, ".field", "viewBox")[1]
  lane_y = numbers(tab, ".lane.twin", "transform")[1]
  for _ in 0..80 {
    wait(50ms)
    expect numbers(tab, ".twin .caber", "transform")[1] + lane_y >= top
  }
}
