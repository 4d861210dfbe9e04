// The notebook's page for drilling: a button for each of the log's slots, and what has been found.
import icons { Icon }
import widgets/dialog
import ../game
import ../loading { Slot, slot_count }
import ../words

// Where a click was, in pixels, and when, in milliseconds.
data Tap { x: F64, y: F64, time: F64 }

fn Tap.new(event: PointerEvent) -> Tap {
  Tap { x: event.client_x, y: event.client_y, time: event.time_stamp }
}

fn Tap.repeats(self, first: Tap) -> Bool {
  @time - first.time < 500.0 and (@x - first.x).hypot(@y - first.y) < 24.0
}

pub view Drillings() {
  var asked: (Slot, Tap)? = none
  live is_timed = not game.sight.timings.is_empty()

  <div class="drillings">
    <h3 id="drill-title">
      <Icon name={icons.drill}/>"Drill the log"
      <small>
        if not @is_timed {
          "Time a swing first"
        } else if game.prices is some(prices) {
          "A slot {words.price(prices.drilling)}"
        }
      </small>
    </h3>
    <div class="corks" role="group" aria-labelledby="drill-title">
      for slot in 0..slot_count {
        // A drilled slot's button can still be focused, so the keyboard doesn't lose its place.
        <button
          class="plain"
          aria-label="Drill slot {slot + 1}"
          disabled={not @is_timed}
          aria-disabled={game.sight.has_drilled(slot)}
          on.click={@asked = (slot, Tap(event))}
        >
          "{slot + 1}"
        </button>
      }
    </div>
    <ol class="findings" aria-label="Findings" aria-live="polite">
      for finding in game.sight.findings {
        <li class="badge">"Slot {finding.slot + 1}: {words.contents(finding.pounds)}"</li>
      }
    </ol>
  </div>
  if @asked is some((slot, tap)) and not game.sight.has_drilled(slot) {
    <Question slot={slot} opened_by={tap} on.close={@asked = none}/>
  }
}

// This isn't `dialog.confirm`, since the yes may come up right under a finger that's tapping twice.
view Question(slot: Slot, opened_by: Tap, on.close) {
  fn accept(event: PointerEvent) {
    is_by_pointer = event.click_count > 0
    if is_by_pointer and Tap(event).repeats(opened_by) { return }
    game.drill(slot)
    on.close()
  }

  <dialog.AlertDialog
    class="confirm"
    aria-labelledby="drill-question"
    aria-describedby="drill-detail"
    on.close={on.close()}
  >
    <h2 id="drill-question">"Drill slot {slot + 1}?"</h2>
    <p id="drill-detail">
      "You'll see what's in it, and the twin's slot will be locked to match."
      if game.prices is some(prices) { " {words.drilling_terms(prices)}" }
    </p>
    <div class="confirm-buttons">
      <button autofocus on.click={on.close()}>"Leave it"</button>
      <button class="primary" on.click={accept(event)}>"Drill it"</button>
    </div>
  </dialog.AlertDialog>
}
