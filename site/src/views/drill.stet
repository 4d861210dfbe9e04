// The notebook's page for drilling: a button for each of the log's slots, and what has been found.
import icons { Icon }
import widgets/dialog
import ../game
import ../loading { Slot, slot_count }
import ../words

pub view Drillings() {
  var asked: Slot? = none
  live is_timed = not game.sight.timings.is_empty()

  <div class="drillings">
    <h3 id="drill-title">
      <Icon name={icons.drill}/>"Drill the log"
      <small>
        if not @is_timed {
          "Time a swing first"
        } else if game.prices is some(prices) {
          "A slot {words.price(prices.drilling)}"
        }
      </small>
    </h3>
    <div class="corks" role="group" aria-labelledby="drill-title">
      for slot in 0..slot_count {
        // A drilled slot's button can still be focused, so the keyboard doesn't lose its place.
        <button
          class="plain"
          aria-label="Drill slot {slot + 1}"
          disabled={not @is_timed}
          aria-disabled={game.sight.has_drilled(slot)}
          on.click={@asked = slot}
        >
          "{slot + 1}"
        </button>
      }
    </div>
    <ol class="findings" aria-label="Findings" aria-live="polite">
      for finding in game.sight.findings {
        <li class="badge">"Slot {finding.slot + 1}: {words.contents(finding.pounds)}"</li>
      }
    </ol>
  </div>
  if @asked is some(slot) and not game.sight.has_drilled(slot) {
    <Question slot={slot} on.close={@asked = none}/>
  }
}

// This isn't `dialog.confirm`, since its price has to follow another tab's moves.
view Question(slot: Slot, on.close) {
  fn accept() {
    game.drill(slot)
    on.close()
  }

  <dialog.AlertDialog
    class="confirm"
    aria-labelledby="drill-question"
    aria-describedby="drill-detail"
    on.close={on.close()}
  >
    <h2 id="drill-question">"Drill slot {slot + 1}?"</h2>
    <p id="drill-detail">
      "You'll see what's in it, and the twin's slot will be locked to match."
      if game.prices is some(prices) { " {words.drilling_terms(prices)}" }
    </p>
    <div class="confirm-buttons">
      <button autofocus on.click={on.close()}>"Leave it"</button>
      <button class="primary" on.click={accept()}>"Drill it"</button>
    </div>
  </dialog.AlertDialog>
}
