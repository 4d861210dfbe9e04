// The bench, where the player pours lead into the twin's slots. Its buttons stay under the pointer,
// so `data-quick-presses` tells double_press.stet to let every press on them count.
import icons { Icon }
import ../caber
import ../game
import ../loading { Pounds, Slot, heaviest_plug, slot_count }
import ../words
import ./log
import ./send
import ./steady { Steady }

pub view BenchPanel() {
  live twin = game.sight.twin
  live plugs = loading.plug_count(@twin)
  live lead = loading.lead_weight(@twin)
  live clue = game.sight.clue

  <section class="panel bench" aria-labelledby="bench-title">
    <header>
      <h2 id="bench-title"><b>"2"</b>"Load the twin"</h2>
      <div class="row">
        <Tally has={@plugs} wants={@clue.plugs} most={slot_count} label={words.plug_tally}/>
        if @clue.lead is some(wanted) {
          <Tally
            has={@lead}
            wants={wanted}
            most={slot_count * heaviest_plug}
            label={words.lead_tally}
          />
        }
        <button
          class="ghost small"
          data-quick-presses
          disabled={@plugs == game.sight.drilled_plugs()}
          on.click={game.empty_twin()}
        >
          "Empty"
        </button>
      </div>
    </header>
    <div class="slots">
      <svg viewBox="-4 -9 200 18" aria-hidden="true"><log.Wood is_twin={true}/></svg>
      <span class="end-name tip" aria-hidden="true">"tip"</span>
      for slot, pounds in @twin key slot { <SlotColumn slot={slot} pounds={pounds}/> }
      <span class="end-name butt" aria-hidden="true">"butt"</span>
    </div>
    <footer><send.SendButton/></footer>
  </section>
}

view Tally(has: Int, wants: Int, most: Int, label: fn(Int, Int) -> Text) {
  <span class="badge tally" class.success={has == wants} class.danger={has > wants}>
    <Steady longest={label(most, wants)}>{label(has, wants)}</Steady>
  </span>
}

// A slider lies unseen over a stack of one-pound ingots, and gives it dragging and the arrow keys.
view SlotColumn(slot: Slot, pounds: Pounds) {
  live number = slot + 1
  live is_locked = game.sight.has_drilled(slot)

  <div
    class="slot"
    class.locked={@is_locked}
    on.pointerenter={game.point_at(slot)}
    on.pointerleave={game.point_at(none)}
    on.focusin={game.point_at(slot)}
    on.focusout={if game.pointed_slot == slot { game.point_at(none) }}
    style.left="{F64(caber.slot_position(slot) + 4) / 2.0}%"
  >
    <div class="ingots">
      for level in reverse 1..=heaviest_plug { <i class.poured={level <= pounds}></i> }
      <input
        type="range"
        min="0"
        max={heaviest_plug}
        aria-label="Slot {@number}"
        aria-valuetext="{words.contents(pounds)}{if @is_locked { ", drilled and locked" } else { "" }}"
        disabled={@is_locked}
        value={pounds}
        on.input={game.set_plug(slot, value)}
      />
    </div>
    <button
      class="plain hole"
      class.plugged={pounds > 0}
      data-quick-presses
      tabindex="-1"
      disabled={@is_locked}
      aria-label={if pounds == 0 { "Plug slot {@number}" } else { "Unplug slot {@number}" }}
      on.click={game.set_plug(slot, if pounds == 0 { 1 } else { 0 })}
    >
      if pounds > 0 { "{pounds}" <small>"lb"</small> } else if @is_locked { "0" } else { "+" }
    </button>
    <span class="slot-number" aria-hidden="true">
      if @is_locked { <Icon name={icons.lock}/> }
      "{@number}"
    </span>
  </div>
}
