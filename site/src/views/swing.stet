// The rig, where the player hangs both logs from a peg and watches them swing.
import ../caber { Body, Peg, timed_swings }
import ../game
import ../points
import ../rig { Rig, Side, beam_height, speed_up }
import ../words
import ./frames
import ./log
import ./scenery
import ./steady { Steady }

// Any log has been hoisted and timed after this many seconds on screen.
const longest_timing = 10.0

pub view SwingPanel() {
  var rig = Rig()
  var is_still = false

  fn move_to(peg: Peg?) {
    @rig.move_to(peg, game.original_body(), game.twin_body)
    if peg is some(hung) { game.hang_from(hung) } else { game.stop_waiting() }
    @is_still = frames.wants_stillness()
    if @is_still { advance(longest_timing) }
  }

  fn advance(seconds: F64) {
    @rig.advance(seconds)
    if @rig.has_timed(game.original_body()) { game.stop_waiting() }
  }

  task swing {
    run while @rig.is_moving() and not @is_still

    // This also stops when the rig goes, for a toss or another log.
    on_exit(() => game.stop_waiting())
    await frames.animate(seconds => advance(seconds))
  }

  task follow_twin {
    restart on game.twin_body

    if not @is_still { @rig.rewind(game.original_body()) }
  }

  <section class="panel swing" aria-labelledby="swing-title">
    <header>
      <h2 id="swing-title"><b>"1"</b>"Hang it from a peg"</h2>
      <button class="ghost small" disabled={@rig.peg is none} on.click={move_to(none)}>
        "Take down"
      </button>
    </header>
    <PegPicker hung={@rig.peg} on.pick={move_to(value)}/>
    if game.prices is some(prices) {
      first_terms = "The first peg is free. Each new one then {words.price(points.peg_price)}."
      <p class="peg-price" id="peg-price">
        <Steady longest={first_terms}>
          if @rig.peg is none and game.sight.timings.is_empty() {
            {first_terms}
          } else {
            "A new peg {words.price(prices.peg)}. Using one again is free."
          }
        </Steady>
      </p>
    }
    <Scene rig={@rig}/>
  </section>
}

// The pegs stay under the pointer, so `data-quick-presses` tells double_press.stet to let every
// press on them count.
view PegPicker(hung: Peg?, on.pick: Peg) {
  <div
    class="pegs"
    class.inviting={hung is none and game.sight.timings.is_empty()}
    role="group"
    aria-label="Pegs"
  >
    <svg viewBox="-4 -9 200 18" aria-hidden="true"><log.Wood is_twin={false}/></svg>
    for peg in Peg.all {
      <button
        class="plain peg-{peg.name}"
        class.timed={game.sight.has_timed(peg)}
        data-quick-presses
        style.left="{F64(peg.position + 4) / 2.0}%"
        aria-label="Hang from peg {peg.letter}"
        aria-describedby={if game.prices is not none { "peg-price" }}
        aria-pressed={hung == peg}
        on.click={on.pick(peg)}
      >
        {peg.letter}
      </button>
    }
  </div>
}

view Scene(rig: Rig) {
  live description = if rig.peg is some(peg) {
    "The log and its twin, swinging from peg {peg.letter}"
  } else {
    "The log and its twin, on the rack"
  }

  <svg
    class="scene"
    viewBox="-140 -318 280 338"
    preserveAspectRatio="xMidYMax meet"
    role="img"
    aria-label={@description}
  >
    <scenery.Glen/>
    <Frame/>
    <g class="original" transform={log.placement(rig.pose(:original, game.original_body()))}>
      <log.SealedLog findings={game.sight.findings}/>
    </g>
    <g class="twin" transform={log.placement(rig.pose(:twin, game.twin_body))}>
      <log.OpenLog plugs={game.sight.twin} is_twin={true}/>
    </g>
    for side in Side.all {
      <circle class="pin" cx={side.hook_x} cy={-beam_height} r="2.6"/>
    }
    <Stopwatch rig={rig} side={:original} body={game.original_body()} label="The log"/>
    <Stopwatch rig={rig} side={:twin} body={game.twin_body} label="Your twin"/>
    <text class="caption" y="13">
      "{timed_swings} swings are timed, and shown at {speed_up}× speed"
    </text>
  </svg>
}

view Frame() {
  <g class="frame">
    <path d="M -122 0 V -208 M 122 0 V -208 M -132 -200 H 132"/>
    <path class="thin" d="M -122 -172 L -94 -200 M 122 -172 L 94 -200"/>
    <path
      class="thin"
      d="M -82 0 V -56 M 82 0 V -56 M -89 -37 h 14 M -89 -13 h 14 M 75 -35.5 h 14 M 75 -11.5 h 14"
    />
  </g>
}

view Stopwatch(rig: Rig, side: Side, body: Body, label: Str) {
  // The hand goes round once for each swing.
  live turns = min(rig.swings(body), F64(timed_swings))

  <g
    class="stopwatch {side.name}-watch"
    class.stopped={rig.has_timed(body)}
    transform="translate({side.hook_x} -294)"
  >
    <rect class="case" x="-51" y="-17" width="102" height="34" rx="8"/>
    <g transform="translate(-34 1)">
      <path class="hand" d="M -2.5 -13.5 h 5 M 0 -13 v 3"/>
      <circle class="dial" r="10.5"/>
      <path class="hand" d="M 0 2 V -8" transform="rotate({(@turns * 360.0).to_fixed(1)})"/>
    </g>
    <text class="label" x="-18" y="-5">{label}</text>
    <text class="reading" x="-18" y="11">{words.seconds(rig.stopwatch(body))}</text>
  </g>
}
