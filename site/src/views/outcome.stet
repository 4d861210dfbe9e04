// How the toss went, with both logs opened up to show their lead.
import ../caber
import ../game
import ../loading { Loading }
import ../round { Round }
import ../toss { Flight }
import ../words
import ./log

// The children are the buttons for what to do next.
pub view Outcome(round: Round, original: Flight, twin: Flight, children: view()) {
  <div class="summary">
    if round.is_won() {
      <h2 class="won">"They turned as one!"</h2>
      <p>{words.victory(round.timed.size, round.drilled.size, round.hint is not none)}</p>
    } else {
      peg = round.most_telling_peg()
      lag = caber.time(round.twin, peg) - caber.time(round.puzzle.hidden, peg)
      <h2>"They parted ways."</h2>
      <p>
        "{words.parting(twin.ending, toss.widest_gap(original, twin))} From peg {peg.letter}, your twin swings {words.lag(lag)}."
      </p>
    }
    if not game.is_friends_log { <p class="earnings">{words.earnings(round.earned())}</p> }
    <div class="row">children()</div>
  </div>
  <div class="cutaways">
    <Cutaway name="The log" plugs={round.puzzle.hidden} is_twin={false}/>
    <Cutaway name="Your twin" plugs={round.twin} is_twin={true}/>
  </div>
}

view Cutaway(name: Str, plugs: Loading, is_twin: Bool) {
  <figure class.twin={is_twin}>
    <figcaption><strong>"{name}:"</strong>" {words.loading_text(plugs)}"</figcaption>
    <svg viewBox="-4 -8 200 16" aria-hidden="true">
      <log.OpenLog plugs={plugs} is_twin={is_twin}/>
      for slot, pounds in plugs if pounds > 0 key slot {
        <text x={caber.slot_position(slot)} y="1.9">"{pounds}"</text>
      }
    </svg>
  </figure>
}
