import widgets/dialog
import widgets/tabs
import ./double_press
import ./game
import ./level { Level }
import ./points { Points }
import ./save
import ./views/back
import ./views/bench
import ./views/finale
import ./views/help
import ./views/messages
import ./views/notebook
import ./views/plot
import ./views/steady { Steady }
import ./views/swing
import ./views/verdict
import ./words

// No handler, not even one that's added later, writes the save except by making a move.
claim never uses Storage.set except [save.make_moves]

view Page() {
  <div class="page" on.mount={double_press.listen()}>
    <header class="masthead">
      <h1>"The Loaded Caber"</h1>
      // No level is selected on a friend's log, so that any of them can be chosen.
      <tabs.Tabs
        id="levels"
        aria-label="Level"
        items={Level.all.map(level => some(level))}
        selected={if game.is_friends_log { none } else { some(game.level) }}
        on.select={if value is some(level) { game.choose_level(level) }}
      >
        view label(item) {
          if item is some(level) { "{level.title}" }
        }
      </tabs.Tabs>
      <help.HelpButton/>
    </header>
    // These are outside the stage, since the player's own log may have been tossed. The key takes
    // back the room that a message has left, when there are no slots to move.
    <messages.Messages key={game.tossed_round is none}/>
    <tabs.Panel id="levels" class="stage" aria-label={if game.is_friends_log { "A friend's log" }}>
      // The key starts the rig and the toss afresh for each log.
      <Stage key={game.log_key}/>
    </tabs.Panel>
    <dialog.ConfirmDialog/>
  </div>
}

view Stage() {
  if game.tossed_round is some(round) { <finale.Finale round={round}/> } else { <Workshop/> }
}

view Workshop() {
  <main class="workshop">
    <div class="brief">
      <p class="clue" id="clue" tabindex="-1">
        <strong>
          if game.is_friends_log {
            "A friend has doctored this log."
          } else {
            "Log {game.log_number} has been doctored."
          }
        </strong>
        " {words.clue_text(game.sight.clue)}"
      </p>
      if game.prices is some(prices) { <Standing worth={prices.worth}/> }
      if game.is_friends_log { <back.BackButton class="small"/> }
    </div>
    <swing.SwingPanel/>
    <plot.ChartPanel/>
    <bench.BenchPanel/>
    <notebook.NotebookPanel/>
    <verdict.VerdictPanel/>
  </main>
}

view Standing(worth: Points) {
  <div class="standing">
    if not game.results.is_empty() { <p class="score">{words.score(game.results)}</p> }
    if not game.earned.is_empty() { <p class="total">{words.total(game.earned)}</p> }
    <span class="badge primary worth" aria-live="polite" aria-atomic="true">
      <Steady longest={words.worth(points.full_worth)}>{words.worth(worth)}</Steady>
    </span>
  </div>
}
