import widgets/dialog
import widgets/tabs
import ./game
import ./puzzle { Level }
import ./views/bench
import ./views/finale
import ./views/help
import ./views/notebook
import ./views/plot
import ./views/swing
import ./views/verdict
import ./words

// No handler, not even one that's added later, writes the save except by making a move.
claim never uses Storage.set except [game.play]

view Page() {
  <div class="page">
    <header class="masthead">
      <h1>"The Loaded Caber"</h1>
      <tabs.Tabs
        id="levels"
        aria-label="Level"
        items={Level.all}
        selected={game.level}
        on.select={game.choose_level(value)}
      >
        view label(level) { "{level.title}" }
      </tabs.Tabs>
      <help.HelpButton/>
    </header>
    <tabs.Panel id="levels" class="stage">
      // The key starts the rig and the toss afresh for each log.
      <Stage key="{game.level.name} {game.log_number}"/>
    </tabs.Panel>
    <dialog.ConfirmDialog/>
  </div>
}

view Stage() {
  if game.tossed_round is some(round) { <finale.Finale round={round}/> } else { <Workshop/> }
}

view Workshop() {
  <main class="workshop">
    <div class="brief">
      <p class="clue" id="clue" tabindex="-1">
        <strong>"Log {game.log_number} has been doctored."</strong>
        " {words.clue_text(game.sight.clue)}"
      </p>
      if game.is_save_unreadable {
        <p class="alert warning" role="alert">
          "Your saved game couldn't be read, so this is a new one."
        </p>
      }
      <div class="standing">
        if not game.results.is_empty() { <p class="score">{words.score(game.results)}</p> }
        if not game.earned.is_empty() { <p class="total">{words.total(game.earned)}</p> }
        <span class="badge primary worth" aria-live="polite" aria-atomic="true">
          "Worth {words.points_text(game.prices.worth)}"
        </span>
      </div>
    </div>
    <swing.SwingPanel/>
    <plot.ChartPanel/>
    <bench.BenchPanel/>
    <notebook.NotebookPanel/>
    <verdict.VerdictPanel/>
  </main>
}
