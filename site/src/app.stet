import widgets/dialog
import ./game
import ./views/bench
import ./views/finale
import ./views/notebook
import ./views/plot
import ./views/swing
import ./views/verdict
import ./words

view Page() {
  <div class="page">
    <header class="masthead">
      <h1>"The Loaded Caber"</h1>
    </header>
    if game.round.is_tossed { <finale.Finale/> } else { <Workshop/> }
    <dialog.ConfirmDialog/>
  </div>
}

view Workshop() {
  <main class="workshop">
    <p class="clue">
      <strong>"This log has been doctored."</strong>" {words.clue_text(game.round.puzzle.clue)}"
    </p>
    <swing.SwingPanel/>
    <plot.ChartPanel/>
    <bench.BenchPanel/>
    <notebook.NotebookPanel/>
    <verdict.VerdictPanel/>
  </main>
}
