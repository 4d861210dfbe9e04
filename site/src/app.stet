import ./game
import ./views/bench
import ./views/notebook
import ./views/plot
import ./views/swing
import ./views/verdict
import ./words

view Page() {
  <div class="page">
    <header class="masthead">
      <h1>"The Loaded Caber"</h1>
    </header>
    <main class="workshop">
      <p class="clue">
        <strong>"This log has been doctored."</strong>" {words.clue_text(game.round.puzzle.clue)}"
      </p>
      <swing.SwingPanel/>
      <plot.ChartPanel/>
      <bench.BenchPanel/>
      <notebook.NotebookPanel/>
      <verdict.VerdictPanel/>
    </main>
  </div>
}
