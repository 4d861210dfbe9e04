// The notebook, which compares the two logs' times from each peg that has been used.
import fields
import icons { Icon }
import extra/data_table
import ../caber { Peg }
import ../game
import ../words
import ./drill
import ./steady { Steady }

data Entry { peg: Peg, original: Int, twin: Int }
Entry is fields.Fields

pub view NotebookPanel() {
  live entries = game.sight.timings.map(timing => Entry {
    peg: timing.peg,
    original: timing.time,
    twin: game.twin_body.time(timing.peg),
  })

  live columns = [
    data_table.column("peg", "Peg", sortable: false),
    data_table.column("original", "Log", sortable: false, numeric: true),
    data_table.column("twin", "Twin", sortable: false, numeric: true),
    data_table.column("gap", "Twin is", sortable: false, numeric: true, has_data: false),
  ]
  live table = data_table.table(@entries, entry => entry.peg.name, @columns)

  <section class="panel notebook" aria-labelledby="notebook-title">
    <header>
      <h2 id="notebook-title">"Notebook"</h2>
      <div class="row" aria-live="polite">
        if game.sight.hint is some(slot) {
          <span class="badge warning hint">"Hint: slot {slot + 1} has a plug"</span>
        } else if game.sight.offers_hint() {
          if game.prices is some(prices) {
            <small id="hint-price">"A hint {words.price(prices.hint)}"</small>
          }
          <button
            class="ghost small"
            aria-describedby={if game.prices is not none { "hint-price" }}
            on.click={game.ask_for_hint()}
          >
            <Icon name={icons.lightbulb}/>"Hint"
          </button>
        }
      </div>
    </header>
    <data_table.Table
      table={@table}
      label="Times"
      cards={false}
      empty="No swings have been timed yet."
    >
      view cell(entry, field) {
        match field {
          "peg" => <span class="peg-chip peg-{entry.peg.name}">{entry.peg.letter}</span>
          "original" => "{words.seconds(entry.original)}"
          "twin" => "{words.seconds(entry.twin)}"
          else => <span class="gap" class.in-step={entry.twin == entry.original}>
            {words.lag(entry.twin - entry.original)}
          </span>
        }
      }
    </data_table.Table>
    <drill.Drillings/>
    <p class="suspects">
      <Steady longest={words.longest_suspects(game.allowed.size)}>
        {words.suspects(
          game.sight.suspects, game.allowed.size, game.sight.timings.size, game.sight.findings.size,
        )}
      </Steady>
    </p>
  </section>
}
