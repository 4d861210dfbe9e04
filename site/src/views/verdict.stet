// The advice on what to do next, and the button that commits to an answer.
import widgets/dialog
import ../game
import ../loading { Loading }
import ../words
import ./steady { Steady }

fn confirm_guess() -> Bool {
  facts = if game.sight.findings.is_empty() { "times" } else { "times and drillings" }
  await dialog.confirm(
    "Toss it anyway?",
    detail: "The {facts} so far don't show that your twin is right, and this log gets only one toss.",
    accept: "Toss anyway",
    decline: "Keep looking",
  )
}

// What a toss would commit the player to.
fn answer() -> (Text, Loading) { (game.log_key, game.sight.twin) }

pub view VerdictPanel() {
  live advice = game.sight.advice

  fn toss() {
    asked_about = answer()
    if @advice is not :toss_it and not await confirm_guess() { return }

    // Another tab may have changed the log or the twin while the question was open.
    if answer() != asked_about { return }
    game.toss()
    Window.focus("result")
  }

  <section class="panel verdict" aria-labelledby="verdict-title">
    <header><h2 id="verdict-title"><b>"3"</b>"Prove it"</h2></header>
    <p class="advice" role="status">
      <Steady longest={words.longest_advice()}>
        <span class.certain={@advice is :toss_it}>
          {words.advice_text(@advice, game.sight.findings.size)}
        </span>
      </Steady>
    </p>
    <button
      class="primary"
      aria-describedby="toss-hint"
      disabled={not game.sight.can_toss}
      on.click={await toss()}
    >
      "Toss the caber"
    </button>
    <small id="toss-hint">
      needs = words.needs(game.sight.clue)
      <Steady longest={needs}>
        if game.sight.can_toss { "You get one toss." } else { {needs} }
      </Steady>
    </small>
  </section>
}
