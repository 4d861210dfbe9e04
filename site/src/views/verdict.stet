// The advice on what to do next.
import ../game
import ../words

pub view VerdictPanel() {
  live advice = game.evidence.advice(game.round.twin)

  <section class="panel verdict" aria-labelledby="verdict-title">
    <header><h2 id="verdict-title"><b>"3"</b>"Prove it"</h2></header>
    <p class="advice" class.certain={@advice is :toss_it} role="status">
      {words.advice_text(@advice)}
    </p>
  </section>
}
