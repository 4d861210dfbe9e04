// The rules, and the physics behind them.
import icons { Icon }
import widgets/dialog

pub view HelpButton() {
  var is_open = false

  <button class="ghost" aria-label="How to play" on.click={@is_open = true}>
    <Icon name={icons.circle_help}/><span class="wide-only">"How to play"</span>
  </button>
  if @is_open {
    <dialog.Dialog class="help" aria-labelledby="help-title" on.close={@is_open = false}>
      <h2 id="help-title" tabindex="-1" autofocus>"How to play"</h2>
      <p>
        "A caber is a long log that's tossed end over end, and someone has hidden lead in this one. Each of its nine slots holds at most one plug, of 1 to 9 whole pounds."
      </p>
      <ol>
        <li>
          <strong>"Hang it from a peg."</strong>
          " Its time depends on where it balances, and on how widely its weight is spread. One time narrows those down to a curve on the chart, and the log is where two curves cross. Pegs A and C cross well."
        </li>
        <li>
          <strong>"Load the twin."</strong>
          " Drag a stack of lead up or down, or use the arrow keys. The numbered trails show where each slot would move the twin's dot, with a bead for each pound. The notebook has the last word, so get every row in step."
        </li>
        <li>
          <strong>"Prove it."</strong>
          " Both logs get the same throw, which is only just enough to turn the real one. The right twin tumbles with it, and any other parts ways. You get one toss."
        </li>
      </ol>
      <p>
        "You never have to guess. A log is dealt only if its pegs can tell it from every other loading that its clue allows."
      </p>
      <p>
        <strong>"Stuck?"</strong>
        " Once a time is in the notebook, you can drill any slot from there, and see what it holds. That removes no weight, and locks the twin's slot to match. After two timings there's also one hint, which names the undrilled plug that's nearest the tip."
      </p>
      <p>
        <strong>"Points."</strong>
        " A log starts at 10 points. Each peg after the first costs 1, though using one again is free. The hint costs 1, and each drilling 2, even of an empty slot. The worth never falls below 1, and you can still get help then. A win earns the log's worth and a loss earns nothing, and “Next log” adds that to the level's score."
      </p>
      <p>
        <strong>"Dare a friend."</strong>
        " Load your twin with one to three plugs, and “Send to a friend” gives you a link to a log that hides them. Sending is free, but the log has to be as fair as any other, and the page says why if it isn't. A friend's log is just for fun. It has no points and isn't saved, so a reload starts it over. “Back to my logs”, or choosing a level, returns to your own game."
      </p>
      <footer><button class="primary" on.click={@is_open = false}>"Got it"</button></footer>
    </dialog.Dialog>
  }
}
