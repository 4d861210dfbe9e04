// The screen that plays the toss, and then says how it went.
import icons { Icon }
import ../caber
import ../game
import ../level { Level }
import ../round { Round }
import ../toss
import ./back
import ./field
import ./frames
import ./outcome

fn go_on(level: Level) {
  game.go_on_to(level)
  Window.focus("clue")
}

pub view Finale(round: Round) {
  live original_body = caber.body_of(round.puzzle.hidden)
  live heave = toss.perfect_heave(@original_body)
  live original = toss.flight(@original_body, @heave)
  live twin = toss.flight(game.twin_body, @heave)
  live last_frame = max(@original.poses.size, @twin.poses.size) - 1

  var seconds = if frames.wants_stillness() { F64.infinity() } else { 0.0 }
  live frame = (@seconds * toss.frames_a_second).to_int_clamped(0, @last_frame)
  live is_over = @frame == @last_frame

  task play {
    run while not @is_over

    await frames.animate(elapsed => { @seconds += elapsed })
  }

  // A short window can't hold both the field and the result.
  task keep_in_view {
    restart on @is_over

    // After a reload, the browser first scrolls back to where it was.
    _ = await Window.next_frame()
    Window.scroll_into_view(if @is_over { "result" } else { "field" })
  }

  <main class="finale">
    <field.Field
      original={@original}
      twin={@twin}
      frame={@frame}
      is_cheering={@is_over and round.is_won()}
      shows_parting={@is_over and not round.is_won()}
    />
    <section class="panel result" id="result" tabindex="-1" aria-label="Result" aria-live="polite">
      if @is_over {
        <outcome.Outcome round={round} original={@original} twin={@twin}>
          if game.is_friends_log {
            <back.BackButton class="primary"/>
          } else {
            <button class="primary" on.click={go_on(game.level)}>"Next log"</button>
            if round.is_won() and game.level.next() is some(harder) {
              <button on.click={go_on(harder)}>"Move up to {harder.title}"</button>
            }
          }
          <button class="ghost" on.click={@seconds = 0.0}>
            <Icon name={icons.rotate_ccw}/>"Watch again"
          </button>
        </outcome.Outcome>
      } else {
        <p class="suspense">"The same run, and the same heave…"</p>
        <button on.click={@seconds = F64.infinity()}>"Skip to the result"</button>
        if game.is_friends_log { <back.BackButton class="ghost"/> }
      }
    </section>
  </main>
}
