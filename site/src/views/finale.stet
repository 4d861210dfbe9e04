// The screen that plays the toss, and then says how it went.
import ../game
import ../toss
import ./field
import ./frames

pub view Finale() {
  live heave = toss.perfect_heave(game.original_body)
  live original = toss.flight(game.original_body, @heave)
  live twin = toss.flight(game.twin_body, @heave)
  live last_frame = max(@original.poses.size, @twin.poses.size) - 1

  var seconds = 0.0
  live frame = (@seconds * toss.frames_a_second).to_int_clamped(0, @last_frame)
  live is_over = @frame == @last_frame

  task play {
    run while not @is_over

    await frames.animate(elapsed => { @seconds += elapsed })
  }

  <main class="finale">
    <field.Field
      original={@original}
      twin={@twin}
      frame={@frame}
      is_cheering={@is_over and game.round.is_won()}
    />
  </main>
}
