// The way from a friend's log to the player's own game.
import ../game
import ./messages

fn go_back() {
  game.leave_friends_log()
  Window.focus(if game.tossed_round is none { "clue" } else { "result" })
  messages.bring_into_view()
}

pub view BackButton(...button) {<button ... on.click={go_back()}>"Back to my logs"</button>}
