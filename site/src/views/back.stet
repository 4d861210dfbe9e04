// The way from a friend's log to the player's own game.
import ../game

fn go_back() {
  game.leave_friends_log()
  Window.focus(if game.tossed_round is none { "clue" } else { "result" })
  if game.shown_replacement is not none { Window.scroll("html", 0, 0) }  // Its message is there.
}

pub view BackButton(...button) {<button ... on.click={go_back()}>"Back to my logs"</button>}
