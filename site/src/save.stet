// Keeps the player's own game in the browser, and never replaces a save that can't be read without
// owing them a message.
import storage
import ./dealer { Deal }
import ./move { Move }
import ./season { Season, UnreadSaveMessage }

live slot = storage.slot("loaded-caber", Season())

pub live current = @slot.value

// An unreadable text is itself the reason for a message. Once a move has been made over that text,
// the season remembers the message instead, even if the move couldn't be saved.
pub live owed_message: UnreadSaveMessage? = if not @slot.is_unreadable or @slot.has_failed {
  @current.owed_message
} else if @slot.found is none {
  :new_game
} else {
  :open_game
}

// Makes the moves of one press on the newest save, which this tab may not have heard of. `seen` and
// `seen_message` are what the player was looking at. Any other message is still owed afterward.
pub fn make_moves(moves: [Move], seen: Deal, seen_message: UnreadSaveMessage?) {
  @slot.read_again()
  still_owed = if @owed_message == seen_message { none } else { @owed_message }
  @slot.change(it => {
    for move in moves { it.make(move, seen) }
    it.set_owed_message(still_owed)
  })
}
