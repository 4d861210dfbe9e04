// The state that the whole page shares. The round follows from the saved season, so a reload or a
// second tab shows the same one, and doesn't give a second toss. A friend's log comes from the
// address instead, and its round is kept only in this tab.
import ./address
import ./caber { Body, Peg }
import ./dealer { Deal }
import ./evidence { Evidence }
import ./friend
import ./level { Level }
import ./link
import ./loading { Pounds, Slot }
import ./move { Move }
import ./round { Round }
import ./save
import ./sight { Sight }

live progress = save.current.progress(@level)
pub live level = save.current.level
pub live log_number = @progress.log_number()
pub live results = @progress.results
pub live earned = @progress.earned

live friends_puzzle = link.open(address.code)
pub live is_friends_log = @friends_puzzle is not none

// The page's two messages are shown over the player's own game, until their next move there.
pub live is_link_unplayable = not address.code.is_empty() and not @is_friends_log
pub live unread_save_message = if @is_friends_log { none } else { save.owed_message }

// This differs for every log, whether it's the player's own or a friend's.
pub live log_key = if @is_friends_log { address.code } else { "{@level.name} {@log_number}" }

// The round that the last move on a friend's log left. It's forgotten when that log is.
var friends_round: Round? = none

task start_over {
  restart on address.code

  @friends_round = none
}

// These stay the same while the twin is loaded, so the searches aren't run again for each pound.
live order = @progress.order
live dealt = Deal(@level, @log_number, @order)
live puzzle = @friends_puzzle else @dealt.puzzle
live timed = @shown_round.timed
live drilled = @round.drilled
pub live allowed = @puzzle.clue.loadings()
live evidence = Evidence(@puzzle, @timed, @drilled)

// The round holds the hidden plugs, so the views get it only once it has been tossed.
live round = if @is_friends_log {
  friend.resume(@friends_round, @puzzle)
} else {
  @progress.resume(@puzzle)
}

pub live tossed_round = if @round.is_tossed { some(@round) } else { none }
live shown_round = @round.awaiting(@awaited_peg)
pub live sight = Sight(@shown_round, @evidence)
pub live twin_body = caber.body_of(@round.twin)

// A peg is paid for as soon as the log is hung from it, so these don't wait for its stopwatch. A
// friend's log is just for fun, and has none.
pub live prices = if @is_friends_log { none } else { some(@round.prices()) }

// The rig needs this to swing the log, and package.stet keeps it from every other view.
pub fn original_body() -> Body { @hidden_body }
live hidden_body = caber.body_of(@puzzle.hidden)

// The slot that the pointer or the focus is on.
pub var pointed_slot: Slot? = none

pub fn point_at(slot: Slot?) { @pointed_slot = slot }

// A peg is saved as soon as the log is hung from it, but this tab doesn't show its time while the
// player is watching it being timed for the first time.
var awaited_peg: Peg? = none

pub fn hang_from(peg: Peg) {
  @awaited_peg = if @sight.has_timed(peg) { none } else { peg }
  play(:record_time(peg))
}

pub fn stop_waiting() { @awaited_peg = none }

pub fn set_plug(slot: Slot, pounds: Pounds) { play(:set_plug(slot, pounds)) }

pub fn empty_twin() { play(:empty_twin) }

pub fn drill(slot: Slot) { play(:drill(slot)) }

pub fn ask_for_hint() { play(:ask_for_hint) }

pub fn toss() { play(:toss(@round.twin)) }

pub fn go_on_to(chosen: Level) { play_own([:next_log, :choose_level(chosen)]) }

// No message is in sight on a friend's log, so choosing a level from there clears none.
pub fn choose_level(chosen: Level) {
  if @is_friends_log {
    leave_friends_log()
    save.make_moves([:choose_level(chosen)], @dealt, seen_message: none)
  } else {
    play_own([:choose_level(chosen)])
  }
}

pub fn leave_friends_log() { address.drop_code(can_go_back: true) }

fn play(move: Move) {
  if @is_friends_log { @friends_round = friend.after(@round, move) } else { play_own([move]) }
}

// Makes moves in sight of the player's own game, and so of its messages.
fn play_own(moves: [Move]) {
  dismiss_unplayable_link()
  save.make_moves(moves, @dealt, seen_message: @unread_save_message)
}

fn dismiss_unplayable_link() {
  if @is_link_unplayable { address.drop_code(can_go_back: false) }
}
