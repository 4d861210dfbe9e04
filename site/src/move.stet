// The moves, and what each does to a round, whether that's the player's own log or a friend's.
import ./caber { Peg }
import ./level { Level }
import ./loading { Loading, Pounds, Slot, slot_count }
import ./round { Round }

// All that a player can do. A toss names the twin that the player meant to toss.
pub type Move =
  | set_plug(Slot, Pounds)
  | empty_twin
  | record_time(Peg)
  | drill(Slot)
  | ask_for_hint
  | toss(twin: Loading)
  | next_log
  | choose_level(Level)

// What each move does to a round that hasn't been tossed.
pub spec fn leads_to(move: Move, was: Round, now: Round) -> Bool {
  now.is_tossed == (move == :toss(was.twin) and was.puzzle.clue.allows(was.twin))
    and now.hint
      == (if move is :ask_for_hint and was.hint is none { was.undrilled_plug() } else { was.hint })
    and match move {
      :record_time(peg) if not was.timed.has(peg) => now.timed == was.timed + [peg]
      else => now.timed == was.timed
    }
    and match move {
      :drill(slot) if not was.timed.is_empty() and not was.drilled.has(slot) =>
        now.drilled == was.drilled + [slot]
      else => now.drilled == was.drilled
    }
    and every slot: Slot {
      now.twin[slot] == match move {
        _ if now.drilled.has(slot) => was.puzzle.hidden[slot]
        :set_plug(chosen, pounds) if chosen == slot => pounds
        :empty_twin => 0
        else => was.twin[slot]
      }
    }
}

pub fn apply(move: Move, edit round: Round) {
  require not round.is_tossed
  claim leads_to(move, old round, round) and identical(round.puzzle, old round.puzzle)
  claim round.remembers(old round)

  // The player pays the price that was quoted, and only for something that they hadn't been told.
  spec quoted = old round.prices()
  claim quoted.worth - round.worth() == match move {
    :record_time(peg) if not old round.timed.has(peg) => quoted.peg
    :drill(slot) if round.drilled.has(slot) and not old round.drilled.has(slot) => quoted.drilling
    :ask_for_hint if round.hint != old round.hint => quoted.hint
    else => 0
  }

  match move {
    :set_plug(slot, pounds) => round.set_plug(slot, pounds)
    :empty_twin => for slot in 0..slot_count { round.set_plug(slot, 0) }
    :record_time(peg) => round.record_time(peg)
    :drill(slot) => if not round.timed.is_empty() { round.drill(slot) }
    :ask_for_hint => round.ask_for_hint()
    :toss(twin) => if twin == round.twin { round.toss() }
    :next_log | :choose_level(_) => {}
  }
}
