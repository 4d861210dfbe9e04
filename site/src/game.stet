// The state that the whole page shares.
import ./caber { Peg }
import ./evidence { Evidence }
import ./loading { Pounds, Slot, slot_count }
import ./puzzle
import ./round { Round }

pub var round = Round(puzzle.deal(:novice, 1))

pub live original_body = caber.body_of(@round.puzzle.hidden)
pub live twin_body = caber.body_of(@round.twin)

// These stay the same while the twin is loaded, so the searches below aren't run for each pound.
live dealt = @round.puzzle
live timed = @round.timed

pub live allowed = @dealt.clue.loadings()
pub live evidence = Evidence(@dealt, @timed)

// The slot that the pointer or the focus is on.
pub var pointed_slot: Slot? = none

pub fn point_at(slot: Slot?) { @pointed_slot = slot }

pub fn record_time(peg: Peg) { @round.record_time(peg) }

pub fn set_plug(slot: Slot, pounds: Pounds) { @round.set_plug(slot, pounds) }

pub fn toss() { @round.toss() }

pub fn empty_twin() {
  for slot in 0..slot_count { @round.set_plug(slot, 0) }
}
