// The state that the whole page shares.
import ./caber { Peg }
import ./puzzle
import ./round { Round }

pub var round = Round(puzzle.deal(:novice, 1))

pub live original_body = caber.body_of(@round.puzzle.hidden)
pub live twin_body = caber.body_of(@round.twin)

pub fn record_time(peg: Peg) { @round.record_time(peg) }
