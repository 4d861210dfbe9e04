// A log that a player has doctored for a friend. It has to be as fair as one that's dealt.
import ./clue { Clue }
import ./loading { Loading, lead_weight, plug_count }
import ./move { Move, apply, leads_to }
import ./puzzle { Flaw, Puzzle }
import ./round { Round }

const most_plugs = 3

// Why a twin can't be sent.
pub type Refusal = wrong_number_of_plugs | unfair(Flaw)

// One plug's weight is kept secret, since it would leave only the slot to find.
pub fn clue_for(hidden: Loading) -> Clue {
  claim result.plugs == plug_count(hidden) and result.allows(hidden)
  claim (result.lead is none) == (plug_count(hidden) <= 1)

  plugs = plug_count(hidden)
  Clue { plugs, lead: if plugs > 1 { some(lead_weight(hidden)) } else { none } }
}

pub spec fn can_be_sent(twin: Loading) -> Bool {
  opaque

  1 <= plug_count(twin) <= 3 and puzzle.is_fair(clue_for(twin), twin)
}

// The prover needs this to go from a twin to the one that's read back from its link.
pub proof fn equal_twins_fare_alike(one: Loading, other: Loading) {
  claim if one == other { can_be_sent(one) == can_be_sent(other) }

  if one != other { return }
}

pub fn doctor(hidden: Loading) -> Puzzle {
  claim succeeds == can_be_sent(hidden)
  claim if succeeds { result.hidden == hidden and result.clue == clue_for(hidden) }
  claim (fails Refusal.wrong_number_of_plugs) == not (1 <= plug_count(hidden) <= 3)

  clue = clue_for(hidden)
  if not 1 <= clue.plugs <= most_plugs { fail Refusal.wrong_number_of_plugs }
  Puzzle(clue, hidden) catch flaw { fail Refusal.unfair(flaw) }
}

// A round that was kept from some other link is no part of this log.
pub fn resume(kept: Round?, sent: Puzzle) -> Round {
  claim result.puzzle == sent

  if kept is some(round) and round.puzzle == sent { round } else { Round(sent) }
}

// A move does just what it does on any other log, but there's no next log to go on to.
pub fn after(take round: Round, move: Move) -> Round {
  claim identical(result.puzzle, old round.puzzle)
  claim if old round.is_tossed {
    identical(result, old round)
  } else {
    leads_to(move, old round, result)
  }

  if not round.is_tossed { apply(move, edit round) }
  round
}
