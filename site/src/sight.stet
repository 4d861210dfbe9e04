// All that the workshop is told of a round. Whatever is added here has to follow from the clue, the
// times, the drillings, the hint and the player's own twin, or the proof below fails.
import ./caber { Peg }
import ./clue { Clue }
import ./evidence { Advice, Evidence }
import ./loading { Loading, Pounds, Slot }
import ./round { Round }

// The log's time from a peg, in milliseconds.
pub data Timing { key peg: Peg, time: Int }

// What a drilling found in one of the log's slots.
pub data Finding { key slot: Slot, pounds: Pounds }

// `suspects` counts the loadings that still fit, and `located` is the one to ring on the chart.
pub data Sight {
  clue: Clue,
  twin: Loading,
  timings: List<Timing>,
  findings: List<Finding>,
  hint: Slot?,
  suspects: Int,
  located: Loading?,
  advice: Advice,
  can_toss: Bool,
}

// The caller keeps the round's evidence, since that takes a search.
pub fn Sight.new(round: Round, evidence: Evidence) -> Sight {
  claim result.clue == round.puzzle.clue and result.twin == round.twin
  claim result.timings.map(timing => timing.peg) == round.timed
  claim every timing in result.timings {
    timing.time == caber.time(round.puzzle.hidden, timing.peg)
  }

  claim result.findings.map(finding => finding.slot) == round.drilled
  claim every finding in result.findings {
    finding.pounds == round.puzzle.hidden[finding.slot]
      and finding.pounds == result.twin[finding.slot]
  }

  claim result.hint == round.hint
  claim result.suspects == evidence.suspects.size and result.located == evidence.located()
  claim identical(result.advice, evidence.advice(round.twin))
  claim result.can_toss == (not round.is_tossed and round.puzzle.clue.allows(round.twin))

  Sight {
    clue: round.puzzle.clue,
    twin: round.twin,
    timings: round.timed.map(peg => Timing { peg, time: caber.time(round.puzzle.hidden, peg) }),
    findings: round.drilled.map(slot => Finding { slot, pounds: round.puzzle.hidden[slot] }),
    hint: round.hint,
    suspects: evidence.suspects.size,
    located: evidence.located(),
    advice: evidence.advice(round.twin),
    can_toss: round.can_toss(),
  }
}

pub fn Sight.has_timed(self, peg: Peg) -> Bool { @timings.any(timing => timing.peg == peg) }

pub fn Sight.has_drilled(self, slot: Slot) -> Bool {
  @findings.any(finding => finding.slot == slot)
}

pub fn Sight.drilled_plugs(self) -> Int { @findings.count(finding => finding.pounds > 0) }

pub fn Sight.offers_hint(self) -> Bool {
  @hint is none and @timings.size >= 2 and @drilled_plugs() < @clue.plugs
}

// Two logs that have the same clue, times, drillings and hint look just alike, whatever else is
// hidden in them.
pub proof fn the_plugs_stay_hidden(one: Round, other: Round, of_one: Evidence, of_other: Evidence) {
  require of_one.is_about(one.puzzle, one.timed, one.drilled)
  require of_other.is_about(other.puzzle, other.timed, other.drilled)
  require not one.is_tossed, not other.is_tossed
  require one.puzzle.clue == other.puzzle.clue, one.twin == other.twin, one.hint == other.hint
  require one.timed == other.timed, one.drilled == other.drilled
  require every slot in one.drilled { one.puzzle.hidden[slot] == other.puzzle.hidden[slot] }
  require every peg in one.timed {
    caber.time(one.puzzle.hidden, peg) == caber.time(other.puzzle.hidden, peg)
  }

  claim one.prices() == other.prices()
  claim if Sight(one, of_one) returns seen {
    if Sight(other, of_other) returns also_seen { identical(seen, also_seen) }
  }

  evidence.follows_from_what_was_found(of_one, of_other, one.twin)
}
