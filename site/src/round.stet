// One log, from the deal to the toss.
import ./caber { Peg }
import ./loading { Loading, Pounds, Slot, slot_count }
import ./puzzle { Puzzle }

// `timed` has the pegs that the log has been hung from, in the order that they were first used.
pub type Round {
  pub readonly puzzle: Puzzle,
  pub readonly twin: Loading = loading.bare(),
  pub readonly timed: List<Peg> = [],
  pub readonly is_hinted: Bool = false,
  pub readonly is_tossed: Bool = false,
}
  // A twin that the clue rules out might tumble just like the log, and so prove a wrong answer.
  claim if @is_tossed { @puzzle.clue.allows(@twin) }
  claim @timed.all_distinct(peg => peg)
  // These bind every move, including one that's added later.
  claim every method { identical(@puzzle, old @puzzle) }
  claim every method {
    if old @is_tossed { identical(self, old self) }
  }

pub fn Round.new(puzzle: Puzzle) -> Round { Round { puzzle } }

// Puts a plug in one of the twin's slots, in place of whatever was there. 0 empties the slot.
pub fn Round.set_plug(edit self, slot: Slot, pounds: Pounds) {
  claim if old @is_tossed { identical(self, old self) } else { @twin[slot] == pounds }
  claim every other in 0..slot_count { other == slot or @twin[other] == old @twin[other] }
  claim identical(self, Round { ..old self, twin: @twin })

  if not @is_tossed { @twin[slot] = pounds }
}

pub fn Round.record_time(edit self, peg: Peg) {
  claim if old @is_tossed or old @timed.has(peg) {
    identical(self, old self)
  } else {
    identical(self, Round { ..old self, timed: old @timed + [peg] })
  }

  if not @is_tossed and not @timed.has(peg) { @timed.push(peg) }
}

// The round as it looks to someone who is waiting for a peg's stopwatch to stop.
pub fn Round.awaiting(self, awaited: Peg?) -> Round {
  claim identical(result, Round { ..self, timed: result.timed })
  claim every peg in Peg.all {
    result.timed.has(peg) == (@timed.has(peg) and awaited != peg)
  }

  claim if awaited is none { result.timed == @timed }

  Round { ..self, timed: @timed.filter(peg => awaited != peg) }
}

pub fn Round.ask_for_hint(edit self) {
  claim identical(self, Round { ..old self, is_hinted: old @is_hinted or not @is_tossed })

  if not @is_tossed { @is_hinted = true }
}

// The hint, once it has been asked for, is a slot that has a plug in it: the nearest to the tip.
pub fn Round.hint(self) -> Slot? {
  claim (result is not none) == (@is_hinted and @puzzle.clue.plugs > 0)
  claim if result is some(slot) {
    @puzzle.hidden[slot] > 0 and every nearer in 0..slot { @puzzle.hidden[nearer] == 0 }
  }

  if not @is_hinted { return none }
  try @puzzle.hidden.find_where(pounds => pounds > 0)
}

pub fn Round.can_toss(self) -> Bool { not @is_tossed and @puzzle.clue.allows(@twin) }

pub fn Round.toss(edit self) {
  claim @is_tossed == (old @is_tossed or @puzzle.clue.allows(@twin))
  claim identical(self, Round { ..old self, is_tossed: @is_tossed })

  if @can_toss() { @is_tossed = true }
}

pub fn Round.is_won(self) -> Bool {
  // Before the toss, this can't be used to try out a twin.
  claim if result { @is_tossed }

  @is_tossed and @twin == @puzzle.hidden
}

spec fn Round.time_apart(self, peg: Peg) -> Int {
  (caber.time(@twin, peg) - caber.time(@puzzle.hidden, peg)).abs()
}

// The peg from which the twin is furthest out of step.
pub fn Round.most_telling_peg(self) -> Peg {
  claim every peg in Peg.all { @time_apart(peg) <= @time_apart(result) }

  // Someone who has lost is never sent to a peg from which the two logs look alike.
  claim if @is_tossed and not @is_won() { @time_apart(result) >= 10 }

  Peg.all.max_by(peg => (caber.time(@twin, peg) - caber.time(@puzzle.hidden, peg)).abs())
    else panic("a log has pegs")
}

// Nobody who has done all that can be done loses, and nobody wins against the evidence.
pub proof fn the_toss_is_fair(round: Round) {
  require round.is_tossed
  claim round.is_won() == every peg in Peg.all {
    caber.time(round.twin, peg) == caber.time(round.puzzle.hidden, peg)
  }
}
