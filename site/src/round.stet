// One log, from the deal to the toss.
import ./caber { Peg }
import ./loading { Loading, Pounds, Slot, slot_count }
import ./points { Points, Prices }
import ./puzzle { Puzzle }

// `timed` has the pegs that the log has been hung from, in the order that they were first used.
// `drilled` is in order too, and `hint` is the slot that the hint named, once it's been given.
pub type Round {
  pub readonly puzzle: Puzzle,
  pub readonly twin: Loading = loading.bare(),
  pub readonly timed: List<Peg> = [],
  pub readonly drilled: List<Slot> = [],
  pub readonly hint: Slot? = none,
  pub readonly is_tossed: Bool = false,
}
  // A twin that the clue rules out might tumble just like the log, and so prove a wrong answer.
  claim if @is_tossed { @puzzle.clue.allows(@twin) }
  claim @timed.all_distinct(peg => peg)
  claim @drilled.all_distinct(slot => slot)
  claim every slot in @drilled { @twin[slot] == @puzzle.hidden[slot] }
  claim if @hint is some(slot) { @puzzle.hidden[slot] > 0 }
  // These bind every move, including one that's added later.
  claim every method { identical(@puzzle, old @puzzle) }
  claim every method {
    if old @is_tossed { identical(self, old self) }
  }
  claim every method { @remembers(old self) }

pub fn Round.new(puzzle: Puzzle) -> Round { Round { puzzle } }

// No timing or drilling has been lost, and nor has the hint been lost or changed, or a point been
// given back.
pub spec fn Round.remembers(self, earlier: Round) -> Bool {
  (earlier.hint is none or @hint == earlier.hint)
    and @worth() <= earlier.worth()
    and every peg in earlier.timed { @timed.has(peg) }
    and every slot in earlier.drilled { @drilled.has(slot) }
}

// Puts a plug in one of the twin's slots, in place of whatever was there. 0 empties the slot.
pub fn Round.set_plug(edit self, slot: Slot, pounds: Pounds) {
  claim if old @is_tossed or old @drilled.has(slot) {
    identical(self, old self)
  } else {
    @twin[slot] == pounds
  }

  claim every other in 0..slot_count { other == slot or @twin[other] == old @twin[other] }
  claim identical(self, Round { ..old self, twin: @twin })

  if not @is_tossed and not @drilled.has(slot) { @twin[slot] = pounds }
}

pub fn Round.record_time(edit self, peg: Peg) {
  claim if old @is_tossed or old @timed.has(peg) {
    identical(self, old self)
  } else {
    identical(self, Round { ..old self, timed: old @timed + [peg] })
  }

  if not @is_tossed and not @timed.has(peg) { @timed.push(peg) }
}

// Finds what's in one of the log's slots, and gives the twin the same for good.
pub fn Round.drill(edit self, slot: Slot) {
  claim if old @is_tossed or old @drilled.has(slot) {
    identical(self, old self)
  } else {
    identical(self, Round { ..old self, twin: @twin, drilled: old @drilled + [slot] })
  }

  claim every other in 0..slot_count { other == slot or @twin[other] == old @twin[other] }

  if @is_tossed or @drilled.has(slot) { return }
  @twin[slot] = @puzzle.hidden[slot]
  @drilled.push(slot)
}

// The round as it looks to someone who is waiting for a peg's stopwatch to stop.
pub fn Round.awaiting(self, awaited: Peg?) -> Round {
  claim identical(result, Round { ..self, timed: result.timed })
  claim every peg in Peg.all {
    result.timed.has(peg) == (@timed.has(peg) and awaited != peg)
  }

  claim if awaited is none { result.timed == @timed }

  Round { ..self, timed: @timed.filter(peg => awaited != peg) }
}

// The plug that's nearest the tip, of those that haven't been drilled.
pub fn Round.undrilled_plug(self) -> Slot? {
  claim if result is some(slot) { @puzzle.hidden[slot] > 0 and not @drilled.has(slot) }
  claim every slot: Slot {
    if @puzzle.hidden[slot] > 0 and not @drilled.has(slot) {
      result is some(found) and found <= slot
    }
  }

  for slot in 0..slot_count {
    if @puzzle.hidden[slot] > 0 and not @drilled.has(slot) { return slot }
  }

  none
}

pub fn Round.ask_for_hint(edit self) {
  claim if old @is_tossed or old @hint is not none {
    identical(self, old self)
  } else {
    identical(self, Round { ..old self, hint: old @undrilled_plug() })
  }

  if @undrilled_plug() is some(slot) { @give_hint(slot) }
}

// A round gets one hint, and it has to be true.
pub fn Round.give_hint(edit self, slot: Slot) {
  claim if old @is_tossed or old @hint is not none or @puzzle.hidden[slot] == 0 {
    identical(self, old self)
  } else {
    identical(self, Round { ..old self, hint: slot })
  }

  if not @is_tossed and @hint is none and @puzzle.hidden[slot] > 0 { @hint = slot }
}

pub fn Round.can_toss(self) -> Bool { not @is_tossed and @puzzle.clue.allows(@twin) }

pub fn Round.toss(edit self) {
  claim @is_tossed == (old @is_tossed or @puzzle.clue.allows(@twin))
  claim identical(self, Round { ..old self, is_tossed: @is_tossed })

  if @can_toss() { @is_tossed = true }
}

pub fn Round.is_won(self) -> Bool {
  // Before the toss, this can't be used to try out a twin.
  claim if result { @is_tossed }

  @is_tossed and @twin == @puzzle.hidden
}

pub fn Round.worth(self) -> Points {
  claim result == max(1, 10 - max(@timed.size - 1, 0) - 2 * @drilled.size - Int(@hint is not none))

  points.worth(@timed.size, @drilled.size, @hint is not none)
}

pub fn Round.prices(self) -> Prices {
  claim result.worth == @worth()

  Prices(@timed.size, @drilled.size, @hint is not none)
}

pub fn Round.earned(self) -> Points {
  claim result == if @is_tossed and @twin == @puzzle.hidden { @worth() } else { 0 }

  if @is_won() { @worth() } else { 0 }
}

spec fn Round.time_apart(self, peg: Peg) -> Int {
  (caber.time(@twin, peg) - caber.time(@puzzle.hidden, peg)).abs()
}

// The peg from which the twin is furthest out of step.
pub fn Round.most_telling_peg(self) -> Peg {
  claim every peg in Peg.all { @time_apart(peg) <= @time_apart(result) }

  // Someone who has lost is never sent to a peg from which the two logs look alike.
  claim if @is_tossed and not @is_won() { @time_apart(result) >= 10 }

  Peg.all.max_by(peg => (caber.time(@twin, peg) - caber.time(@puzzle.hidden, peg)).abs())
    else panic("a log has pegs")
}

// Nobody who has done all that can be done loses, and nobody wins against the evidence.
pub proof fn the_toss_is_fair(round: Round) {
  require round.is_tossed
  claim round.is_won() == every peg in Peg.all {
    caber.time(round.twin, peg) == caber.time(round.puzzle.hidden, peg)
  }
}
