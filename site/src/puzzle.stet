// What makes a log fair. Its pegs have to tell it apart from every other loading that its clue
// allows, and its toss has to show each of them up. No other log can be made into a puzzle.
import ./caber { Peg }
import ./clue { Clue }
import ./loading { Loading }
import ./toss

// Two times are told apart if they differ by this many milliseconds, which is easy to see on a
// stopwatch that shows thousandths.
const clear_difference = 10

pub type Puzzle { pub readonly clue: Clue, pub readonly hidden: Loading }
  claim @clue.allows(@hidden)
  // Every other allowed loading is at least a hundredth of a second out, from some peg.
  claim every other: Loading {
    if @clue.allows(other) and other != @hidden {
      any peg in Peg.all {
        (caber.time(@hidden, peg) - caber.time(other, peg)).abs() >= 10
      }
    }
  }
  // And if it were tossed, it would be seen to part ways.
  claim every other: Loading {
    if @clue.allows(other) and other != @hidden {
      toss.part_ways(caber.body_of(@hidden), caber.body_of(other))
    }
  }

pub spec fn differ_clearly(one: Loading, other: Loading) -> Bool {
  opaque

  any peg in Peg.all { (caber.time(one, peg) - caber.time(other, peg)).abs() >= 10 }
}

pub spec fn is_fair(clue: Clue, hidden: Loading) -> Bool {
  clue.allows(hidden) and every other: Loading {
    if clue.allows(other) and other != hidden {
      differ_clearly(hidden, other) and toss.part_ways(caber.body_of(hidden), caber.body_of(other))
    }
  }
}

fn are_told_apart(one: Loading, other: Loading) -> Bool {
  claim result == differ_clearly(one, other)

  Peg.all.any(peg => (caber.time(one, peg) - caber.time(other, peg)).abs() >= clear_difference)
}

// Why a log is unfair, given the other loadings that its clue allows.
pub type Flaw = swings_like(Loading) | tumbles_like_another

// Fails with the log's flaw, if it has one.
pub fn Puzzle.new(clue: Clue, hidden: Loading) -> Puzzle {
  require clue.allows(hidden)
  claim succeeds == is_fair(clue, hidden)
  claim if succeeds { result.clue == clue and result.hidden == hidden }

  if find_flaw(clue, clue.loadings(), hidden) is some(flaw) { fail flaw }
  Puzzle { clue, hidden }
}

// Makes a puzzle of the first of the proposals that's fair.
pub fn first_fair(clue: Clue, proposals: [Loading]) -> Puzzle? {
  claim if result is some(puzzle) { puzzle.clue == clue and proposals.has(puzzle.hidden) }
  claim (result is none) == every proposal in proposals { not is_fair(clue, proposal) }
  claim if result is some(puzzle) {
    every i, proposal in proposals {
      if is_fair(clue, proposal) { proposals[..=i].has(puzzle.hidden) }
    }
  }

  allowed = clue.loadings()
  hidden = try proposals.first_where(
    proposal => clue.allows(proposal) and find_flaw(clue, allowed, proposal) is none
  )
  Puzzle { clue, hidden }
}

// The caller lists the allowed loadings, so that it can try many logs against one list.
fn find_flaw(clue: Clue, allowed: [Loading], hidden: Loading) -> Flaw? {
  proved require every other: Loading { allowed.has(other) == clue.allows(other) }
  claim if clue.allows(hidden) { (result is none) == is_fair(clue, hidden) }
  claim if result is some(:swings_like(other)) {
    clue.allows(other) and other != hidden and not differ_clearly(hidden, other)
  } else {
    every other: Loading {
      if clue.allows(other) and other != hidden { differ_clearly(hidden, other) }
    }
  }

  if allowed.first_where(other => other != hidden and not are_told_apart(hidden, other))
      is some(alike) {
    return :swings_like(alike)
  }

  if toss_shows_up(hidden, allowed.filter(other => other != hidden)) { return none }
  :tumbles_like_another
}

fn toss_shows_up(hidden: Loading, others: [Loading]) -> Bool {
  claim result
    == every other in others { toss.part_ways(caber.body_of(hidden), caber.body_of(other)) }

  toss.parts_from_all(caber.body_of(hidden), others.map(caber.body_of))
}
