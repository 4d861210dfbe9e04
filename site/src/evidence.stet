// What the clue, the times and the drillings say about a log, and what the player might do next.
import ./caber { Peg }
import ./loading { Loading, Slot }
import ./puzzle { Puzzle }

// The suspects are the loadings that the clue, the times and the drillings all allow.
pub type Evidence {
  puzzle: Puzzle,
  timed: List<Peg>,
  drilled: List<Slot>,
  pub readonly suspects: List<Loading>,
}
  claim every guess: Loading {
    @suspects.has(guess)
      == (@puzzle.clue.allows(guess)
        and keeps_time(@puzzle, @timed, guess)
        and matches_drillings(@puzzle, @drilled, guess))
  }
  // The evidence never rules out the truth.
  claim @suspects.has(@puzzle.hidden)
  claim @suspects.all_distinct(guess => guess)

pub fn Evidence.new(puzzle: Puzzle, timed: List<Peg>, drilled: List<Slot>) -> Evidence {
  claim result.is_about(puzzle, timed, drilled)

  suspects = puzzle.clue.loadings()
    .filter(guess => matches_drillings(puzzle, drilled, guess) and keeps_time(puzzle, timed, guess))
  Evidence { puzzle, timed, drilled, suspects }
}

pub spec fn Evidence.is_about(self, puzzle: Puzzle, timed: [Peg], drilled: [Slot]) -> Bool {
  identical(@puzzle, puzzle) and @timed == timed and @drilled == drilled
}

// Whether a loading swings in the log's own time from each of these pegs.
fn keeps_time(puzzle: Puzzle, timed: [Peg], guess: Loading) -> Bool {
  claim result == every peg in timed { caber.time(guess, peg) == caber.time(puzzle.hidden, peg) }

  timed.all(peg => caber.time(guess, peg) == caber.time(puzzle.hidden, peg))
}

// Whether a loading has the log's own pounds in each of these slots.
fn matches_drillings(puzzle: Puzzle, drilled: [Slot], guess: Loading) -> Bool {
  claim result == every slot in drilled { guess[slot] == puzzle.hidden[slot] }

  drilled.all(slot => guess[slot] == puzzle.hidden[slot])
}

// The clue, the times and the drillings leave nothing but the truth.
spec fn Evidence.is_conclusive(self) -> Bool {
  every guess: Loading {
    if @puzzle.clue.allows(guess)
        and keeps_time(@puzzle, @timed, guess)
        and matches_drillings(@puzzle, @drilled, guess) {
      guess == @puzzle.hidden
    }
  }
}

// The log can be placed on the chart once it has two curves, and only one suspect is on them.
pub fn Evidence.located(self) -> Loading? {
  claim result is none or result == @puzzle.hidden
  claim (result is not none) == (@timed.size >= 2 and @is_conclusive())

  if @timed.size >= 2 and @suspects.size == 1 { @suspects[0] } else { none }
}

// In `steer`, the numbers are how many inches the log's balance and spread exceed the twin's by.
pub type Advice =
  | time_a_peg
  | time_another_peg
  | steer(balance: F64, spread: F64)
  | mind_the_clue
  | rule_out(others: Int)
  | toss_it

pub fn Evidence.advice(self, twin: Loading) -> Advice {
  require matches_drillings(@puzzle, @drilled, twin)

  // Nobody is told to spend their one toss on a wrong answer.
  claim if result is :toss_it { twin == @puzzle.hidden }
  claim (result is :toss_it) == (@timed.size >= 1 and @is_conclusive() and twin == @puzzle.hidden)
  claim (result is :time_a_peg) == @timed.is_empty()
  claim if result is :rule_out(others) { @suspects.has(twin) and 0 < others == @suspects.size - 1 }
  claim if result is :mind_the_clue {
    keeps_time(@puzzle, @timed, twin) and not @puzzle.clue.allows(twin)
  }

  claim if result is :steer(_, _) { not keeps_time(@puzzle, @timed, twin) }

  // Nobody is sent to another peg once the log has been ringed.
  claim if result is :time_another_peg | :rule_out(_) { @located() is none }

  if @timed.is_empty() { return :time_a_peg }
  if @suspects.has(twin) {
    return if @suspects.size == 1 { :toss_it } else { :rule_out(@suspects.size - 1) }
  }

  found = @located() else return :time_another_peg
  if keeps_time(@puzzle, @timed, twin) { return :mind_the_clue }
  (goal, now) = (caber.body_of(found), caber.body_of(twin))
  :steer(goal.balance() - now.balance(), goal.spread() - now.spread())
}

// Nobody has to guess. Once every peg has been timed, the log is ringed, the right twin is told to
// toss, and no twin is sent to look for another peg.
pub proof fn six_pegs_settle_it(evidence: Evidence, twin: Loading) {
  require every peg in Peg.all { evidence.timed.has(peg) }
  require matches_drillings(evidence.puzzle, evidence.drilled, twin)
  claim evidence.located() == evidence.puzzle.hidden
  claim evidence.advice(evidence.puzzle.hidden) is :toss_it
  claim evidence.advice(twin) is :toss_it | :steer(_, _) | :mind_the_clue
}

// The evidence says the same of any two logs that have the same clue, times and drillings.
pub proof fn follows_from_what_was_found(one: Evidence, other: Evidence, twin: Loading) {
  require one.puzzle.clue == other.puzzle.clue, one.timed == other.timed
  require every peg in one.timed {
    caber.time(one.puzzle.hidden, peg) == caber.time(other.puzzle.hidden, peg)
  }

  require one.drilled == other.drilled
  require every slot in one.drilled {
    one.puzzle.hidden[slot] == twin[slot] and other.puzzle.hidden[slot] == twin[slot]
  }

  claim one.suspects.size == other.suspects.size
  claim one.located() == other.located()
  claim identical(one.advice(twin), other.advice(twin))

  pigeonhole(one.suspects, guess => guess, other.suspects)
  pigeonhole(other.suspects, guess => guess, one.suspects)
}
