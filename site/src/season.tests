import ./loading { Pounds, Slot }

type Step = pour(Slot, Pounds) | time(Peg) | drill(Slot) | ask | toss

// Log 1 is the same in both orders.
const dealt = dealer.deal(:novice, 1, :new_order)
const untouched = Progress { order: :old_order }

test "a round that's saved after any moves is resumed just as it was" (moves: List<Step>) {
  var round = Round(dealt)
  for move in moves {
    match move {
      :pour(slot, pounds) => round.set_plug(slot, pounds)
      :time(peg) => round.record_time(peg)
      :drill(slot) => round.drill(slot)
      :ask => round.ask_for_hint()
      :toss => round.toss()
    }

    saved = json.decode<Progress>(json.encode(untouched.keeping(round)))
    expect saved.resume(dealt) == round
  }
}

test "a save that claims an impossible toss is resumed before the toss" {
  round = Progress { ..untouched, timed: [:a, :a], is_tossed: true }.resume(dealt)
  expect not round.is_tossed and round.timed == [Peg.a]
}

test "a log that hasn't been tossed can't be left behind" {
  progress = Progress { results: [false], twin: dealt.hidden, order: :old_order }
  expect progress.after(:next_log, dealt) == progress
  tossed = Progress { ..progress, is_tossed: true }
  expect tossed.after(:next_log, dealt)
    == Progress { results: [false, true], earned: [10], order: :new_order }
}

test "a move on a log of one order doesn't touch the same number's log in the other" {
  saved = Progress { results: [true], order: :old_order }
  var season = Season { levels: Map.of([Level.novice], level => (level, saved)) }
  season.make(:set_plug(0, 1), Deal(:novice, 2, :new_order))
  expect season.progress(:novice) == saved
}

test "a log can't be drilled until it has been timed" {
  expect untouched.after(:drill(4), dealt) == untouched
  expect Progress { ..untouched, timed: [:a] }.after(:drill(4), dealt).drilled == [4]
}

test "an edited save can't make a drilling or a hint lie" {
  round =
    Progress { ..untouched, timed: [:a], drilled: [4, 4], is_hinted: true, hint: 0 }.resume(dealt)
  expect round.drilled == [4] and round.twin[4] == 7 and round.hint == 4
}

// The owner's rules for one log, kept as a running account.
data Account { worth: Int = 10, pegs: List<Peg> = [], holes: List<Slot> = [], hint: Slot? = none }

fn Account.charge(edit self, price: Int) { @worth = max(@worth - price, 1) }

type Turn = load(Slot, Pounds) | empty | hang(Peg) | bore(Slot) | hint

const amateur = Deal(:amateur, 1, :new_order)

test "the points agree with a running account, even if every move is made twice" (
  turns: List<Turn>,
  is_careful: Bool,
) {
  hidden = amateur.puzzle.hidden
  var season = Season(), account = Account {}
  for turn in turns {
    make_twice(edit season, match turn {
      :load(slot, pounds) => :set_plug(slot, pounds)
      :empty => :empty_twin
      :hang(peg) => :record_time(peg)
      :bore(slot) => :drill(slot)
      :hint => :ask_for_hint
    })

    match turn {
      :hang(peg) if not account.pegs.has(peg) => {
        if not account.pegs.is_empty() { account.charge(1) }
        account.pegs.push(peg)
      }
      :bore(slot) if not account.pegs.is_empty() and not account.holes.has(slot) => {
        account.charge(2)
        account.holes.push(slot)
      }
      :hint if account.hint is none => {
        plugged: List<Slot> = [5, 6]
        account.hint = plugged.first_where(slot => not account.holes.has(slot))
        if account.hint is not none { account.charge(1) }
      }
      else => {}
    }

    round = season.progress(:amateur).resume(amateur.puzzle)
    expect round.worth() == account.worth and round.hint == account.hint
    expect round.drilled == account.holes
      and account.holes.all(slot => round.twin[slot] == hidden[slot])
  }

  // The wrong twin can be made only if neither of its wrong slots is locked.
  guess: Loading = if is_careful or account.holes.has(5) or account.holes.has(6) {
    hidden
  } else {
    [0, 0, 0, 0, 0, 4, 5, 0, 0]
  }

  for slot, pounds in guess { make_twice(edit season, :set_plug(slot, pounds)) }
  for move in [Move.toss(guess), :next_log] { make_twice(edit season, move) }
  expect season.progress(:amateur).earned.map(earned => Int(earned))
    == [if guess == hidden { account.worth } else { 0 }]
}

// Two tabs make the same move, and each reads the save afresh.
fn make_twice(edit season: Season, move: Move) {
  for _ in 0..2 {
    season.make(move, amateur)
    season = json.decode<Season>(json.encode(season))
  }
}
