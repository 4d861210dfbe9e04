import ./loading { Pounds, Slot }

type Step = pour(Slot, Pounds) | time(Peg) | drill(Slot) | ask | toss

const dealt = puzzle.deal(:novice, 1, :new_order)

test "a round that's saved after any moves is resumed just as it was" (moves: List<Step>) {
  var round = Round(dealt)
  for move in moves {
    match move {
      :pour(slot, pounds) => round.set_plug(slot, pounds)
      :time(peg) => round.record_time(peg)
      :drill(slot) => round.drill(slot)
      :ask => round.ask_for_hint()
      :toss => round.toss()
    }

    saved = json.decode<Progress>(json.encode(Progress {}.keeping(round)))
    expect saved.resume(dealt) == round
  }
}

test "a save that claims an impossible toss is resumed before the toss" {
  round = Progress { timed: [:a, :a], is_tossed: true }.resume(dealt)
  expect not round.is_tossed and round.timed == [Peg.a]
}

test "a log that hasn't been tossed can't be left behind" {
  progress = Progress { results: [false], twin: dealt.hidden }
  expect progress.after(:next_log, dealt) == progress
  tossed = Progress { ..progress, is_tossed: true }
  expect tossed.after(:next_log, dealt) == Progress { results: [false, true], order: :new_order }
}

test "a move on a log of one order doesn't touch the same number's log in the other" {
  saved = Progress { results: [true], order: :old_order }
  var season = Season { levels: Map.of([Level.novice], level => (level, saved)) }
  season.make(:set_plug(0, 1), Deal(:novice, 2, :new_order))
  expect season.progress(:novice) == saved
}

test "a log can't be drilled until it has been timed" {
  expect Progress {}.after(:drill(4), dealt) == Progress {}
  expect Progress { timed: [:a] }.after(:drill(4), dealt).drilled == [4]
}

test "an edited save can't make a drilling or a hint lie" {
  round = Progress { timed: [:a], drilled: [4, 4], is_hinted: true, hint: 0 }.resume(dealt)
  expect round.drilled == [4] and round.twin[4] == 7 and round.hint == 4
}
