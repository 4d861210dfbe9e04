import ./clue { Clue }

// The log has 5 lb in its sixth slot and 4 lb in its seventh.
fn new_round() -> Round {
  clue = Clue { plugs: 2, lead: 9 }
  Round(puzzle.first_fair(clue, [[0, 0, 0, 0, 0, 5, 4, 0, 0]]) else panic("that log is fair"))
}

test "the right plugs win, but only once they're tossed" {
  var round = new_round()
  round.set_plug(5, 5)
  round.set_plug(6, 4)
  expect not round.is_won()
  round.toss()
  expect round.is_won()
}

test "a twin can't be tossed until it fits the clue" {
  var round = new_round()
  round.set_plug(5, 9)
  round.toss()
  expect not round.is_tossed
}

test "a wrong answer can't be mended after the toss" {
  var round = new_round()
  round.set_plug(5, 4)
  round.set_plug(6, 5)
  round.toss()
  round.set_plug(5, 5)
  round.set_plug(6, 4)
  round.toss()
  expect round.is_tossed and not round.is_won()
}

test "a peg that's timed twice is noted once" {
  var round = new_round()
  for peg in [Peg.d, Peg.a, Peg.d] { round.record_time(peg) }
  expect round.timed == [Peg.d, Peg.a]
}

test "a slot is drilled once, and the twin keeps what was found" {
  var round = new_round()
  round.set_plug(0, 3)
  for slot in [6, 0, 6] { round.drill(slot) }
  for slot in [0, 1, 6] { round.set_plug(slot, 9) }
  expect round.drilled == [6, 0] and round.twin == [0, 9, 0, 0, 0, 0, 4, 0, 0]
}

test "the hint passes over a drilled plug, and never changes" {
  var round = new_round()
  round.drill(5)
  round.ask_for_hint()
  expect round.hint == 6
  round.drill(6)
  round.ask_for_hint()
  expect round.hint == 6
}

test "there's no hint once every plug has been drilled, and no drilling after the toss" {
  var round = new_round()
  for slot in [5, 6] { round.drill(slot) }
  round.ask_for_hint()
  round.toss()
  round.drill(0)
  expect round.is_won() and round.hint is none and round.drilled == [5, 6]
}
