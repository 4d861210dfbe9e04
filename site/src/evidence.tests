import ./clue { Clue }
import ./dealer

const hidden: Loading = [0, 0, 0, 0, 0, 5, 4, 0, 0]

fn after(timed: List<Peg>) -> Evidence {
  dealt = puzzle.first_fair(Clue { plugs: 2, lead: 9 }, [hidden]) else panic("that log is fair")
  Evidence(dealt, timed, [])
}

test "the times narrow the suspects down to the log itself" {
  expect after([]).suspects.size == 288
  expect after(Peg.all).suspects == [hidden]
}

test "the advice leads from the first peg to the toss" {
  bare = loading.bare()
  expect after([]).advice(hidden) == :time_a_peg
  expect after([:a]).advice(bare) == :time_another_peg
  expect after([:a, :c]).advice(bare) is :steer(balance, spread)
    and balance.is_near(2.348, 0.001)
    and spread.is_near(-3.25, 0.01)
  expect after([:a, :c]).advice(hidden) == :toss_it
}

test "a twin that keeps time isn't called right while another loading does too" {
  dealt = dealer.deal(:champion, 1, :new_order)
  evidence = Evidence(dealt, [Peg.b], [])
  expect evidence.suspects.size == 5
  expect evidence.suspects.all(twin => evidence.advice(twin) == :rule_out(4))
}

test "a twin that keeps time with the wrong number of plugs is sent back to the clue" {
  // Adding 1, -3, 3 and -1 lb to four slots in a row changes no weight, balance or spread.
  dealt = puzzle.first_fair(Clue { plugs: 2, lead: 6 }, [[0, 5, 0, 1, 0, 0, 0, 0, 0]])
  evidence = Evidence(dealt else panic("that log is fair"), Peg.all, [])
  expect evidence.advice([1, 2, 3, 0, 0, 0, 0, 0, 0]) == :mind_the_clue
}

test "drillings rule loadings out and can settle a log, but the ring needs two timings" {
  dealt = dealer.deal(:champion, 1, :new_order)
  expect Evidence(dealt, [:a], []).advice(dealt.hidden) == :rule_out(3)
  expect Evidence(dealt, [:a], [8]).advice(dealt.hidden) == :rule_out(1)
  settled = Evidence(dealt, [:a], [8, 6])
  expect settled.advice(dealt.hidden) == :toss_it and settled.located() is none
}

test "a drilling can ring a log that two timings left open" {
  dealt = dealer.deal(:novice, 17, :old_order)
  plugged = dealt.hidden.find_where(pounds => pounds > 0) else panic("it has a plug")
  expect Evidence(dealt, [:b, :e], []).located() is none
  expect Evidence(dealt, [:b, :e], [plugged]).located() == dealt.hidden
}
