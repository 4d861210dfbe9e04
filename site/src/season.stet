// What's saved in the browser: the level that's showing, and how far the player is in each.
import json { Json }
import ./caber { Peg }
import ./dealer { Deal, Order }
import ./level { Level }
import ./loading { Loading, Slot }
import ./move { Move, apply, leads_to }
import ./points { Points }
import ./puzzle { Puzzle }
import ./round { Round }

// A save that can't be read gives way to a new game, or to the one that a tab already had open. The
// player gets a different message for each.
pub type UnreadSaveMessage = new_game | open_game

// `owed_message` is there if this game took the place of such a save, and the player has yet to
// make a move in sight of the message.
pub type Season {
  pub readonly level: Level = :novice,
  levels: Map<Level, Progress> = Map(),
  pub readonly owed_message: UnreadSaveMessage? = none,
}
  // This binds every method, including one that's added later, but not a plain function.
  claim every method { @may_follow(old self) }

pub Season is Json { owed_message as "untold" }

pub fn Season.new() -> Season { Season {} }

pub fn Season.progress(self, level: Level) -> Progress {
  @levels.get(level) else fresh_log_after([], [])
}

// In each level, a log that hasn't been tossed stays the current one, keeps its timings, its
// drillings and its hint, and isn't scored. One that has been tossed stays just as it is, or else
// is scored once and truly, and the next starts afresh in the new order.
pub spec fn Season.may_follow(self, earlier: Season) -> Bool {
  every level in Level.all {
    (was, now) = (earlier.progress(level), @progress(level))
    dealt = dealer.deal(level, was.results.size + 1, was.order)
    round = was.resume(dealt)
    if round.is_tossed {
      now == was
        or (now.results == was.results + [round.twin == dealt.hidden]
          and now.earned == was.earned + [round.earned()]
          and now.is_fresh())
    } else {
      now.results == was.results
        and now.earned == was.earned
        and now.order == was.order
        and if now.resume(dealt) returns later { later.remembers(round) }
    }
  }
}

// Makes a move on the log that the player was looking at. Their tab may have missed what another
// did, so a move on a log that has since been left behind changes no log or score.
pub fn Season.make(edit self, move: Move, seen: Deal) {
  // Nobody is taken out of the level that they're playing, unless they choose another.
  claim @level == if move is :choose_level(chosen) { chosen } else { seen.level }
  claim every other in Level.all {
    other == seen.level or @progress(other) == old @progress(other)
  }

  spec was = old @progress(seen.level)
  claim @progress(seen.level)
    == if was.log_number() == seen.number and was.order == seen.order {
      was.after(move, seen.puzzle)
    } else {
      was
    }

  @level = if move is :choose_level(chosen) { chosen } else { seen.level }
  progress = @progress(seen.level)
  if progress.log_number() == seen.number and progress.order == seen.order {
    @levels[seen.level] = progress.after(move, seen.puzzle)
  }
}

pub fn Season.set_owed_message(edit self, message: UnreadSaveMessage?) {
  claim @level == old @level and identical(@levels, old @levels)

  @owed_message = message
}

// `results` says whether each earlier log was won, and `earned` has the points for each that was
// finished since there have been points. The rest is about the current log.
//
// These fields are written to the browser in this order. The hint takes two of them, since older
// pages know only `is_hinted`. `keeping` writes both, and `hinted_slot` reads them.
pub data Progress {
  results: List<Bool> = [],
  twin: Loading = loading.bare(),
  timed: List<Peg> = [],
  is_hinted: Bool = false,
  is_tossed: Bool = false,
  // A save that doesn't say was written before there was a new order.
  order: Order = :old_order,
  drilled: List<Slot> = [],
  hint: Slot? = none,
  earned: List<Points> = [],
}

pub Progress is Json

// The defaults are those of an untouched log, except for the order, whose default is for old saves.
fn fresh_log_after(results: List<Bool>, earned: List<Points>) -> Progress {
  Progress { results, earned, order: :new_order }
}

pub fn Progress.log_number(self) -> Int { @results.size + 1 }

spec fn Progress.is_fresh(self) -> Bool {
  @twin.all(pounds => pounds == 0)
    and @timed.is_empty()
    and @drilled.is_empty()
    and not @is_hinted
    and @hint is none
    and not @is_tossed
    and @order == :new_order
}

// This makes the saved moves again, so a save that has been edited can't break a round's rules.
pub fn Progress.resume(self, puzzle: Puzzle) -> Round {
  claim identical(result.puzzle, puzzle)
  claim every slot: Slot {
    result.twin[slot] == if @drilled.has(slot) { puzzle.hidden[slot] } else { @twin[slot] }
  }

  claim result.is_tossed == (@is_tossed and puzzle.clue.allows(result.twin))
  claim every peg in Peg.all { result.timed.has(peg) == @timed.has(peg) }
  claim if @timed.all_distinct(peg => peg) { result.timed == @timed }
  claim every slot: Slot { result.drilled.has(slot) == @drilled.has(slot) }
  claim if @drilled.all_distinct(slot => slot) { result.drilled == @drilled }
  claim if not @is_hinted {
    result.hint is none
  } else if @hint is some(slot) and puzzle.hidden[slot] > 0 {
    result.hint == slot
  } else {
    result.hint == Round(puzzle).undrilled_plug()
  }

  var round = Round(puzzle)
  for slot, pounds in @twin { round.set_plug(slot, pounds) }
  for peg in @timed { round.record_time(peg) }
  if @hinted_slot(puzzle) is some(slot) { round.give_hint(slot) }
  for slot in @drilled { round.drill(slot) }
  if @is_tossed { round.toss() }
  round
}

// A save from before there was drilling doesn't name the slot, and an edited one may name an empty
// slot. Both get the hint that was given before drilling, which is the plug nearest the tip.
fn Progress.hinted_slot(self, puzzle: Puzzle) -> Slot? {
  if not @is_hinted { return none }
  if @hint is some(slot) and puzzle.hidden[slot] > 0 { return slot }
  Round(puzzle).undrilled_plug()
}

fn Progress.keeping(self, round: Round) -> Progress {
  Progress {
    ..self,
    twin: round.twin,
    timed: round.timed,
    drilled: round.drilled,
    is_hinted: round.hint is not none,
    hint: round.hint,
    is_tossed: round.is_tossed,
  }
}

// The page rebuilds its round from the save after every move, and gets back the very same one.
pub proof fn a_kept_round_resumes(progress: Progress, round: Round) {
  claim identical(progress.keeping(round).resume(round.puzzle), round)
}

// The only way on to the next log is to toss this one.
fn Progress.after(self, move: Move, puzzle: Puzzle) -> Progress {
  spec was = @resume(puzzle)
  claim if was.is_tossed and move is :next_log {
    result.results == @results + [was.twin == puzzle.hidden]
      and result.earned == @earned + [was.earned()]
      and result.is_fresh()
  }

  claim if was.is_tossed and move is not :next_log { result == self }
  claim if not was.is_tossed {
    result.results == @results
      and result.earned == @earned
      and result.order == @order
      and if result.resume(puzzle) returns now { leads_to(move, was, now) }
  }

  var round = @resume(puzzle)
  if round.is_tossed {
    if move is not :next_log { return self }
    return fresh_log_after(@results + [round.is_won()], @earned + [round.earned()])
  }

  apply(move, edit round)
  proof a_kept_round_resumes(self, round)
  @keeping(round)
}
