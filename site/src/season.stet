// What's saved in the browser: the level that's showing, and how far the player is in each.
import json { Json }
import ./caber { Peg }
import ./loading { Loading }
import ./puzzle { Level, Puzzle }
import ./round { Round }

pub data Season { level: Level = :novice, levels: Map<Level, Progress> = Map() }
pub Season is Json

pub fn Season.progress(self) -> Progress { @levels.get(@level) else Progress {} }

// `results` says whether each earlier log was won, and the rest is about the current one.
pub data Progress {
  results: List<Bool> = [],
  twin: Loading = loading.bare(),
  timed: List<Peg> = [],
  is_hinted: Bool = false,
  is_tossed: Bool = false,
}

pub Progress is Json

pub fn Progress.log_number(self) -> Int { @results.size + 1 }

// This makes the saved moves again, so a save that has been edited can't break a round's rules.
pub fn Progress.resume(self, puzzle: Puzzle) -> Round {
  claim identical(result.puzzle, puzzle) and result.twin == @twin and result.is_hinted == @is_hinted
  claim result.is_tossed == (@is_tossed and puzzle.clue.allows(@twin))
  claim every peg in Peg.all { result.timed.has(peg) == @timed.has(peg) }
  claim if @timed.all_distinct(peg => peg) { result.timed == @timed }

  var round = Round(puzzle)
  for slot, pounds in @twin { round.set_plug(slot, pounds) }
  for peg in @timed { round.record_time(peg) }
  if @is_hinted { round.ask_for_hint() }
  if @is_tossed { round.toss() }
  round
}

pub fn Progress.keeping(self, round: Round) -> Progress {
  Progress {
    results: @results,
    twin: round.twin,
    timed: round.timed,
    is_hinted: round.is_hinted,
    is_tossed: round.is_tossed,
  }
}

// The page rebuilds its round from the save after every move, and gets back the very same one.
pub proof fn a_kept_round_resumes(progress: Progress, round: Round) {
  claim identical(progress.keeping(round).resume(round.puzzle), round)
}

// The only way on to the next log is to toss this one.
pub fn Progress.after(self, round: Round) -> Progress {
  if round.is_tossed { Progress { results: @results + [round.is_won()] } } else { self }
}
