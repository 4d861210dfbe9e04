// The state that the whole page shares. It all follows from the saved season, so a reload or a
// second tab shows the same round, and doesn't give a second toss.
import storage
import ./caber { Peg }
import ./evidence { Evidence }
import ./loading { Pounds, Slot, slot_count }
import ./puzzle { Level }
import ./round { Round }
import ./season { Progress, Season }

live saved = storage.slot("loaded-caber", Season {})
live progress = @saved.value.progress()

pub live level = @saved.value.level
pub live log_number = @progress.log_number()
pub live results = @progress.results

// These stay the same while the twin is loaded, so the searches aren't run again for each pound.
live dealt = puzzle.deal(@level, @log_number)
live timed = @round.timed
pub live allowed = @dealt.clue.loadings()
pub live evidence = Evidence(@dealt, @timed)

pub live round = @progress.resume(@dealt)
pub live original_body = caber.body_of(@dealt.hidden)
pub live twin_body = caber.body_of(@round.twin)

// The slot that the pointer or the focus is on.
pub var pointed_slot: Slot? = none

pub fn point_at(slot: Slot?) { @pointed_slot = slot }

pub fn record_time(peg: Peg) { play(round => round.record_time(peg)) }

pub fn set_plug(slot: Slot, pounds: Pounds) { play(round => round.set_plug(slot, pounds)) }

pub fn empty_twin() {
  play(round => {
    for slot in 0..slot_count { round.set_plug(slot, 0) }
  })
}

pub fn ask_for_hint() { play(round => round.ask_for_hint()) }

pub fn toss() { play(round => round.toss()) }

pub fn next_log() { save(@progress.after(@round)) }

pub fn choose_level(chosen: Level) { @saved.change(it => it.level = chosen) }

fn play(move: fn(edit Round)) {
  var changed = copy @round
  move(edit changed)
  save(@progress.keeping(changed))
}

fn save(newest: Progress) {
  current = @level
  @saved.change(it => it.levels[current] = copy newest)
}
