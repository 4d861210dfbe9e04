// The log, and how it swings. Lengths are inches from its thin end, the tip, and weights are
// pounds.
//
// Everything here depends on a loading and nothing else. It isn't told whether that's the
// original's or the twin's, so it can't treat them differently.
import json { Json }
import ./loading { Loading, Slot, slot_count }

pub const length = 192
pub const gravity = 386.09  // This is in inches per second squared.

// The bare wood tapers, so it balances a little past its middle.
const wood_weight = 60
const wood_balance = 104
const wood_spread = 55

pub table Peg | letter: Str | position: Int {
  a           | "A"         | 8
  b           | "B"         | 51
  c           | "C"         | 69
  d           | "D"         | 141
  e           | "E"         | 159
  f           | "F"         | 184
}

pub Peg is Json

pub fn slot_position(slot: Slot) -> Int { 24 + 18 * slot }

// The stopwatch times this many swings, there and back, from a release at this angle.
pub const timed_swings = 3
pub const release_degrees = 12.0

// A hung log takes 2π √(inertia / (g × leverage)) to swing, and 0.275% longer for being let go at
// 12°. This is what multiplies the ratio under the root, for three swings in milliseconds.
const stopwatch_scale = 925_332

// The sums over a log of weight, weight × position, and weight × position². They're whole numbers,
// so a time can be worked out exactly.
pub data Body { weight: Int, moment: Int, second_moment: Int }

pub fn body_of(loading: Loading) -> Body {
  // Wherever the lead goes, the log balances between the two innermost pegs.
  claim Peg.c.position * result.weight < result.moment < Peg.d.position * result.weight

  var body = Body {
    weight: wood_weight,
    moment: wood_weight * wood_balance,
    second_moment: wood_weight * (wood_balance * wood_balance + wood_spread * wood_spread),
  }

  for slot in 0..slot_count {
    (pounds, position) = (loading[slot], slot_position(slot))
    body.weight += pounds
    body.moment += pounds * position
    body.second_moment += pounds * position * position
  }

  body
}

// How hard the log's weight turns it about a peg. It's positive if the thick end hangs down.
pub fn Body.leverage(self, peg: Peg) -> Int { @moment - @weight * peg.position }

// How hard the log is to turn about a peg.
pub fn Body.inertia(self, peg: Peg) -> Int {
  @second_moment - 2 * @moment * peg.position + @weight * peg.position * peg.position
}

// What the stopwatch reads, in whole milliseconds.
pub fn Body.time(self, peg: Peg) -> Int {
  (stopwatch_scale * @inertia(peg) / @leverage(peg).abs()).isqrt()
}

pub fn time(loading: Loading, peg: Peg) -> Int { body_of(loading).time(peg) }

// The length of a plumb line that the stopwatch would give this reading for.
pub fn plumb_line_length(milliseconds: Int) -> F64 {
  // Readings are rounded down, so the true time is half a millisecond more, on average.
  (F64(milliseconds) + 0.5).powi(2) / F64(stopwatch_scale)
}

// Where the log balances.
pub fn Body.balance(self) -> F64 { F64(@moment) / F64(@weight) }

// How far the weight is spread from the balance point. A physicist calls it the radius of gyration.
pub fn Body.spread(self) -> F64 {
  F64(@second_moment * @weight - @moment * @moment).sqrt() / F64(@weight)
}

pub fn Peg.hangs_butt_down(self) -> Bool { @position < wood_balance }

// No loading can leave a log balanced on a peg, where it wouldn't swing, or turn it the other way
// up.
pub proof fn every_peg_swings(loading: Loading, peg: Peg) {
  claim body_of(loading).leverage(peg) != 0
  claim (body_of(loading).leverage(peg) > 0) == peg.hangs_butt_down()
}
