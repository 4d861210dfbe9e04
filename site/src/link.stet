// The code in a link, which spells out a log's plugs in a way that can't be read at a glance.
//
// Links that have been sent must go on opening the same logs, so none of these numbers may change.
import ./friend
import ./loading { Loading }
import ./puzzle { Puzzle }

const code_size = 11

// A loading's pounds are the digits of a number. That's shifted and multiplied modulo a prime, so
// that loadings which are alike get codes which aren't.
const modulus = 1_000_000_007
const shift = 271_828_182
const multiplier = 618_033_989
const inverse = 583_089_605

// Every code is a multiple of this prime, so a slip in one character can't give another's.
const check_factor = 9973

const place_values = [100_000_000, 10_000_000, 1_000_000, 100_000, 10_000, 1000, 100, 10, 1]

fn number_of(plugs: Loading) -> Int {
  var number = 0
  for pounds in plugs { number = number * 10 + pounds }
  number
}

fn digits_of(number: Size) -> Loading { place_values.map(value => number / value % 10) }

fn scrambled(number: Int) -> Int { (number + shift) * multiplier % modulus * check_factor }

fn unscrambled(number: Size) -> Size {
  (number / check_factor % modulus * inverse - shift).floor_mod(modulus)
}

pub fn code_for(plugs: Loading) -> Text { scrambled(number_of(plugs)).hex(code_size) }

fn plugs_in(code: Str) -> Loading? {
  if code.size != code_size { return none }
  plugs = digits_of(unscrambled(try code.bytes.parse_digits(16)))
  if code_for(plugs) == code { plugs } else { none }
}

// Anyone can make up a code, so its log is checked just as it was for the sender.
pub fn open(code: Str) -> Puzzle? {
  // A log has just one code, so no other text opens it.
  claim if result is some(opened) {
    code == code_for(opened.hidden) and opened.clue == friend.clue_for(opened.hidden)
  }

  claim every twin: Loading {
    if plugs_in(code) == twin { (result is not none) == friend.can_be_sent(twin) }
  }

  plugs = try plugs_in(code)
  prove every twin: Loading {
    if plugs == twin { friend.can_be_sent(plugs) == friend.can_be_sent(twin) }
  } by {
    friend.equal_twins_fare_alike(plugs, twin)
  }

  some(friend.doctor(plugs)) catch _ { none }
}

pub proof fn a_code_reads_back(plugs: Loading) {
  claim code_for(plugs).size == 11
  claim plugs_in(code_for(plugs)) == plugs

  number = number_of(plugs)
  prove 0 <= number < 1_000_000_000 and digits_of(number) == plugs
  prove unscrambled(scrambled(number)) == number
  prove code_for(plugs).bytes.parse_digits(16) == scrambled(number)
}

// A twin's link opens just if the twin could be sent, and then it's the very log that was sent.
pub proof fn a_link_opens_what_was_sent(twin: Loading) {
  claim if open(code_for(twin)) returns opened {
    (opened is not none) == friend.can_be_sent(twin)
      and if opened is some(log) { log.hidden == twin and log.clue == friend.clue_for(twin) }
  }

  a_code_reads_back(twin)
  named = plugs_in(code_for(twin)) else return
  friend.equal_twins_fare_alike(named, twin)
}

// A link that has been cut short, or added to, never opens some other log.
pub proof fn only_a_whole_code_opens(twin: Loading, text: Str) {
  require text.size != code_for(twin).size
  claim open(text) is none

  a_code_reads_back(twin)
}
