// How the page puts figures into words.
import ./clue { Clue }
import ./loading { heaviest_plug }

pub fn seconds(milliseconds: Size) -> Text {
  "{milliseconds / 1000}.{(milliseconds % 1000).zero_pad(3)} s"
}

expect seconds(10_045) == "10.045 s" and seconds(0) == "0.000 s"

pub fn plugs(count: Int) -> Text { count.with_noun("plug", "plugs") }

pub fn clue_text(clue: Clue) -> Text {
  match (clue.plugs, clue.lead) {
    (_, some(lead)) => "It hides {plugs(clue.plugs)} of lead, weighing {lead} lb in all."
    (1, none) => "It hides 1 plug of lead, weighing from 1 to {heaviest_plug} lb."
    (_, none) => "It hides {plugs(clue.plugs)} of lead, each weighing from 1 to {heaviest_plug} lb."
  }
}

// How the twin's time compares with the log's, given how many milliseconds longer it is.
pub fn lag(milliseconds: Int) -> Text {
  if milliseconds == 0 { return "in step" }
  "{milliseconds.abs().with_commas()} ms {if milliseconds > 0 { "slow" } else { "fast" }}"
}

pub fn suspects(left: Int, allowed: Int, timings: Int) -> Text {
  all = allowed.with_commas()
  if timings == 0 {
    return "The clue allows {all} loadings. Timing the log rules them out."
  }

  if left == 1 {
    return "Only 1 of the {all} allowed loadings fits the log's times."
  }

  "{left.with_commas()} of the {all} allowed loadings fit the log's times. Try another peg."
}
