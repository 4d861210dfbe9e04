// How the page puts figures into words.
import ./clue { Clue }
import ./evidence { Advice }
import ./friend { Refusal }
import ./loading { Loading, heaviest_plug }
import ./points { Points, Prices, drill_price, least_worth }
import ./season { UnreadSaveMessage }
import ./toss { Ending }

pub fn seconds(milliseconds: Size) -> Text {
  "{milliseconds / 1000}.{(milliseconds % 1000).zero_pad(3)} s"
}

expect seconds(10_045) == "10.045 s" and seconds(0) == "0.000 s"

pub fn plugs(count: Int) -> Text { count.with_noun("plug", "plugs") }

pub fn points_text(count: Int) -> Text { count.with_noun("point", "points") }

pub fn worth(count: Int) -> Text { "Worth {points_text(count)}" }

pub fn price(count: Int) -> Text {
  if count == 0 { "is free" } else { "costs {points_text(count)}" }
}

pub fn drilling_terms(prices: Prices) -> Text {
  if prices.drilling < drill_price {
    return "It {price(prices.drilling)}, since a log is never worth less than {points_text(least_worth)}."
  }

  "It {price(prices.drilling)}, even if the slot is empty."
}

pub fn contents(pounds: Int) -> Text {
  if pounds == 0 { "empty" } else { "{pounds} lb" }
}

pub fn plug_tally(has: Int, wants: Int) -> Text {
  if has > wants { "{plugs(has)}, needs {wants}" } else { "{has} of {plugs(wants)}" }
}

pub fn lead_tally(has: Int, wants: Int) -> Text {
  if has > wants { "{has} lb, needs {wants}" } else { "{has} of {wants} lb" }
}

pub fn clue_text(clue: Clue) -> Text {
  match (clue.plugs, clue.lead) {
    (_, some(lead)) => "It hides {plugs(clue.plugs)} of lead, weighing {lead} lb in all."
    (1, none) => "It hides 1 plug of lead, weighing from 1 to {heaviest_plug} lb."
    (_, none) => "It hides {plugs(clue.plugs)} of lead, each weighing from 1 to {heaviest_plug} lb."
  }
}

pub fn needs(clue: Clue) -> Text {
  weight = if clue.lead is some(lead) { ", weighing {lead} lb" } else { "" }
  "To toss, the twin needs exactly {plugs(clue.plugs)}{weight}."
}

// How the twin's time compares with the log's, given how many milliseconds longer it is.
pub fn lag(milliseconds: Int) -> Text {
  if milliseconds == 0 { return "in step" }
  "{milliseconds.abs().with_commas()} ms {if milliseconds > 0 { "slow" } else { "fast" }}"
}

pub fn suspects(left: Int, allowed: Int, timings: Int, drillings: Int) -> Text {
  all = allowed.with_commas()
  if timings == 0 and drillings == 0 {
    return "The clue allows {all} loadings. Each timing rules some out."
  }

  facts = if drillings == 0 { "times" } else if timings == 0 { "drillings" } else { both_facts }

  if left == 1 {
    return "Only 1 of the {all} allowed loadings fits the log's {facts}."
  }

  several_suspects(left, allowed, facts)
}

// The notebook keeps room for this. No more than all of the loadings can fit.
pub fn longest_suspects(allowed: Int) -> Text { several_suspects(allowed, allowed, both_facts) }

const both_facts = "times and drillings"

fn several_suspects(left: Int, allowed: Int, facts: Str) -> Text {
  "{left.with_commas()} of the {allowed.with_commas()} allowed loadings fit the log's {facts}. Try another peg."
}

pub fn advice_text(advice: Advice, drillings: Int) -> Text {
  also = if drillings > 0 { "matches the drillings and " } else { "" }
  match advice {
    :time_a_peg => "Start by hanging the log from a peg. Its time will draw a curve on the chart."
    :time_another_peg => "Time it from another peg. The log is where the curves cross."
    :steer(balance, spread) => steering(
      comparison(balance, "nearer the butt", "nearer the tip"),
      comparison(spread, "wider", "narrower"),
    )
    :mind_the_clue =>
      "Your twin keeps time, but its plugs don't fit the clue. Another loading does both."
    :rule_out(others) => "Your twin {also}keeps time so far, like {others.with_noun("other loading", "other loadings")}. Another peg could settle it."
    :toss_it => "Your twin is the only allowed loading that {also}keeps the log's time. Toss it!"
  }
}

// The verdict keeps room for this. It has the longer word for each direction, and two figures
// before each point, since no twin is a hundred inches out.
pub fn longest_advice() -> Text {
  steering("10.00 inches nearer the butt", "10.00 inches narrower")
}

fn steering(along: Str, across: Str) -> Text {
  "Steer the twin into the ring, until its times are in step. The log's balance point is {along}, and its spread is {across}."
}

fn comparison(inches: F64, more: Str, less: Str) -> Text {
  if inches.abs() < 0.005 { return "about the same" }
  "{inches.abs().to_fixed(2)} inches {if inches > 0.0 { more } else { less }}"
}

pub fn loading_text(plugs: Loading) -> Text {
  var parts = List<Text>()
  for slot, pounds in plugs {
    if pounds > 0 { parts.push("{pounds} lb in slot {slot + 1}") }
  }

  parts.join(", ")
}

pub fn refusal(why: Refusal) -> Text {
  remedy = "Move a plug or change its weight, and try again."
  match why {
    :wrong_number_of_plugs => "A twin needs one to three plugs to be sent."
    :unfair(:swings_like(other)) => "The pegs can't clearly tell it from a log with {loading_text(other)}, so your friend would have to guess. {remedy}"
    :unfair(:tumbles_like_another) => "A wrong answer would tumble within two feet of it, so the toss wouldn't show your friend that they'd lost. {remedy}"
  }
}

pub const unplayable_link = "That link isn't a log that can be played."

pub fn unread_save(message: UnreadSaveMessage) -> Text {
  match message {
    :new_game => "Your saved game couldn't be read, so this is a new one."
    :open_game => "Your save has become unreadable, so the game that was open takes its place."
  }
}

pub fn victory(pegs: Int, drillings: Int, is_hinted: Bool) -> Text {
  if pegs == 0 {
    return "You found the lead without timing a single swing. The judges are suspicious."
  }

  holes = drillings.with_noun("drilling", "drillings")
  help = match (drillings > 0, is_hinted) {
    (true, true) => ", {holes} and a hint"
    (true, false) => " and {holes}"
    (false, true) => " and a hint"
    (false, false) => ""
  }

  "You found every pound of lead, with times from {pegs.with_noun("peg", "pegs")}{help}."
}

pub fn parting(twin: Ending, gap_inches: F64) -> Text {
  fate = match twin {
    :turned => "Both went over, but not together"
    :fell_back => "The log went over, but your twin fell back"
    :overspun => "The log went over, but your twin spun too far and landed on its tip"
  }

  "{fate}. Their tips were as much as {feet(gap_inches)} apart."
}

pub fn feet(inches: F64) -> Text { "{(inches / 12.0).to_fixed(0)} feet" }

pub fn score(results: [Bool]) -> Text {
  wins = results.count(is_won => is_won)
  streak = results.size - 1 - (results.find_last_where(is_won => not is_won) else -1)
  "{wins} of {results.size} solved{if streak >= 2 { ", and {streak} in a row" } else { "" }}"
}

expect score([true, false, true, true]) == "3 of 4 solved, and 2 in a row"
expect score([true, true, false]) == "2 of 3 solved"
expect score([true, true, true]) == "3 of 3 solved, and 3 in a row"

pub fn earnings(count: Int) -> Text {
  "You earned {if count == 0 { "no points" } else { points_text(count) }}."
}

pub fn total(earned: [Points]) -> Text {
  "{points_text(earned.sum(count => Int(count)))} from {earned.size.with_noun("log", "logs")}"
}

expect total([10, 0, 6, 1]) == "17 points from 4 logs" and total([0]) == "0 points from 1 log"
