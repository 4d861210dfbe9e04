// What a log is worth, and what help costs.

pub const full_worth = 10
pub const least_worth = 1

pub const peg_price = 1
pub const hint_price = 1
pub const drill_price = 2

pub type Points = Int where 0 <= it <= full_worth

// The first peg is free.
pub fn worth(pegs: Size, drillings: Size, is_hinted: Bool) -> Points {
  spent = max(pegs - 1, 0) * peg_price + drillings * drill_price + Int(is_hinted) * hint_price
  max(full_worth - spent, least_worth)
}

test worth {
  0, 0, false => 10
  1, 0, false => 10
  2, 2, true  => 4
  1, 5, false => 1
  6, 9, true  => 1
}

// A log's worth, and how much of it a new peg, the hint or a drilling would take just now.
pub data Prices { worth: Points, peg: Int, hint: Int, drilling: Int }

pub fn Prices.new(pegs: Size, drillings: Size, is_hinted: Bool) -> Prices {
  now = worth(pegs, drillings, is_hinted)
  Prices {
    worth: now,
    peg: now - worth(pegs + 1, drillings, is_hinted),
    hint: now - worth(pegs, drillings, true),
    drilling: now - worth(pegs, drillings + 1, is_hinted),
  }
}

expect Prices(0, 0, false) == Prices { worth: 10, peg: 0, hint: 1, drilling: 2 }
expect Prices(1, 4, false) == Prices { worth: 2, peg: 1, hint: 1, drilling: 1 }
expect Prices(1, 5, false) == Prices { worth: 1, peg: 0, hint: 0, drilling: 0 }
