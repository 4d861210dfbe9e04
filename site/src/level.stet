// The four levels, and the clues that each can give.
import json { Json }
import ./clue { Clue }

// A level's clue gives one of its `totals` as the weight of the lead, or keeps that secret if it
// has none.
pub table Level | title: Str | plugs: Int | totals: [Int] {
  novice        | "Novice"   | 1          | []
  amateur       | "Amateur"  | 2          | [7, 8, 9, 10, 11, 12, 13, 14, 15]
  open          | "Open"     | 2          | []
  champion      | "Champion" | 3          | [12, 13, 14, 15, 16, 17, 18, 19, 20, 21]
}

pub Level is Json

pub fn Level.next(self) -> Level? { Level.all.get(Int(self) + 1) }

pub fn Level.clues(self) -> List<Clue> {
  claim every clue in result {
    clue.plugs == @plugs
      and if clue.lead is some(lead) { @totals.has(lead) } else { @totals.is_empty() }
  }

  claim result.all_distinct(clue => clue)

  if @totals.is_empty() { return [Clue { plugs: @plugs }] }
  @totals.map(lead => Clue { plugs: @plugs, lead })
}
