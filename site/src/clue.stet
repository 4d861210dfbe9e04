// What the player is told about a log, and the loadings that this allows.
import ./loading { Loading, Pounds, heaviest_plug, lead_weight, plug_count, slot_count }

// `lead` is what the plugs weigh together, or none if that's kept secret.
pub data Clue { plugs: Int, lead: Int? = none }

pub fn Clue.allows(self, slots: [Pounds]) -> Bool {
  plug_count(slots) == @plugs and (@lead is none or @lead == lead_weight(slots))
}

pub fn Clue.loadings(self) -> List<Loading> {
  claim every loading: Loading { result.has(loading) == @allows(loading) }
  claim result.all_distinct(slots => slots)

  fillings(slot_count, @plugs, @lead).map(slots => slots)
}

spec fn is_filling(slots: [Pounds], size: Int, plugs: Int, lead: Int?) -> Bool {
  slots.size == size and Clue { plugs, lead }.allows(slots)
}

// Lists the ways to put `plugs` plugs, weighing `lead` in all, into a row of `size` slots.
fn fillings(size: Int, plugs: Int, lead: Int?) -> List<List<Pounds>> {
  require size >= 0
  claim every slots: List<Pounds> { result.has(slots) == is_filling(slots, size, plugs, lead) }
  claim result.all_distinct(slots => slots)

  if plugs < 0 or plugs > size or (lead else 0) < 0 { return [] }
  if size == 0 {
    return if (lead else 0) == 0 { [[]] } else { [] }
  }

  var found = List<List<Pounds>>()
  for last in 0..=heaviest_plug {
    invariant every slots: List<Pounds> {
      found.has(slots) == (is_filling(slots, size, plugs, lead) and slots[size - 1] < last)
    }

    found.append(fillings_ending(last, size, plugs, lead))
  }

  found
}

// Lists those of the `fillings` that have `last` in their last slot.
fn fillings_ending(last: Pounds, size: Int, plugs: Int, lead: Int?) -> List<List<Pounds>> {
  require size > 0
  claim every slots: List<Pounds> {
    result.has(slots) == (is_filling(slots, size, plugs, lead) and slots[size - 1] == last)
  }

  claim result.all_distinct(slots => slots)

  rests = fillings(size - 1, plugs - Int(last > 0), lead.map(pounds => pounds - last))
  rests.map(rest => rest + [last])
}
