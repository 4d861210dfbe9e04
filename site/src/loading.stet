// The lead in a log. A loading has one whole number of pounds for each slot, so there's no way to
// write down a fraction of a pound, or two plugs in one slot.

pub const slot_count = 9
pub const heaviest_plug = 9

// Slots are counted from the log's thin end. The page numbers them from 1.
pub type Slot = Int where 0 <= it < slot_count

// An empty slot holds 0.
pub type Pounds = Int where 0 <= it <= heaviest_plug

pub type Loading = List<Pounds> where it.size == slot_count

pub fn bare() -> Loading { [0, 0, 0, 0, 0, 0, 0, 0, 0] }

pub fn plug_count(slots: [Pounds]) -> Int { slots.count(pounds => pounds > 0) }

pub fn lead_weight(slots: [Pounds]) -> Int { slots.sum(pounds => Int(pounds)) }
