// The words under a symbol's readings. Trouble is put in words as well as color, so that it
// survives a black-and-white printer.
import ../report/items { Item }

// Each has the most room that its word takes in bold, with a gap after it.
pub table Stamp | title: Str   | width: Int {
  overloaded    | "Overloaded" | 78
  unchecked     | "Unchecked"  | 74
  caution       | "Caution"    | 50
  spare         | "Spare"      | 38
}

// They're drawn side by side, in this order.
pub fn stamps_of(item: Item) -> List<Stamp> {
  Stamp.all.filter(stamp => match stamp {
    :overloaded => item.verdict == :overloaded
    :unchecked => item.verdict == :unchecked
    :caution => not item.cautions.is_empty()
    :spare => item.card.piece.kind == :mppt and item.card.piece.groups.is_empty()
  })
}

pub fn width_of(stamps: [Stamp]) -> Int { stamps.sum(stamp => stamp.width) }
