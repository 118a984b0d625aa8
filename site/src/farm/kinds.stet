// The kinds of piece that a farm is made of, from the grid down to a panel.

pub table Kind | plural: Str    | title: Str     | prefix: Str {
  site         | "sites"        | "Site"         | ""
  transformer  | "transformers" | "Transformer"  | "T"
  inverter     | "inverters"    | "Inverter"     | "INV"
  mppt         | "mppts"        | "MPPT"         | "MPPT"
  box          | "boxes"        | "Junction box" | "JB"
  string       | "strings"      | "String"       | "S"
  panel        | "panels"       | "Panel"        | "P"
}

// The site takes boxes and strings too, so that a part of a farm can be tried by itself.
pub table can_hold(parent: Kind, child: Kind) -> Bool {
  :site                      | :transformer or :inverter or :box or :string => true
  :transformer               | :transformer or :inverter => true
  :inverter                  | :mppt                     => true
  :inverter or :mppt or :box | :box or :string           => true
  :string                    | :panel                    => true
  _                          | _                         => false
}

// Panels are the only things in series, and are never anywhere else.
claim every parent: Kind { can_hold(parent, :panel) == (parent == :string) }
claim every child: Kind { can_hold(:string, child) == (child == :panel) }

// An MPPT is a part of an inverter, which strings and boxes are plugged into.
claim every parent: Kind { can_hold(parent, :mppt) == (parent == :inverter) }
claim every child: Kind { can_hold(:mppt, child) == (child is :box | :string) }

// What several are called in a sentence.
pub fn Kind.several(self) -> Text {
  if self == :mppt { "MPPTs" } else { @plural }
}

pub fn Kind.counted(self, count: Int) -> Text {
  count.with_noun(if self == :mppt { @title } else { @name }, @several())
}

expect Kind.box.counted(1) == "1 box"
expect Kind.box.counted(1200) == "1,200 boxes"
expect Kind.mppt.counted(1) == "1 MPPT" and Kind.mppt.counted(24) == "24 MPPTs"
