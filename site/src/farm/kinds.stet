// The kinds of piece that a farm is made of, from the grid down to a panel.

pub table Kind | plural: Str    | title: Str     | prefix: Str {
  site         | "sites"        | "Site"         | ""
  transformer  | "transformers" | "Transformer"  | "T"
  inverter     | "inverters"    | "Inverter"     | "INV"
  box          | "boxes"        | "Junction box" | "JB"
  string       | "strings"      | "String"       | "S"
  panel        | "panels"       | "Panel"        | "P"
}

// The site takes boxes and strings too, so that a part of a farm can be tried by itself.
pub table can_hold(parent: Kind, child: Kind) -> Bool {
  :site             | :transformer or :inverter or :box or :string => true
  :transformer      | :transformer or :inverter => true
  :inverter or :box | :box or :string           => true
  :string           | :panel                    => true
  _                 | _                         => false
}

// Panels are the only things in series, and are never anywhere else.
claim every parent: Kind { can_hold(parent, :panel) == (parent == :string) }
claim every child: Kind { can_hold(:string, child) == (child == :panel) }

pub fn Kind.counted(self, count: Int) -> Text { count.with_noun(@name, @plural) }

expect Kind.box.counted(1) == "1 box"
expect Kind.box.counted(1200) == "1,200 boxes"
