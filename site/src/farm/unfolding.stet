// Which groups of identical pieces are shown one by one.
import ./kinds { Kind }
import ./tags { Step, tag_text }

// Every kind down to `depth` is unfolded, apart from the groups that have been toggled since.
pub type Unfolding { depth: Kind, toggled: Set<Text> = Set() }

pub fn Unfolding.down_to(depth: Kind) -> Unfolding { Unfolding { depth } }

pub fn Unfolding.folded() -> Unfolding { Unfolding.down_to(:site) }

pub fn Unfolding.is_open(self, group: [Step]) -> Bool {
  last = group.last() else return false
  (Int(last.kind) <= Int(@depth)) != @toggled.has(tag_text(group))
}

pub fn Unfolding.toggle(edit self, group: [Step]) {
  tags = tag_text(group)
  if @toggled.has(tags) { @toggled.swap_remove(tags) } else { @toggled.add(tags) }
}
