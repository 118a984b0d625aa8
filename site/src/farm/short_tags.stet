// A short tag leaves out each piece above that's alone in its parent, as in INV2.S3 for
// T1.INV2.JB1.S3.
import ./folding { Piece, has_one_group, is_in_one_group }
import ./kinds { can_hold }
import ./tags { Step, names_one_piece, tag_text, tags_are_unique }

part proofs/short_tags

// The steps of a path, which begins in `parent`, that its short tag has.
pub fn shortened(parent: Piece, path: [Step]) -> List<Step> {
  // It ends with the piece's own step, and nothing is renumbered.
  claim result.last() == path.last()
  claim every step in result { path.has(step) }

  piece = first_on(parent, path) else return path
  beneath = shortened(piece, path[1..])
  if keeps_first_step(parent, path) { [path[0]] + beneath } else { beneath }
}

fn keeps_first_step(parent: Piece, path: [Step]) -> Bool {
  if path.size <= 1 or parent.held_count != 1 { return true }

  // A lone box and a box that's first in it would both be JB1. So it stays in front of its boxes,
  // and a transformer does likewise.
  lone = first_on(parent, path) else return true
  lone.groups.first()?.piece.kind == lone.kind
    and path[1].kind == lone.kind
    and keeps_first_step(lone, path[1..])
}

// The piece at a path's first step. If that names several, they're identical.
fn first_on(parent: Piece, path: [Step]) -> read Piece? {
  number = try (try path.first()).numbers.first()
  (try parent.groups.first_where(group => group.numbers.has(number))).piece
}

// Whether each step of a path names pieces that are there, and are all in one group.
pub spec fn is_path_in(parent: Piece, path: [Step]) -> Bool {
  step = path.first() else return true
  step.numbers.size > 0 and any group in parent.groups {
    group.piece.kind == step.kind
      and (every number in step.numbers { group.numbers.has(number) })
      and is_path_in(group.piece, path[1..])
  }
}

// Whether there's a piece that both would be read as naming.
spec fn overlap(a: [Step], b: [Step]) -> Bool {
  if a.is_empty() or b.is_empty() { return a.size == b.size }
  steps_overlap(a[0], b[0]) and overlap(a[1..], b[1..])
}

spec fn steps_overlap(a: Step, b: Step) -> Bool {
  a.kind == b.kind and any number in a.numbers { b.numbers.has(number) }
}

// Two short tags overlap just if the full ones do. So a folded symbol's reads as the short tags of
// its own pieces, and as no other piece's.
pub proof fn short_tags_name_the_same_pieces(parent: Piece, a: [Step], b: [Step]) {
  require is_path_in(parent, a) and is_path_in(parent, b)
  claim overlap(shortened(parent, a), shortened(parent, b)) == overlap(a, b)
  claim if overlap(a, b) {
    a.size == b.size and keeps_first_step(parent, a) == keeps_first_step(parent, b)
  }

  if a.size > 0 and b.size > 0 {
    finds_its_group(parent, a)
    finds_its_group(parent, b)
    if steps_overlap(a[0], b[0]) and first_on(parent, a) is some(piece) {
      short_tags_name_the_same_pieces(piece, a[1..], b[1..])
    }

    // One that leaves out the first step can't overlap one that keeps it.
    if not keeps_first_step(parent, a) { is_not_mistaken_for_it(parent, a) }
    if not keeps_first_step(parent, b) { is_not_mistaken_for_it(parent, b) }  // And the other way.
  }
}

// Two pieces in different places never have short tags that read the same.
pub proof fn short_tags_are_unique(site: Piece, a: [Step], b: [Step]) {
  require is_path_in(site, a) and names_one_piece(a) and is_path_in(site, b) and names_one_piece(b)
  require tag_text(shortened(site, a)) == tag_text(shortened(site, b))
  claim a == b

  tags_are_unique(shortened(site, a), shortened(site, b))
  short_tags_name_the_same_pieces(site, a, b)
  overlap_if_equal(a, b)
}
