// A short tag leaves out each piece above that's alone in its parent, as in INV2.S3 for
// T1.INV2.JB1.S3.
import ./folding { Piece }
import ./tags { Step }

// The steps of a path, which begins in `parent`, that its short tag has.
pub fn shortened(parent: Piece, path: [Step]) -> List<Step> {
  piece = first_on(parent, path) else return path
  beneath = shortened(piece, path[1..])
  if keeps_first_step(parent, path) { [path[0]] + beneath } else { beneath }
}

fn keeps_first_step(parent: Piece, path: [Step]) -> Bool {
  if path.size <= 1 or parent.inputs != 1 { return true }

  // A lone box and a box that's first in it would both be JB1. So it stays in front of its boxes,
  // and a transformer does likewise.
  lone = parent.groups[0].piece
  lone.groups.first()?.piece.kind == lone.kind
    and path[1].kind == lone.kind
    and keeps_first_step(lone, path[1..])
}

// The piece at a path's first step. If that names several, they're identical.
fn first_on(parent: Piece, path: [Step]) -> read Piece? {
  number = try (try path.first()).numbers.first()
  (try parent.groups.first_where(group => group.numbers.has(number))).piece
}
