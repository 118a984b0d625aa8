// What overloads nothing, but can cost power.
import ../farm/folding { Piece }
import ./amounts { Gap }
import ./figures { Catalog }
import ./loads { load, model_of }

pub const uneven_percent = 5

pub type Caution =
  | no_panels
  | no_mppts
  | uneven_strings(lowest: Int, highest: Int)
  | below_tracking(lowest: Int, minimum: Int)
  | tracking_unknown(Gap)
  | above_top(highest: Int, top: Int)
  | top_unknown(Gap)
  | clipped(current: Int, clip: Int)
  | clip_unknown(Gap)

pub fn cautions_of(piece: Piece, catalog: Catalog) -> List<Caution> {
  cautions = [
    emptiness(piece),
    missing_mppts(piece, catalog),
    unevenness(piece, catalog),
    tracking(piece, catalog),
    topping(piece, catalog),
    clipping(piece, catalog),
  ]
  cautions.filter_map(caution => caution)
}

fn emptiness(piece: Piece) -> Caution? {
  if piece.kind == :string and piece.held_count == 0 { Caution.no_panels } else { none }
}

fn missing_mppts(piece: Piece, catalog: Catalog) -> Caution? {
  if catalog.get(model_of(piece), :max_mppts) is none { return none }
  if piece.groups.any(group => group.piece.kind != :mppt) { Caution.no_mppts } else { none }
}

// An inverter isn't asked, since each of its inputs may have a tracker of its own.
fn unevenness(piece: Piece, catalog: Catalog) -> Caution? {
  if piece.kind is not :box | :mppt { return none }
  lowest = load(piece, :lowest_open_voltage, catalog)
  highest = load(piece, :open_voltage, catalog).at_least
  if lowest.gap is not none or (highest - lowest.at_least) * 100 <= highest * uneven_percent {
    return none
  }

  Caution.uneven_strings(lowest.at_least, highest)
}

fn tracking(piece: Piece, catalog: Catalog) -> Caution? {
  minimum = try catalog.get(model_of(piece), :min_voltage)
  lowest = load(piece, :lowest_hot_voltage, catalog)
  if lowest.gap is some(gap) { return Caution.tracking_unknown(gap) }
  if piece.count(:panel) == 0 or lowest.at_least >= minimum { return none }
  Caution.below_tracking(lowest.at_least, minimum)
}

fn topping(piece: Piece, catalog: Catalog) -> Caution? {
  top = try catalog.get(model_of(piece), :top_voltage)
  highest = load(piece, :highest_cold_vmp, catalog)
  if highest.gap is some(gap) { return Caution.top_unknown(gap) }
  if highest.at_least > top { Caution.above_top(highest.at_least, top) } else { none }
}

fn clipping(piece: Piece, catalog: Catalog) -> Caution? {
  clip = try catalog.get(model_of(piece), :clip_current)
  current = load(piece, :working_current, catalog)
  if current.gap is some(gap) { return Caution.clip_unknown(gap) }
  if current.at_least > clip { Caution.clipped(current.at_least, clip) } else { none }
}
