// What overloads nothing, but can cost power.
import ../farm/folding { Piece }
import ./amounts { Gap }
import ./figures { Catalog, Figure }
import ./loads { Quantity, load, model_of }
import ./units { Bound }

pub const uneven_percent = 5

// The edges of a working range. Each is a figure, and the load that's held against it.
pub table Edge | figure: Figure | quantity: Quantity {
  min          | :min_voltage   | :lowest_hot_voltage
  top          | :top_voltage   | :highest_cold_vmp
  clip         | :clip_current  | :working_current
}

pub fn Edge.bound(self, stated: Int) -> Bound {
  if self == :min { :least(stated) } else { :most(stated) }
}

pub type Caution =
  | no_panels
  | no_mppts
  | uneven_strings(lowest: Int, highest: Int)
  | past_edge(edge: Edge, load: Int, stated: Int)
  | edge_unchecked(edge: Edge, gap: Gap)

pub fn cautions_of(piece: Piece, catalog: Catalog) -> List<Caution> {
  of_wiring = [emptiness(piece), missing_mppts(piece, catalog), unevenness(piece, catalog)]
  var cautions = of_wiring.filter_map(caution => caution)
  for edge in Edge.all {
    if caution_at(edge, piece, catalog) is some(caution) { cautions.push(caution) }
  }

  cautions
}

fn emptiness(piece: Piece) -> Caution? {
  if piece.kind == :string and piece.held_count == 0 { Caution.no_panels } else { none }
}

fn missing_mppts(piece: Piece, catalog: Catalog) -> Caution? {
  if catalog.get(model_of(piece), :max_mppts) is none { return none }
  if piece.groups.any(group => group.piece.kind != :mppt) { Caution.no_mppts } else { none }
}

// An inverter isn't asked, since each of its inputs may have a tracker of its own.
fn unevenness(piece: Piece, catalog: Catalog) -> Caution? {
  if piece.kind is not :box | :mppt { return none }
  lowest = load(piece, :lowest_open_voltage, catalog)
  highest = load(piece, :open_voltage, catalog).at_least
  if lowest.gap is not none or (highest - lowest.at_least) * 100 <= highest * uneven_percent {
    return none
  }

  Caution.uneven_strings(lowest.at_least, highest)
}

fn caution_at(edge: Edge, piece: Piece, catalog: Catalog) -> Caution? {
  stated = try catalog.get(model_of(piece), edge.figure)
  working = load(piece, edge.quantity, catalog)
  if working.gap is some(gap) { return Caution.edge_unchecked(edge, gap) }

  // A piece with no panels is at 0 V, but has no string to be under its minimum.
  if not edge.bound(stated).is_broken_by(working.at_least) or piece.count(:panel) == 0 {
    return none
  }

  Caution.past_edge(edge, working.at_least, stated)
}
