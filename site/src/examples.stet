// Descriptions to start from. Their equipment is made up.

const larkfield_text: Str = embed "examples/larkfield.txt"
const barn_text: Str = embed "examples/barn.txt"
const orchard_text: Str = embed "examples/orchard.txt"
const mesa_text: Str = embed "examples/mesa.txt"
const sketch_text: Str = embed "examples/sketch.txt"

pub table Example | title: Str                    | source: Str {
  larkfield       | "7 MW farm with two odd rows" | larkfield_text
  barn            | "Barn roof"                   | barn_text
  orchard         | "String inverters with MPPTs" | orchard_text
  mesa            | "250 MW plant"                | mesa_text
  sketch          | "Sketch with no ratings"      | sketch_text
}
