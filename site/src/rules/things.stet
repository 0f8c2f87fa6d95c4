// The things that a host chooses: vessels, food and seats.

// `opening` is the width inside the rim, `gap` is how far below the rim the food begins, and `fill`
// is how deep the food is. The pictures use these same numbers, as SVG units.
pub table Vessel | opening: Int | gap: Int | fill: Int {
  plate          | 96           | 3        | 7
  bowl           | 70           | 6        | 24
  cup            | 32           | 20       | 24
  crock          | 54           | 35       | 24
  jug            | 20           | 35       | 36
  jar            | 16           | 62       | 36
}

pub fn Vessel.depth(self) -> Int { @gap + @fill }

pub type Flavor = fish | grapes | peas | corn

pub table Food | label: Str     | flavor: Flavor | is_liquid: Bool {
  fish_broth   | "fish broth"   | :fish          | true
  minnows      | "minnows"      | :fish          | false
  grape_juice  | "grape juice"  | :grapes        | true
  grapes       | "grapes"       | :grapes        | false
  pea_soup     | "pea soup"     | :peas          | true
  peas         | "peas"         | :peas          | false
  corn_chowder | "corn chowder" | :corn          | true
  sweetcorn    | "sweetcorn"    | :corn          | false
}

// The seats are in the order that they stand along the table.
pub table Seat | label: Str {
  fire         | "by the fire"
  lantern      | "under the lantern"
  window       | "by the window"
}
