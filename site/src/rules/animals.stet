// The animals, and how each is built.
import ./things { Flavor, Seat }

// A mouth is a wedge, which widens evenly from its `tip` to its `base` at the face. A tongue adds
// to its reach, and a beak has none. The pictures use these same numbers, as SVG units.
pub table Mouth | length: Int | tip: Int | base: Int | tongue: Int {
  pointed_snout | 46          | 12       | 36        | 14
  long_bill     | 96          | 2        | 16        | 0
  little_nose   | 18          | 14       | 28        | 10
  broad_muzzle  | 30          | 36       | 50        | 15
  stout_beak    | 54          | 2        | 20        | 0
  stubby_beak   | 15          | 14       | 26        | 0
}

pub fn Mouth.is_beak(self) -> Bool { @tongue == 0 }

pub table Animal | title: Str | mouth: Mouth   | loves: Flavor | hates: Flavor | bad_seat: Seat {
  fox            | "Fox"      | :pointed_snout | :fish         | :grapes       | :fire
  stork          | "Stork"    | :long_bill     | :fish         | :corn         | :lantern
  hare           | "Hare"     | :little_nose   | :peas         | :fish         | :lantern
  bear           | "Bear"     | :broad_muzzle  | :grapes       | :peas         | :fire
  crow           | "Crow"     | :stout_beak    | :corn         | :grapes       | :window
  tortoise       | "Tortoise" | :stubby_beak   | :grapes       | :fish         | :window
}
