// The brief's rule on eating: whether an animal can eat depends on the same mouth and vessel that
// are drawn. This goes by their measurements alone, and the pictures read those too.
import ./animals { Animal, Mouth }
import ./things { Food, Vessel }

pub type Fit = eats | out_of_reach | too_shallow

// Whether a mouth can be this far below the rim without passing through its own face, the vessel's
// bottom or the vessel's rim.
spec fn has_room(mouth: Mouth, vessel: Vessel, depth: Int) -> Bool {
  is_narrow_enough =
    mouth.tip * mouth.length + (mouth.base - mouth.tip) * depth <= vessel.opening * mouth.length
  depth <= mouth.length and depth <= vessel.gap + vessel.fill and is_narrow_enough
}

// How far below the rim the tip of the mouth gets.
pub fn entry(mouth: Mouth, vessel: Vessel) -> Int {
  claim result == 0 or (result > 0 and has_room(mouth, vessel, result))
  claim not has_room(mouth, vessel, result + 1)

  if mouth.tip >= vessel.opening { return 0 }
  until_wedged = mouth.length * (vessel.opening - mouth.tip) / (mouth.base - mouth.tip)
  min(until_wedged, min(mouth.length, vessel.depth()))
}

// How far below the rim the animal gets with its tongue out.
pub fn reach(mouth: Mouth, vessel: Vessel) -> Int {
  min(entry(mouth, vessel) + mouth.tongue, vessel.depth())
}

// A beak can't lap, so to drink it needs a third of its length under the surface.
pub fn sip_depth(mouth: Mouth) -> Int { mouth.length / 3 }

pub fn fit(mouth: Mouth, vessel: Vessel, food: Food) -> Fit {
  spec in_food = entry(mouth, vessel) + mouth.tongue - vessel.gap
  spec must_sip = food.is_liquid and mouth.tongue == 0
  claim (result == :out_of_reach) == (in_food <= 0)
  claim (result == :eats) == (in_food > 0 and (not must_sip or in_food * 3 >= mouth.length))

  dip = reach(mouth, vessel) - vessel.gap
  if dip <= 0 { return :out_of_reach }
  if food.is_liquid and mouth.is_beak() and dip < sip_depth(mouth) { return :too_shallow }
  :eats
}

// The stork can't drink from a plate, and the fox can't reach into a jar. Each can use the other's.
pub proof fn the_fable_holds(food: Food) {
  claim (fit(Animal.stork.mouth, :plate, food) == :too_shallow) == food.is_liquid
  claim fit(Animal.fox.mouth, :jar, food) == :out_of_reach
  claim fit(Animal.stork.mouth, :jar, food) == :eats
  claim fit(Animal.fox.mouth, :plate, food) == :eats
}
