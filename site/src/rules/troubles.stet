// What can go wrong for a guest, and what a host can work out from having seen it once.
import ./animals { Animal }
import ./eating { Fit, fit }
import ./things { Flavor, Food, Seat, Vessel }

// One animal's place at a table.
pub data Place { animal: Animal, seat: Seat, food: Food, vessel: Vessel }

pub type Trouble = out_of_reach(Vessel) | too_shallow(Vessel) | distaste(Flavor) | discomfort(Seat)

pub fn Place.fit(self) -> Fit { fit(@animal.mouth, @vessel, @food) }

pub fn Place.suffers(self, trouble: Trouble) -> Bool {
  match trouble {
    :out_of_reach(vessel) => vessel == @vessel and @fit() == :out_of_reach
    :too_shallow(vessel) => vessel == @vessel and @fit() == :too_shallow
    :distaste(flavor) => flavor == @food.flavor and flavor == @animal.hates
    :discomfort(seat) => seat == @seat and seat == @animal.bad_seat
  }
}

// Everything that's wrong with this place, worst first.
pub fn Place.troubles(self) -> List<Trouble> {
  claim every trouble: Trouble { result.has(trouble) == @suffers(trouble) }

  var found = List<Trouble>()
  if @fit() == :out_of_reach { found.push(:out_of_reach(@vessel)) }
  if @fit() == :too_shallow { found.push(:too_shallow(@vessel)) }
  if @food.flavor == @animal.hates { found.push(:distaste(@food.flavor)) }
  if @seat == @animal.bad_seat { found.push(:discomfort(@seat)) }
  found
}

// Whether a host who knows of this trouble should foresee `later`. Having seen a snout stick in the
// jug, nobody can plead ignorance of the jar, which is narrower and deeper still.
pub fn Trouble.warns_of(self, later: Trouble) -> Bool {
  match (self, later) {
    (:out_of_reach(seen), :out_of_reach(served)) =>
      served.opening <= seen.opening and served.gap >= seen.gap
    (:too_shallow(seen), :too_shallow(served)) => served.fill <= seen.fill
    else => self == later
  }
}

// A warning is never a guess. Whatever it warns of really would go wrong for that animal.
pub proof fn warnings_come_true(seen: Place, next: Place, trouble: Trouble) {
  require seen.animal == next.animal and seen.suffers(trouble)
  claim if trouble.warns_of(:out_of_reach(next.vessel)) { next.fit() != :eats }
  claim if trouble.warns_of(:too_shallow(next.vessel)) and next.food.is_liquid {
    next.fit() != :eats
  }

  claim if trouble.warns_of(:distaste(next.food.flavor)) { next.food.flavor == next.animal.hates }
  claim if trouble.warns_of(:discomfort(next.seat)) { next.seat == next.animal.bad_seat }
}

// Nobody gets to make the very same mistake twice and call it an accident.
pub proof fn a_trouble_warns_of_itself(trouble: Trouble) { claim trouble.warns_of(trouble) }

// Whether an animal really has this trouble, wherever it meets that vessel, flavor or seat.
pub spec fn is_true_of(trouble: Trouble, animal: Animal) -> Bool {
  match trouble {
    :out_of_reach(vessel) => every food: Food { fit(animal.mouth, vessel, food) == :out_of_reach }
    :too_shallow(vessel) => every food: Food {
      if food.is_liquid { fit(animal.mouth, vessel, food) == :too_shallow }
    }
    :distaste(flavor) => flavor == animal.hates
    :discomfort(seat) => seat == animal.bad_seat
  }
}

// The mildest vessel that an animal can't drink from. It's the one that's most worth hearing about.
pub fn vessel_trouble(animal: Animal) -> Trouble {
  if fit(animal.mouth, :bowl, :pea_soup) == :too_shallow { return :too_shallow(:bowl) }
  vessel = Vessel.all.first_where(it => fit(animal.mouth, it, :peas) == :out_of_reach)
  :out_of_reach(vessel else panic("every animal has a vessel that defeats it"))
}

// What a question, or something that the player tells, can be about.
pub type Topic = vessels | food | seats

pub spec fn is_about(trouble: Trouble, topic: Topic) -> Bool {
  match topic {
    :vessels => trouble is :out_of_reach(_) | :too_shallow(_)
    :food => trouble is :distaste(_)
    :seats => trouble is :discomfort(_)
  }
}

pub fn need(animal: Animal, topic: Topic) -> Trouble {
  claim is_true_of(result, animal) and is_about(result, topic)

  match topic {
    :vessels => vessel_trouble(animal)
    :food => :distaste(animal.hates)
    :seats => :discomfort(animal.bad_seat)
  }
}

// The three things that an animal might mention about itself.
pub fn needs(animal: Animal) -> List<Trouble> {
  claim result.size == 3 and result.all(it => is_true_of(it, animal))

  Topic.all.map(topic => need(animal, topic))
}
