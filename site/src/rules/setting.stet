// A table that the player has laid, and one that's still being laid.
import ./animals { Animal }
import ./occasions { Occasion, is_in_cupboard, larder }
import ./things { Food, Seat, Vessel }
import ./troubles { Place }

// One pot feeds the whole table. The guests and their vessels are in the order of the seats.
pub data Setting { food: Food, guests: List<Animal>, vessels: List<Vessel> }
  where guests.size == 3 and vessels.size == 3

pub fn Setting.places(self) -> List<Place> {
  claim result.size == 3
  claim every i, place in result {
    place.animal == @guests[i]
      and Int(place.seat) == i
      and place.food == @food
      and place.vessel == @vessels[i]
  }

  Seat.all.map(seat => Place {
    animal: @guests[Int(seat)],
    seat,
    food: @food,
    vessel: @vessels[Int(seat)],
  })
}

// Whether it seats just the invited guests, and uses only what's in the house.
pub fn Setting.is_allowed(self, hero: Animal, occasion: Occasion) -> Bool {
  claim if result {
    @guests[0] != @guests[1] and @guests[0] != @guests[2] and @guests[1] != @guests[2]
  }

  occasion.guests(hero).all(it => @guests.has(it))
    and larder(occasion).has(@food)
    and @vessels.all(
      it => is_in_cupboard(occasion, it) and @vessels.count(other => other == it) == 1
    )
}

pub data PlaceCard { key animal: Animal, vessel: Vessel? = none }

// The cards are in the order of the seats, and a guest who changes seats takes their vessel along.
pub data Draft { cards: List<PlaceCard>, food: Food? = none }

pub fn Draft.new(guests: [Animal]) -> Draft {
  Draft { cards: guests.map(animal => PlaceCard { animal }) }
}

// There's only one of each vessel, so a guest who already had this one gets the other's in
// exchange.
pub fn Draft.give(edit self, animal: Animal, vessel: Vessel) {
  receiver = @cards.find_where(it => it.animal == animal) else return
  given_up = @cards[receiver].vessel
  for edit card in @cards {
    if card.vessel == vessel { card.vessel = given_up }
  }

  @cards[receiver].vessel = vessel
}

// The guest changes places with whoever has this seat.
pub fn Draft.reseat(edit self, animal: Animal, seat: Seat) {
  @cards.swap(@cards.find_where(it => it.animal == animal) else return, Int(seat))
}

// Returns none until there's food, and a vessel for everyone.
pub fn Draft.finished(self) -> Setting? {
  vessels = @cards.filter_map(it => it.vessel)
  if vessels.size != 3 or @cards.size != 3 { return none }
  Setting { food: try @food, guests: @cards.map(it => it.animal), vessels }
}
