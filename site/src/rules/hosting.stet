// How a neighbor lays a place for the player, with good will or without.
import ./animals { Animal }
import ./things { Food }
import ./troubles { Place, Trouble }

// How each animal dines at home.
pub table own_place(animal: Animal) -> Place {
  :fox      => Place { animal: :fox, seat: :lantern, food: :fish_broth, vessel: :plate }
  :stork    => Place { animal: :stork, seat: :window, food: :fish_broth, vessel: :jar }
  :hare     => Place { animal: :hare, seat: :fire, food: :pea_soup, vessel: :cup }
  :bear     => Place { animal: :bear, seat: :window, food: :grape_juice, vessel: :crock }
  :crow     => Place { animal: :crow, seat: :lantern, food: :corn_chowder, vessel: :jug }
  :tortoise => Place { animal: :tortoise, seat: :fire, food: :grape_juice, vessel: :bowl }
}

// A kind host offers what they'd like best themselves, unless they know of a reason not to.
// `known` has the guest's troubles that they've seen or been told of.
pub fn kindly_place(host: Animal, guest: Animal, known: [Trouble]) -> Place {
  claim result.animal == guest
  claim every trouble: Trouble {
    not result.suffers(trouble) or not known.any(it => it.warns_of(trouble))
  }

  usual = Place { ..own_place(host), animal: guest }
  suited = own_place(guest)
  is_wrong_vessel = is_foreseen(usual, :out_of_reach(usual.vessel), known)
    or is_foreseen(usual, :too_shallow(usual.vessel), known)
  Place {
    animal: guest,
    seat: if is_foreseen(usual, :discomfort(usual.seat), known) { suited.seat } else { usual.seat },
    food: if is_foreseen(usual, :distaste(usual.food.flavor), known) {
      suited.food
    } else {
      usual.food
    },
    vessel: if is_wrong_vessel { suited.vessel } else { usual.vessel },
  }
}

fn is_foreseen(place: Place, trouble: Trouble, known: [Trouble]) -> Bool {
  place.suffers(trouble) and known.any(it => it.warns_of(trouble))
}

// Those of these troubles that make a kind host change their usual place, with none repeated.
pub fn reasons_to_change(host: Animal, guest: Animal, known: [Trouble]) -> List<Trouble> {
  var reasons = List<Trouble>()
  for trouble in known {
    is_a_change = kindly_place(host, guest, [trouble]) != kindly_place(host, guest, [])
    if is_a_change and not reasons.has(trouble) { reasons.push(trouble) }
  }

  reasons
}

// An aggrieved host pays back in kind: a vessel for a vessel, a food for a food, a seat for a seat.
pub fn spiteful_place(host: Animal, guest: Animal, suffered: Trouble) -> Place {
  claim result.animal == guest
  claim (result.fit() != :eats) == (suffered is :out_of_reach(_) | :too_shallow(_))
  claim (result.food.flavor == guest.hates) == (suffered is :distaste(_))
  claim (result.seat == guest.bad_seat) == (suffered is :discomfort(_))

  suited = own_place(guest)
  match suffered {
    :distaste(_) => Place { ..suited, food: hated_soup(guest) }
    :discomfort(_) => Place { ..suited, seat: guest.bad_seat }
    :out_of_reach(_) | :too_shallow(_) => {
      with_hosts_own = Place { ..suited, vessel: own_place(host).vessel }
      if with_hosts_own.fit() != :eats { return with_hosts_own }
      Place { ..suited, vessel: if guest == :stork { :plate } else { :jar } }
    }
  }
}

fn hated_soup(animal: Animal) -> Food {
  match animal.hates {
    :fish => :fish_broth
    :grapes => :grape_juice
    :peas => :pea_soup
    :corn => :corn_chowder
  }
}
