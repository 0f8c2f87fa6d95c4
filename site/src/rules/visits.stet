// After each of the player's dinners, a neighbor returns the invitation.
import ./animals { Animal }
import ./apologies { Apology, is_behind, joins_line_at }
import ./hosting { kindly_place, own_place, reasons_to_change, spiteful_place }
import ./judging { Helping }
import ./occasions { Occasion, neighbors }
import ./things { Seat }
import ./troubles { Place, Trouble }

// `place` is the player's. The witness is a second guest, who remembers how the player fared.
// `repays` is the helping that the host is getting even for, which says at which dinner it was
// served.
pub data Visit { occasion: Occasion, host: Animal, witness: Animal, place: Place, repays: Helping? }

// One of the player's own needs, which they told the table at the visit that followed `occasion`.
pub data Telling { occasion: Occasion, need: Trouble }

// A guest comes to a dinner only once, so the dinner and the guest identify a grievance.
pub fn Visit.settles(self, grievance: Helping) -> Bool {
  repaid = @repays else return false
  repaid.occasion == grievance.occasion and repaid.place.animal == grievance.place.animal
}

// A guest who's delighted at a later dinner lets the matter drop.
pub fn is_made_up(grievance: Helping, helpings: [Helping]) -> Bool {
  helpings.any(
    it => it.place.animal == grievance.place.animal
      and it.reaction is :delighted
      and Int(it.occasion) > Int(grievance.occasion)
  )
}

// Whether a grievance is in the line to be repaid.
pub fn is_owed(
  helping: Helping,
  helpings: [Helping],
  visits: [Visit],
  apologies: [Apology],
) -> Bool {
  helping.is_grievance()
    and not visits.any(it => it.settles(helping))
    and not is_made_up(helping, helpings)
    and apologies.all(it => not it.covers(helping) or it.is_broken(helpings))
}

// The grievances that are owed, in the order that they'll be repaid. Of those that join at one
// dinner, any that come back are older than the new ones, and so go first.
pub fn line(helpings: [Helping], visits: [Visit], apologies: [Apology]) -> List<Helping> {
  claim is_permutation(result, helpings.filter(it => is_owed(it, helpings, visits, apologies)))
  claim every later in 0..result.size {
    every earlier in 0..later { not is_behind(result[earlier], result[later], apologies) }
  }

  // Those that are level keep their order, which is that of the seats.
  claim keeps_ties(
    result,
    helpings.filter(it => is_owed(it, helpings, visits, apologies)),
    (a, b) => turn_of(a, apologies) < turn_of(b, apologies),
  )

  helpings
    .filter(it => is_owed(it, helpings, visits, apologies))
    .sorted_by(it => turn_of(it, apologies))
}

fn turn_of(grievance: Helping, apologies: [Apology]) -> (Int, Int) {
  (Int(joins_line_at(grievance, apologies)), Int(grievance.occasion))
}

// Whether a place has just one thing wrong with it, of the same kind as this trouble.
pub spec fn is_in_kind(place: Place, suffered: Trouble) -> Bool {
  (place.fit() != :eats) == (suffered is :out_of_reach(_) | :too_shallow(_))
    and (place.food.flavor == place.animal.hates) == (suffered is :distaste(_))
    and (place.seat == place.animal.bad_seat) == (suffered is :discomfort(_))
}

// Whether the host of `later` had watched the player at `earlier`, and should have known better.
pub spec fn repeats_a_mistake(earlier: Visit, later: Visit) -> Bool {
  (later.host == earlier.host or later.host == earlier.witness) and any seen: Trouble {
    earlier.place.suffers(seen)
      and any trouble: Trouble { later.place.suffers(trouble) and seen.warns_of(trouble) }
  }
}

// Whether the host of `later` had been told at `earlier` of something that's wrong with the place.
pub spec fn ignores_a_telling(telling: Telling, earlier: Visit, later: Visit) -> Bool {
  telling.occasion == earlier.occasion
    and (later.host == earlier.host or later.host == earlier.witness)
    and any trouble: Trouble {
      later.place.suffers(trouble) and telling.need.warns_of(trouble)
    }
}

// Whoever is at the head of the line is the next host. If it's empty, the neighbors take turns.
pub fn next_visit(
  hero: Animal,
  occasion: Occasion,
  helpings: [Helping],
  visits: [Visit],
  apologies: [Apology],
  tellings: [Telling],
) -> Visit {
  claim result.occasion == occasion and result.place.animal == hero
  claim (result.repays is none) == helpings.all(it => not is_owed(it, helpings, visits, apologies))
  claim if result.repays is some(grievance) {
    helpings.has(grievance)
      and is_owed(grievance, helpings, visits, apologies)
      and grievance.place.animal == result.host
  }

  claim result.repays == line(helpings, visits, apologies).first()
  claim every helping in helpings {
    if is_owed(helping, helpings, visits, apologies) {
      result.repays is some(grievance) and not is_behind(grievance, helping, apologies)
    }
  }

  claim if result.repays?.reaction is some(:offended(trouble, _)) {
    is_in_kind(result.place, trouble)
  }

  // A repayment can be felt.
  claim result.repays is none or not result.place.troubles().is_empty()

  // A host with no grievance causes no trouble that they could foresee.
  claim result.repays is not none or visits.all(it => not repeats_a_mistake(it, result))
  claim result.repays is not none
    or every telling in tellings { visits.all(it => not ignores_a_telling(telling, it, result)) }

  repays = copy line(helpings, visits, apologies).first()
  host = repays?.place.animal else next_in_turn(neighbors(hero), visits)
  place = match repays?.reaction {
    some(:offended(trouble, _)) => spiteful_place(host, hero, trouble)
    else => kindly_place(host, hero, knowledge_of(host, visits, tellings).troubles())
  }

  // Two who dislike different seats can always share the two seats that are left.
  company = neighbors(hero).filter(it => it.bad_seat != host.bad_seat)
  Visit { occasion, host, witness: next_in_turn(company, visits), place, repays }
}

fn next_in_turn(animals: [Animal], visits: [Visit]) -> Animal {
  animals.min_by(animal => visits.count(it => it.host == animal))
    else panic("there's nobody to ask")
}

// What one neighbor knows of the player's troubles, from the visits that they were at.
pub data Knowledge { seen: List<Trouble>, told: List<Trouble> }

pub fn knowledge_of(animal: Animal, visits: [Visit], tellings: [Telling]) -> Knowledge {
  Knowledge { seen: seen_by(animal, visits), told: told_to(animal, visits, tellings) }
}

pub fn Knowledge.troubles(self) -> List<Trouble> { @seen + @told }

// The player's troubles that this neighbor has watched.
fn seen_by(animal: Animal, visits: [Visit]) -> List<Trouble> {
  claim every trouble: Trouble {
    result.has(trouble)
      == visits.any(it => (it.host == animal or it.witness == animal) and it.place.suffers(trouble))
  }

  visits.filter(it => it.host == animal or it.witness == animal).flat_map(it => it.place.troubles())
}

// The player's needs that this neighbor was there to hear.
fn told_to(animal: Animal, visits: [Visit], tellings: [Telling]) -> List<Trouble> {
  claim every need: Trouble {
    result.has(need) == any telling in tellings {
      telling.need == need
        and visits.any(
          it => it.occasion == telling.occasion and (it.host == animal or it.witness == animal)
        )
    }
  }

  attended = visits.filter(it => it.host == animal or it.witness == animal)
  tellings.filter(telling => attended.any(it => it.occasion == telling.occasion)).map(it => it.need)
}

// The troubles that a host with a grudge had to find out about, since nothing that they'd seen or
// been told at an earlier visit warned of them.
pub fn found_out(visit: Visit, earlier: [Visit], tellings: [Telling]) -> List<Trouble> {
  claim every trouble: Trouble {
    result.has(trouble)
      == (visit.repays is not none
        and visit.place.suffers(trouble)
        and not earlier.any(it => warned(it, visit.host, trouble, tellings)))
  }

  if visit.repays is none { return [] }
  known = knowledge_of(visit.host, earlier, tellings).troubles()
  visit.place.troubles().filter(trouble => not known.any(it => it.warns_of(trouble)))
}

// The part of what a kind host knew that made them change their usual place.
pub fn heeded(visit: Visit, earlier: [Visit], tellings: [Telling]) -> Knowledge {
  (host, hero) = (visit.host, visit.place.animal)
  knowledge = knowledge_of(host, earlier, tellings)
  Knowledge {
    seen: reasons_to_change(host, hero, knowledge.seen),
    told: reasons_to_change(host, hero, knowledge.told),
  }
}

// Whether this neighbor was at the visit, and saw or was told something that warns of the trouble.
spec fn warned(visit: Visit, animal: Animal, trouble: Trouble, tellings: [Telling]) -> Bool {
  (visit.host == animal or visit.witness == animal)
    and (tellings.any(it => it.occasion == visit.occasion and it.need.warns_of(trouble))
      or any seen: Trouble { visit.place.suffers(seen) and seen.warns_of(trouble) })
}

// The whole table, in the order of its seats. The two old neighbors know how to suit each other.
pub fn Visit.places(self) -> List<Place> {
  var free = Seat.all.filter(it => it != @place.seat)
  if free[0] == @host.bad_seat or free[1] == @witness.bad_seat { free.reverse() }
  hosts = Place { ..own_place(@host), seat: free[0] }
  witnesses = Place { ..own_place(@witness), seat: free[1] }
  [@place, hosts, witnesses].sorted_by(it => Int(it.seat))
}
