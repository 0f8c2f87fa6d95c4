// What the player has learned about a neighbor.
import ./animals { Animal }
import ./apologies { Apology, Fate }
import ./judging { Helping, Memory }
import ./occasions { Occasion }
import ./tale { Tale }
import ./things { Flavor, Vessel }
import ./troubles { Place }
import ./visits { is_owed, line }

// Each trouble is noted once. The player is shown all that they've learned, and nothing else.
pub fn known_troubles(tale: Tale, animal: Animal) -> List<Memory> {
  claim every note in result {
    tale.memories.has(note) and note.animal == animal and tale.has_learned(note)
  }

  claim every memory in tale.memories {
    if memory.animal == animal and tale.has_learned(memory) {
      result.any(it => it.trouble == memory.trouble)
    }
  }

  var notes = List<Memory>()
  for memory in tale.memories {
    if memory.animal != animal or not tale.has_learned(memory) { continue }
    match notes.find_where(it => it.trouble == memory.trouble) {
      none => notes.push(memory)
      // Once the guest knows that the player knows, it's no longer a secret.
      some(at) => if notes[at].source == :gossip { notes[at] = memory }
    }
  }

  notes
}

pub fn sealed_letters(tale: Tale, animal: Animal) -> List<Memory> {
  tale.memories.filter(it => it.animal == animal and not tale.has_learned(it))
}

// Every place at which the player has watched this animal dine, at home or away.
fn sightings(tale: Tale, animal: Animal) -> List<Place> {
  places = tale.helpings.map(it => it.place) + tale.visits.flat_map(it => it.places())
  places.filter(it => it.animal == animal)
}

// Only soup counts, since a vessel that will do for soup will do for anything.
pub fn good_vessels(tale: Tale, animal: Animal) -> List<Vessel> {
  drinks = sightings(tale, animal).filter(it => it.food.is_liquid and it.fit() == :eats)
  Vessel.all.filter(vessel => drinks.any(it => it.vessel == vessel))
}

pub fn known_favorite(tale: Tale, animal: Animal) -> Flavor? {
  is_known = tale.visits.any(it => it.host == animal)
    or tale.helpings.any(it => it.place.animal == animal and it.reaction is :delighted)
  if is_known { animal.loves } else { none }
}

// The grievances that this animal has in the line, as far as the player can tell. It goes by the
// visits that they've answered, since a grudge that went any sooner would give its host away.
pub fn grudges(tale: Tale, animal: Animal) -> List<Helping> {
  // A grudge that's being repaid stays until the player has answered, and no longer.
  claim every i, visit in tale.visits {
    if visit.repays is some(grievance) {
      result.has(grievance) == (visit.host == animal and i >= tale.answers.size)
    }
  }

  tale.helpings.filter(
    it => it.place.animal == animal
      and is_owed(it, tale.helpings, tale.answered_visits(), tale.apologies)
  )
}

// Whether the guest is asked to a dinner that's yet to be served, before their turn to repay this.
// Each visit repays one grievance and others only join the end of the line, so no turn is ever put
// off, except by an apology.
//
// This goes by all the visits, while `grudges` goes by the answered ones. So a grudge that's being
// repaid is still listed but has left this line, and that's what makes its note say "too late".
pub fn can_be_mended(tale: Tale, grudge: Helping) -> Bool {
  claim if tale.visits.any(it => it.settles(grudge)) { not result }

  ahead = line(tale.helpings, tale.visits, tale.apologies).find(grudge) else return false
  Occasion.all.any(
    it => tale.dinner(it).is_empty()
      and Int(it) <= tale.visits.size + ahead
      and it.guests(tale.hero).has(grudge.place.animal)
  )
}

// The grievances in the line that this helping has just talked its guest out of repaying.
pub fn grudges_dropped(tale: Tale, helping: Helping) -> List<Helping> {
  if helping.reaction is not :delighted { return [] }
  earlier = tale.helpings.filter(it => Int(it.occasion) < Int(helping.occasion))
  earlier.filter(
    it => it.place.animal == helping.place.animal
      and is_owed(it, earlier, tale.visits, tale.apologies)
  )
}

// What has come of the player's apology for this helping, if they made one.
pub fn fate_of_apology(tale: Tale, helping: Helping) -> Fate? {
  tale.apologies.first_where(it => it.covers(helping))?.fate(tale.helpings)
}

// The apology that this helping has just made good, or shown to be hollow.
pub fn apology_tried(tale: Tale, helping: Helping) -> Apology? {
  tale.apologies.first_where(it => it.is_tried_by(helping))
}
