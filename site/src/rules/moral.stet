// What the neighbors make of the player, once the year is over.
import ./animals { Animal }
import ./notebook { grudges }
import ./occasions { Occasion }
import ./tale { Tale }
import ./visits { is_made_up }

// The first five count helpings, and none is counted in two of them.
pub data Tally {
  pleased: Int = 0,
  accidents: Int = 0,
  sly: Int = 0,         // The player knew, and the guest didn't think so.
  oversights: Int = 0,  // The guest thought that the player knew, and they didn't.
  insults: Int = 0,
  amends: Int = 0,
  false_accusations: Int = 0,
}

pub fn tally(tale: Tale) -> Tally {
  helpings = tale.helpings
  Tally {
    pleased: helpings.count(it => it.reaction is :content | :delighted),
    accidents: helpings.count(it => it.reaction is :forgiving(_) and not it.host_knew),
    sly: helpings.count(it => it.is_sly()),
    oversights: helpings.count(it => it.is_grievance() and not it.host_knew),
    insults: helpings.count(it => it.is_grievance() and it.host_knew),
    amends: helpings.count(it => it.is_grievance() and is_made_up(it, helpings)),
    false_accusations: wronged_hosts(tale).size,
  }
}

// The hosts who meant well, and were accused anyway.
fn wronged_hosts(tale: Tale) -> List<Animal> {
  var hosts = List<Animal>()
  for i, answer in tale.answers {
    if answer == :insult and tale.visits[i].repays is none { hosts.push(tale.visits[i].host) }
  }

  hosts
}

// How one neighbor feels about the player in the end.
pub type Regard = aggrieved(Occasion) | wronged | reconciled | even | deceived | fond

pub fn regard(tale: Tale, animal: Animal) -> Regard {
  if grudges(tale, animal).first() is some(grudge) { return :aggrieved(grudge.occasion) }
  if wronged_hosts(tale).has(animal) { return :wronged }
  helpings = tale.helpings.filter(it => it.place.animal == animal)
  if helpings.last_where(it => it.is_grievance()) is some(grievance) {
    return if is_made_up(grievance, helpings) { :reconciled } else { :even }
  }

  if helpings.any(it => it.is_sly()) { :deceived } else { :fond }
}

pub table Moral | epithet: Str | saying: Str {
  spiteful      | "Spiteful"   | "Whoever serves spite had better like the taste of it."
  sly           | "Sly"        | "An unkindness is no smaller for going unnoticed."
  mended        | "Sorry"      | "It is never too late to change the dish."
  forgetful     | "Forgetful"  | "Once is an accident. Twice is a menu."
  unread        | "Hasty"      | "A letter unopened has still been sent."
  suspicious    | "Suspicious" | "Look for an insult, and you will find one in every dish."
  learner       | "Kindly"     | "There is no shame in not knowing, only in not learning."
  flawless      | "Sharp-Eyed" | "Look at the mouth before you choose the dish."
}

pub fn moral(tally: Tally) -> Moral {
  // Nobody is called unkind for what they didn't know, or praised after giving offense.
  claim if result is :spiteful | :sly | :mended | :forgetful { tally.insults > 0 or tally.sly > 0 }
  claim (result is :learner | :flawless)
    == (tally.insults <= 0
      and tally.sly <= 0
      and tally.oversights <= 0
      and tally.false_accusations <= 0)

  if tally.sly > 0 and tally.sly > tally.insults { return :sly }
  if tally.insults >= 3 { return :spiteful }
  if tally.insults > 0 {
    return if tally.amends > 0 { :mended } else { :forgetful }
  }

  if tally.oversights > 0 { return :unread }
  if tally.false_accusations > 0 { return :suspicious }
  if tally.accidents > 0 { :learner } else { :flawless }
}
