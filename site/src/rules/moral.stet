// What the neighbors make of the player, once the year is over.
import ./animals { Animal }
import ./apologies { Apology }
import ./judging { Helping }
import ./notebook { fate_of_apology, grudges }
import ./occasions { Occasion }
import ./tale { Tale, gave_notice, is_sealed }
import ./troubles { Trouble }
import ./visits { is_made_up, is_owed }

// The first five count helpings, and none is counted in two of them.
pub data Tally {
  pleased: Int = 0,
  accidents: Int = 0,
  sly: Int = 0,         // The player knew, and the guest didn't think so.
  oversights: Int = 0,  // The guest thought that the player knew, and they didn't.
  insults: Int = 0,
  amends: Int = 0,  // Treats that made up for an insult, after the player last knew better.
  false_accusations: Int = 0,
}

pub fn tally(tale: Tale) -> Tally {
  claim result.pleased + result.accidents + result.sly + result.oversights + result.insults
    == tale.helpings.size
  claim (result.sly > 0 or result.insults > 0) == tale.helpings.any(it => it.host_knew())
  claim (result.oversights > 0 or result.insults > 0)
    == tale.helpings.any(it => it.reaction is :offended(_, _))
  claim (result.false_accusations > 0) == any host: Animal { was_wronged(tale, host) }
  claim (result.amends > 0) == made_amends(tale)

  helpings = tale.helpings
  Tally {
    pleased: helpings.count(it => it.reaction is :content | :delighted),
    accidents: helpings.count(it => it.reaction is :forgiving(_) and not it.host_knew()),
    sly: helpings.count(it => it.is_sly()),
    oversights: helpings.count(it => it.is_grievance() and not it.host_knew()),
    insults: helpings.count(it => it.is_grievance() and it.host_knew()),
    amends: helpings.count(it => makes_amends(it, helpings, tale.apologies)),
    false_accusations: wronged_hosts(tale).size,
  }
}

// Whether this helping delighted a guest whom the player had knowingly insulted, or kept their word
// to one, and came after the last dinner at which they knew better.
fn makes_amends(treat: Helping, helpings: [Helping], apologies: [Apology]) -> Bool {
  keeps_word = not treat.is_grievance() and apologies.any(it => it.is_tried_by(treat))
  (treat.reaction is :delighted or keeps_word)
    and helpings.any(
      it => it.place.animal == treat.place.animal and it.is_grievance() and it.host_knew()
    )
    and not helpings.any(it => it.host_knew() and Int(it.occasion) >= Int(treat.occasion))
}

// The hosts who meant well, and were accused anyway.
fn wronged_hosts(tale: Tale) -> List<Animal> {
  claim every animal: Animal { result.has(animal) == was_wronged(tale, animal) }

  var hosts = List<Animal>()
  for i, answer in tale.answers {
    if answer == :insult and tale.visits[i].repays is none { hosts.push(tale.visits[i].host) }
  }

  hosts
}

spec fn was_wronged(tale: Tale, host: Animal) -> Bool {
  any i in 0..tale.answers.size {
    tale.answers[i] == :insult and tale.visits[i].repays is none and tale.visits[i].host == host
  }
}

// For the moral, keeping your word to a guest counts as delighting them.
spec fn is_treat(helping: Helping, apologies: [Apology]) -> Bool {
  helping.reaction is :delighted
    or (helping.reaction is not :offended(_, _)
      and apologies.any(it => it.guest == helping.place.animal and it.due == helping.occasion))
}

// Whether a guest who was knowingly insulted had a treat after the player had last known better.
spec fn made_amends(tale: Tale) -> Bool {
  any treat in tale.helpings {
    any slight in tale.helpings {
      slight.reaction is :offended(_, _)
        and slight.host_knew()
        and is_treat(treat, tale.apologies)
        and treat.place.animal == slight.place.animal
        and every lapse in tale.helpings {
          if lapse.host_knew() { Int(lapse.occasion) < Int(treat.occasion) }
        }
    }
  }
}

// How one neighbor feels about the player in the end.
pub type Regard =
  | aggrieved(Occasion)
  | wronged
  | reconciled
  | word_kept
  | trusting
  | even
  | deceived
  | fond

pub fn regard(tale: Tale, animal: Animal) -> Regard {
  spec theirs = tale.helpings.filter(it => it.place.animal == animal)
  claim (result is :aggrieved(_))
    == theirs.any(it => is_owed(it, tale.helpings, tale.answered_visits(), tale.apologies))
  claim if result is :aggrieved(dinner) {
    theirs.any(
      it => it.occasion == dinner
        and is_owed(it, tale.helpings, tale.answered_visits(), tale.apologies)
    )
  }

  claim result is :aggrieved(_) or (result is :wronged) == was_wronged(tale, animal)
  claim if result is :even {
    tale.visits.any(it => it.host == animal and it.repays is not none)
  }

  claim if result is :reconciled {
    theirs.any(it => it.reaction is :offended(_, _) and is_made_up(it, tale.helpings))
  }

  claim if result is :word_kept {
    tale.apologies.any(
      apology => apology.guest == animal
        and theirs.any(it => apology.due == it.occasion and it.reaction is not :offended(_, _))
    )
  }

  claim if result is :trusting {
    tale.apologies.any(
      apology => apology.guest == animal and theirs.all(it => apology.due != it.occasion)
    )
  }

  claim if result is :deceived | :fond {
    theirs.all(it => it.reaction is not :offended(_, _))
      and (result is :deceived) == theirs.any(it => it.host_knew())
  }

  if grudges(tale, animal).first() is some(grudge) { return :aggrieved(grudge.occasion) }
  if wronged_hosts(tale).has(animal) { return :wronged }
  helpings = tale.helpings.filter(it => it.place.animal == animal)
  if helpings.last_where(it => it.is_grievance()) is some(grievance) {
    return match fate_of_apology(tale, grievance) {
      some(:kept(_)) => :word_kept
      some(:trusted | :waiting(_)) => :trusting
      else => if is_made_up(grievance, helpings) { :reconciled } else { :even }
    }
  }

  if helpings.any(it => it.is_sly()) { :deceived } else { :fond }
}

pub table Moral | epithet: Str | saying: Str {
  spiteful      | "Spiteful"   | "Whoever serves spite had better like the taste of it."
  sly           | "Sly"        | "An unkindness is no smaller for going unnoticed."
  sorry         | "Sorry"      | "It is never too late to change the dish."
  forgetful     | "Forgetful"  | "It is no use knowing better, unless you do better."
  hasty         | "Hasty"      | "A letter unopened has still been sent."
  suspicious    | "Suspicious" | "Look for an insult, and you will find one in every dish."
  kindly        | "Kindly"     | "There is no shame in not knowing, only in not learning."
  sharp_eyed    | "Sharp-Eyed" | "Look at the mouth before you choose the dish."
}

pub fn moral(tally: Tally) -> Moral {
  // Nobody is called unkind for what they didn't know, or praised after giving offense.
  claim if result is :spiteful | :sly | :sorry | :forgetful { tally.insults > 0 or tally.sly > 0 }
  claim (result is :kindly | :sharp_eyed)
    == (tally.insults <= 0
      and tally.sly <= 0
      and tally.oversights <= 0
      and tally.false_accusations <= 0)

  if tally.sly > 0 and tally.sly > tally.insults { return :sly }
  if tally.insults >= 3 { return :spiteful }
  if tally.insults > 0 {
    return if tally.amends > 0 { :sorry } else { :forgetful }
  }

  if tally.oversights > 0 { return :hasty }
  if tally.false_accusations > 0 { return :suspicious }
  if tally.accidents > 0 { :kindly } else { :sharp_eyed }
}

// The moral answers to what happened at the tables. These claims don't mention the counts, or
// `host_knew`, so they cover every step from a memory to the moral.
pub proof fn the_moral_is_deserved(tale: Tale) {
  spec lesson = moral(tally(tale))
  spec ignored_a_warning =
    tale.helpings.any(helping => tale.memories.any(it => gave_notice(it, helping)))
  spec accused_falsely = any host: Animal { was_wronged(tale, host) }
  claim (lesson is :kindly | :sharp_eyed) == (not ignored_a_warning and not accused_falsely)
  claim (lesson is :suspicious) == (not ignored_a_warning and accused_falsely)
  claim if lesson is :kindly | :sharp_eyed {
    (lesson is :kindly)
      == tale.helpings.any(it => any trouble: Trouble { it.place.suffers(trouble) })
  }

  // Nobody is called unkind for what they had never learned.
  claim if lesson is :spiteful | :sly | :sorry | :forgetful {
    tale.helpings.any(
      helping => tale.memories.any(
        it => gave_notice(it, helping) and not is_sealed(it, tale.opened_letters)
      )
    )
  }

  // Nobody is called sorry who never made amends, or forgetful who did.
  claim if lesson is :sorry | :forgetful { (lesson is :sorry) == made_amends(tale) }

  // Whoever is called sorry followed each dish that they knew was wrong with a dinner that had
  // none, and that was a treat for someone whom they'd knowingly insulted before it.
  claim every lapse in tale.helpings {
    if lesson is :sorry and lapse.host_knew() {
      any treat in tale.helpings {
        Int(lapse.occasion) < Int(treat.occasion)
          and is_treat(treat, tale.apologies)
          and tale.helpings.all(it => it.occasion != treat.occasion or not it.host_knew())
          and tale.helpings.any(
            it => it.place.animal == treat.place.animal
              and it.reaction is :offended(_, _)
              and it.host_knew()
              and Int(it.occasion) < Int(treat.occasion)
          )
      }
    }
  }

  // And only an unread letter can pass for mere haste.
  claim if lesson is :hasty {
    every helping in tale.helpings {
      every memory in tale.memories {
        if gave_notice(memory, helping) { memory.source == :letter }
      }
    }
  }
}

// The claims above go by the letters that are open at the end. This one goes by what the player
// knew as each dinner was served, so a letter can't be held against them after the fact, or excuse
// them once they'd read it.
pub proof fn the_moral_goes_by_what_was_known(tale: Tale) {
  claim (moral(tally(tale)) is :spiteful | :sly | :sorry | :forgetful)
    == tale.helpings.any(it => it.host_knew())
}
