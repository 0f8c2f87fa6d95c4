// Who would take offense at a table that hasn't been served yet.
import ./animals { Animal }
import ./judging { Helping, Memory, Reaction, is_grounds, judge }
import ./occasions { Occasion }
import ./setting { Setting }
import ./tale { Tale, is_sealed }
import ./troubles { Place, Trouble }

// `is_unread` means that the warning is in a sealed letter, which telling of it would give away.
pub data Offense {
  key guest: Animal,
  trouble: Trouble,
  warning: Memory,
  is_unread: Bool,
  breaks_word: Bool,
}

// These are in the order of the seats.
pub fn offenses(tale: Tale, setting: Setting) -> List<Offense> {
  // It names only what a guest has grounds to blame the player for, and so never the Magpie's
  // gossip.
  claim every offense in result {
    tale.memories.has(offense.warning)
      and setting.places()
        .any(it => it.animal == offense.guest and is_grounds(offense.warning, it, offense.trouble))
  }

  // It gives away no sealed letter without saying so.
  claim every offense in result {
    offense.is_unread == is_sealed(offense.warning, tale.opened_letters)
  }

  setting.places().filter_map(place => offense_at(tale, place))
}

fn offense_at(tale: Tale, place: Place) -> Offense? {
  :offended(trouble, warning) = judge(place, tale.memories) else return none
  Offense {
    guest: place.animal,
    trouble,
    warning,
    is_unread: not tale.has_learned(warning),
    breaks_word: tale.apologies.any(it => it.guest == place.animal and it.due == tale.occasion),
  }
}

// The proofs below compare a check with what really comes of serving the table.
fn dinner_served(tale: Tale, setting: Setting) -> List<Helping> {
  require tale.allows(:serve(setting))
  claim result.size == 3
  claim every i, helping in result {
    helping.occasion == tale.occasion
      and helping.place == setting.places()[i]
      and helping.reaction == judge(helping.place, tale.memories)
  }

  var after = tale
  _ = after.play(:serve(setting))
  after.helpings[tale.helpings.size..]
}

// Serving the table offends just the guests that were named, in that order, and each blames the
// trouble and cites the warning that was named. So a check that names nobody is safe to trust.
pub proof fn a_check_comes_true(tale: Tale, setting: Setting) {
  require tale.allows(:serve(setting))
  claim dinner_served(tale, setting)
      .filter(it => it.is_grievance())
      .map(it => (it.place.animal, it.reaction))
    == offenses(tale, setting).map(it => (it.guest, Reaction.offended(it.trouble, it.warning)))

  // With just three seats, the prover can try each way that they might go.
  spec served = dinner_served(tale, setting)
  spec places = setting.places()
  prove served == [served[0], served[1], served[2]]
  prove places == [places[0], places[1], places[2]]
  prove served.filter(it => it.is_grievance()).map(it => (it.place.animal, it.reaction))
      == offenses(tale, setting)
        .map(it => (it.guest, Reaction.offended(it.trouble, it.warning))) by {
    cases served[0].is_grievance()
    cases served[1].is_grievance()
    cases served[2].is_grievance()
  }
}

// It warns of a broken word just if serving the table would break an apology to that guest.
pub proof fn a_broken_word_is_foretold(tale: Tale, setting: Setting, served: [Helping]) {
  require tale.allows(:serve(setting)) and dinner_served(tale, setting) == served
  claim every offense in offenses(tale, setting) {
    offense.breaks_word
      == tale.apologies.any(it => it.guest == offense.guest and it.is_broken(served))
  }

  // The prover needs each guest who was named to be found among the three seats.
  prove every offense in offenses(tale, setting) {
    [served[0], served[1], served[2]].any(
      it => it.place.animal == offense.guest and it.is_grievance()
    )
  }
}

fn with_letter_open(tale: Tale, letter: Occasion) -> Tale {
  var after = tale
  _ = after.play(:open_letter(letter))
  after
}

// So an answer still holds once the check, or the player, has opened a letter.
pub proof fn opening_a_letter_changes_no_offense(tale: Tale, setting: Setting, letter: Occasion) {
  claim offenses(with_letter_open(tale, letter), setting)
      .map(it => (it.guest, it.trouble, it.warning))
    == offenses(tale, setting).map(it => (it.guest, it.trouble, it.warning))
}
