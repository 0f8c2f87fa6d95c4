// Who would take offense at a table that hasn't been served yet.
import ./animals { Animal }
import ./judging { Memory, judge }
import ./setting { Setting }
import ./tale { Tale }
import ./troubles { Place, Trouble }

// `is_unread` means that the warning is in a sealed letter, which telling of it would give away.
pub data Offense {
  key guest: Animal,
  trouble: Trouble,
  warning: Memory,
  is_unread: Bool,
  breaks_word: Bool,
}

// These are in the order of the seats.
pub fn offenses(tale: Tale, setting: Setting) -> List<Offense> {
  setting.places().filter_map(place => offense_at(tale, place))
}

fn offense_at(tale: Tale, place: Place) -> Offense? {
  :offended(trouble, warning) = judge(place, tale.memories) else return none
  Offense {
    guest: place.animal,
    trouble,
    warning,
    is_unread: not tale.has_learned(warning),
    breaks_word: tale.apologies.any(it => it.guest == place.animal and it.due == tale.occasion),
  }
}
