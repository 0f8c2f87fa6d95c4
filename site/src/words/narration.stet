// What the storyteller says.
import ../rules/animals { Animal }
import ../rules/checking { Offense }
import ../rules/judging { Helping }
import ../rules/occasions { Occasion }
import ./naming { plain_name }

// "Stork", "Stork and Hare", or "Stork, Hare and Bear".
pub fn listed(names: [Text]) -> Text {
  last = names.last() else return ""
  if names.size == 1 { last } else { "{names[..names.size - 1].join(", ")} and {last}" }
}

expect listed(["a"]) == "a" and listed(["a", "b", "c"]) == "a, b and c"

pub table opening(occasion: Occasion) -> Str {
  :housewarming => "You have never met your guests. Look hard at their mouths, and make your best guess."
  :may_day      => "The blossom is out, and a wren has nested in your bowl."
  :midsummer    => "The ants have carried off your plate, and the jug went with it."
  :harvest      => "Your bowl is full of windfalls, and your jar is full of jam."
  :midwinter    => "The frost has cracked your plate and your jar. It’s the last dinner of the year."
}

// The storyteller speaks up when a guest is wrong about what the player knew.
pub fn aside(helping: Helping) -> Text? {
  guest = helping.place.animal.title
  known = listed(helping.known.map(plain_name))
  if helping.is_sly() {
    which = if helping.known == helping.place.troubles() { "" } else { " about {known}" }
    return "You did know{which}, for the Magpie had told you. {guest} has no idea."
  }

  :offended(blamed, _) = helping.reaction else return none
  if helping.known.has(blamed) { return none }
  if helping.host_knew() {
    return "You didn’t know about {plain_name(blamed)}, for you hadn’t opened the letter. But you did know about {known}."
  }

  "You didn’t know, for you hadn’t opened the letter. {guest} thinks you had."
}

// What a check of the table says about one guest.
pub fn forewarning(offense: Offense) -> Text {
  (guest, warning) = (offense.guest.title, offense.warning)
  how = match warning.source {
    :watched => "you watched {guest} struggle with at your {warning.occasion.title}"
    :confided => "{guest} told you of at their own table"
    :letter => "{guest} wrote of in their {warning.occasion.short_title} letter"
    :asked => "{guest} told you of when you asked"
    :gossip => panic("a guest never hears the gossip about them")
  }

  var words = "{guest} will take offense at {plain_name(offense.trouble)}, which "
  if warning.trouble != offense.trouble {
    words.add("is no better than {plain_name(warning.trouble)} that ")
  }

  words.add("{how}.")
  if offense.is_unread {
    words.add(" That letter was still sealed, and has now been opened.")
  }

  if offense.breaks_word { words.add(" You would break your word to {guest}.") }
  words
}

pub fn dinner_summary(hero: Animal, occasion: Occasion, helpings: [Helping]) -> Text {
  offended = helpings.filter(it => it.is_grievance()).map(it => Text(it.place.animal.title))
  if not offended.is_empty() {
    return "{listed(offended)} went home without saying good night."
  }

  forgivers = helpings.filter(it => it.reaction is :forgiving(_)).map(it => it.place.animal)
  if not forgivers.is_empty() {
    pardon = "Not everything went right, but nobody blames you."
    if forgivers.all(it => occasion.next_with(it, hero) is none) { return pardon }
    return "{pardon} Next time, they will expect you to remember."
  }

  "Every dish was licked clean, and nobody wanted to go home."
}
