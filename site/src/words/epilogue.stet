// What's said when the year is over.
import ../rules/animals { Animal }
import ../rules/moral { Regard, Tally }
import ../rules/tale { Answer, Tale }
import ../rules/judging { Helping }
import ../rules/visits { Visit, is_made_up }

table praise(animal: Animal) -> Str {
  :fox      => "I never once caught you at it. I begin to think you are simply nice."
  :stork    => "A most considerate neighbor, my dear."
  :hare     => "When’s the next one? Is it tomorrow?"
  :bear     => "Good neighbor. Come again."
  :crow     => "I have reviewed the whole year, and I approve."
  :tortoise => "I shall remember you fondly for a hundred years."
}

pub fn last_word(animal: Animal, regard: Regard) -> Text {
  match regard {
    :aggrieved(occasion) =>
      "I haven’t forgotten your {occasion.title}. Do come to dinner next year."
    :wronged => "I did my best for you, and you called it an insult."
    :reconciled => "You got it wrong, and then you put it right."
    :even => "We are even, you and I. Let us leave it there."
    :deceived => "Such a kind soul. You would never do it on purpose."
    :fond => praise(animal)
  }
}

// The counts behind the moral, leaving out those that are zero.
pub fn reckoning(tally: Tally) -> List<(Int, Str)> {
  lines: List<(Int, Str)> = [
    (tally.pleased, "served just right"),
    (tally.accidents, "wrong by honest accident"),
    (tally.sly, "forgiven, though you knew"),
    (tally.oversights, "wrong for want of opening a letter"),
    (tally.insults, "wrong when you knew better"),
  ]
  lines.filter(line => line.0 > 0)
}

// What became of a grievance.
pub fn outcome(tale: Tale, grievance: Helping) -> Text {
  if tale.visits.first_where(it => it.settles(grievance)) is some(visit) {
    return "repaid after {visit.occasion.short_title}"
  }

  if is_made_up(grievance, tale.helpings) { "made up for" } else { "never repaid" }
}

pub fn visit_summary(visit: Visit, answer: Answer) -> Text {
  host = visit.host.title
  if visit.repays is some(grievance) {
    return "Then {host} paid you back for your {grievance.occasion.title}."
  }

  match answer {
    :thanks => "Then {host} fed you well."
    :accident => "Then {host} blundered, and you forgave it."
    :insult => "Then {host} blundered, and you took offense."
  }
}
