// What's said when the year is over.
import ../rules/animals { Animal }
import ../rules/moral { Regard, Tally }
import ../rules/tale { Answer, Tale }
import ../rules/judging { Helping }
import ../rules/notebook { fate_of_apology }
import ../rules/visits { Visit, is_made_up }
import ./naming { served_in }
import ./narration { listed }

table praise(animal: Animal) -> Str {
  :fox      => "I never once caught you at it. I begin to think you are simply nice."
  :stork    => "A most considerate neighbor, my dear."
  :hare     => "When’s the next one? Is it tomorrow?"
  :bear     => "Good neighbor. Come again."
  :crow     => "I have reviewed the whole year, and I approve."
  :tortoise => "I shall remember you fondly for a hundred years."
}

table threat(animal: Animal) -> Str {
  :fox      => "I have something clever in mind for next year."
  :stork    => "You must dine with me in the spring, my dear."
  :hare     => "Just you wait, just you wait!"
  :bear     => "I shall think about it all winter."
  :crow     => "Do come to dinner next year."
  :tortoise => "I am slow, but I get there."
}

table hurt(animal: Animal) -> Str {
  :fox      => "For once I was up to nothing, and you called it an insult."
  :stork    => "I did my best for you, and you called it an insult."
  :hare     => "An insult, you said! And I tried so hard!"
  :bear     => "I meant well. You called it an insult. That hurt."
  :crow     => "You accused me of an insult, and I was innocent."
  :tortoise => "All those days of cooking, and you called it an insult."
}

table peace(animal: Animal) -> Str {
  :fox      => "You won me back with my favorite dish. Very cunning."
  :stork    => "You made it up to me beautifully, my dear."
  :hare     => "You got it wrong, and then you put it right."
  :bear     => "Bad dinner. Then a very good one. Friends."
  :crow     => "You gave offense, and then made amends. Case closed."
  :tortoise => "It took a while, but you made it up to me."
}

table respect(animal: Animal) -> Str {
  :fox      => "You said sorry and kept your word. I never saw that coming."
  :stork    => "You apologized, my dear, and you kept your word."
  :hare     => "You said sorry, and you kept your word, you really did!"
  :bear     => "You said sorry. You kept your word. Good."
  :crow     => "The record shows that you apologized, and kept your word."
  :tortoise => "I waited to see if you would keep your word, and you did."
}

table trust(animal: Animal) -> Str {
  :fox      => "I took your apology on trust, which is most unlike me."
  :stork    => "You said sorry, my dear, and I take that on trust."
  :hare     => "You said sorry, so I trust you! All forgotten!"
  :bear     => "You said sorry. I trust you."
  :crow     => "I have no proof of your apology, but I take it on trust."
  :tortoise => "You said sorry, and at my age one takes that on trust."
}

table truce(animal: Animal) -> Str {
  :fox      => "Tit for tat. I do like to be even."
  :stork    => "One dish deserved another, my dear, and now we are even."
  :hare     => "You got me, and I got you, so we’re even!"
  :bear     => "We are even, you and I. Let us leave it there."
  :crow     => "I have balanced the books, and we are even."
  :tortoise => "I got even in the end. I generally do."
}

table innocence(animal: Animal) -> Str {
  :fox      => "An honest slip, I’m sure. Nobody could fool me."
  :stork    => "You never meant any harm, my dear. I can always tell."
  :hare     => "Such a kind soul. You would never do it on purpose."
  :bear     => "You didn’t know. I’m sure of it."
  :crow     => "I find you innocent, on all the evidence that I have."
  :tortoise => "In all my years, I have never met a more innocent host."
}

// Each neighbor has their own way of saying each thing.
pub fn last_word(animal: Animal, regard: Regard) -> Text {
  match regard {
    :aggrieved(occasion) => "I haven’t forgotten your {occasion.title}. {threat(animal)}"
    :wronged => hurt(animal)
    :reconciled => peace(animal)
    :word_kept => respect(animal)
    :trusting => trust(animal)
    :even => truce(animal)
    :deceived => innocence(animal)
    :fond => praise(animal)
  }
}

// The counts behind the moral, leaving out those that are zero.
pub fn reckoning(tally: Tally) -> List<(Int, Str)> {
  lines: List<(Int, Str)> = [
    (tally.pleased, "served just right"),
    (tally.accidents, "wrong by honest accident"),
    (tally.sly, "forgiven, though you knew"),
    (tally.oversights, "wrong for want of opening a letter"),
    (tally.insults, "wrong when you knew better"),
  ]
  lines.filter(line => line.0 > 0)
}

// All that was wrong with a helping.
pub fn mishaps(helping: Helping) -> Text {
  listed(helping.place.troubles().map(trouble => match trouble {
    :out_of_reach(vessel) => "couldn’t reach into the {vessel.name}"
    :too_shallow(vessel) => "found the soup too shallow {served_in(vessel)}"
    :distaste(flavor) => "couldn’t stomach {flavor.name}"
    :discomfort(seat) => "couldn’t sit {seat.label}"
  }))
}

// What became of a grievance, and of any apology for it.
pub fn outcome(tale: Tale, grievance: Helping) -> Text {
  match fate_of_apology(tale, grievance) {
    none => settlement(tale, grievance)
    some(:trusted) => "accepted your apology on trust"
    some(:kept(due)) => "accepted your apology, and you kept your word at {due.short_title}"
    some(:broken(due)) => "heard your apology, but you broke your word at {due.short_title}; {settlement(tale, grievance)}"
    some(:waiting(_)) => panic("the year is over, so every dinner has been served")
  }
}

fn settlement(tale: Tale, grievance: Helping) -> Text {
  if tale.visits.first_where(it => it.settles(grievance)) is some(visit) {
    return "repaid after {visit.occasion.short_title}"
  }

  if is_made_up(grievance, tale.helpings) { "made up for" } else { "never repaid" }
}

pub fn visit_summary(visit: Visit, answer: Answer) -> Text {
  host = visit.host.title
  if visit.repays is some(grievance) {
    return "Then {host} paid you back for your {grievance.occasion.title}."
  }

  match answer {
    :thanks => "Then {host} fed you well."
    :accident => "Then {host} blundered, and you forgave it."
    :insult => "Then {host} blundered, and you took offense."
  }
}
