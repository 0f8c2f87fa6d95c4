// What's said when the player is the guest.
import ../rules/animals { Animal }
import ../rules/apologies { Fate }
import ../rules/judging { Helping }
import ../rules/notebook { fate_of_apology }
import ../rules/tale { Answer, Tale }
import ../rules/troubles { Trouble }
import ../rules/visits { Knowledge, Visit, found_out, heeded, is_made_up, knowledge_of }
import ./naming { bare_flavor_name, dish, plain_name }
import ./narration { listed }

// A host says the same whatever they intend.
pub table welcome(host: Animal) -> Str {
  :fox      => "Do begin. I chose it all with you in mind."
  :stork    => "Come, my dear, you have hardly touched it."
  :hare     => "Eat up, eat up, it’s getting cold!"
  :bear     => "Sit. Eat. I made it for you."
  :crow     => "I shall be most interested to see how you like it."
  :tortoise => "I began cooking this last Tuesday, just for you."
}

// What the host says once the player has answered.
pub fn reply(tale: Tale, visit: Visit, answer: Answer) -> Text {
  earlier = tale.visits_before(visit)
  match visit.repays {
    some(grievance) => repaying_reply(grievance, found_out(visit, earlier, tale.tellings), answer)
    none => kindly_reply(visit, heeded(visit, earlier, tale.tellings), answer)
  }
}

fn repaying_reply(grievance: Helping, from_magpie: [Trouble], answer: Answer) -> Text {
  opening = if answer == :insult { "Quite so." } else { "It was no accident." }
  secret = listed(from_magpie.map(plain_name))
  source = if secret.is_empty() { "" } else { " The Magpie told me of your trouble with {secret}." }
  "{opening} That is for your {grievance.occasion.title}, where you {wrong_done(grievance)}.{source} I’ll say no more about it."
}

// `reasons` are those for which the host changed their usual place.
fn kindly_reply(visit: Visit, reasons: Knowledge, answer: Answer) -> Text {
  has_seen = not reasons.seen.is_empty()
  told = listed(reasons.told.map(plain_name))
  care = if told.is_empty() { "" } else { " You told me about {told}, so I did take care there." }
  match answer {
    :insult =>
      "An insult? I had never seen you struggle with such a thing. How could I have known?{care}"
    :accident if visit.occasion == :midwinter => "Oh, I am sorry! I had no idea.{care}"
    :accident => "Oh, I am sorry! I had no idea. I’ll know better another time.{care}"
    :thanks => match (has_seen, not told.is_empty()) {
      (true, true) =>
        "I have seen what gives you trouble, and you told me about {told}, so I took care."
      (true, false) => "I have seen what gives you trouble, so I took care."
      (false, true) => "You told me about {told}, so I took care."
      (false, false) => "I just gave you what I like best myself. How lucky!"
    }
  }
}

// This follows "you".
pub fn wrong_done(grievance: Helping) -> Text {
  match grievance.reaction {
    :offended(:discomfort(seat), _) => "sat me {seat.label}"
    :offended(:distaste(_), _) => "served me {grievance.place.food.label}"
    else => "served me {dish(grievance.place)}"
  }
}

// What the storyteller thinks of the player's answer.
pub fn appraisal(visit: Visit, answer: Answer) -> Text {
  host = visit.host.title
  match (answer, visit.repays is not none) {
    (:thanks, _) => "You sit back, full and happy."
    (:insult, true) => "You judged rightly. That grievance is paid, and can’t be paid again."
    (:accident, true) =>
      "You judged too kindly. Still, that grievance is paid, and can’t be paid again."
    (:accident, false) => "You judged rightly. {host} meant well, and is glad that you saw it."
    (:insult, false) => "You judged too harshly. {host} meant well, and is too hurt to chat."
  }
}

// The evidence of a host's intentions. It leaves out the present visit, which would give them away.
pub fn evidence(tale: Tale, visit: Visit) -> List<Text> {
  earlier_visits = tale.visits_before(visit)
  history(tale, visit.host, earlier_visits)
    + lessons(tale, visit.host, earlier_visits)
    + ["Remember: a host with a grudge finds out what won’t suit you."]
}

// How the host has left each of the player's dinners. There's always one, since the first host came
// to the Housewarming, and every neighbor has come by May Day.
fn history(tale: Tale, host: Animal, earlier_visits: [Visit]) -> List<Text> {
  var lines = List<Text>()
  for helping in tale.helpings.filter(it => it.place.animal == host) {
    feeling = match helping.reaction {
      :delighted | :content => "happy"
      :forgiving(_) => "having forgiven you"
      :offended(_, _) if earlier_visits.any(it => it.settles(helping)) =>
        "offended, and has repaid it"
      :offended(_, _) if is_made_up(helping, tale.helpings) => "offended, but you made up"
      :offended(_, _) => "offended"
    }

    lines.push("{host.title} left your {helping.occasion.title} {feeling}.")
    if fate_of_apology(tale, helping) is some(fate) {
      lines.push("You made an apology for that, {sequel(host, fate)}.")
    }
  }

  lines
}

fn sequel(host: Animal, fate: Fate) -> Text {
  match fate {
    :trusted => "and {host.title} took it on trust"
    :waiting(due) => "and {host.title} is waiting for your {due.title}"
    :kept(due) => "and kept your word at your {due.title}"
    :broken(due) => "but broke your word at your {due.title}"
  }
}

// Which of the player's troubles the host has seen or been told of, and at whose table.
fn lessons(tale: Tale, host: Animal, earlier_visits: [Visit]) -> List<Text> {
  var lines = List<Text>()
  for visit in earlier_visits {
    at = if visit.host == host { "their own table" } else { "{visit.host.title}’s" }
    learned = knowledge_of(host, [visit], tale.tellings)
    seen = learned.seen.map(it => "saw your trouble with {bare_flavor_name(it)}")
    told = learned.told.map(it => "was told of your trouble with {bare_flavor_name(it)}")
    for fact in seen + told {
      line = "{host.title} {fact} at {at}."
      if not lines.has(line) { lines.push(line) }
    }
  }

  if not lines.is_empty() { return lines }
  ["{host.title} hadn’t seen any of your troubles, or been told of them by you."]
}
