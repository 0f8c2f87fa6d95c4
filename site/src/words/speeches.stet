// What the animals say at the table.
import ../rules/animals { Animal }
import ../rules/apologies { Apology }
import ../rules/judging { Helping, Memory }
import ../rules/troubles { Trouble }
import ./naming { first_person_name, served_in }

table mouth_name(animal: Animal) -> Str {
  :fox               => "snout"
  :stork             => "bill"
  :hare              => "nose"
  :bear              => "muzzle"
  :crow or :tortoise => "beak"
}

table about_food(animal: Animal) -> Str {
  :fox      => "Grapes are sour. I have always said so."
  :stork    => "Corn sticks in my throat, all the way down."
  :hare     => "The smell of fish turns my whiskers."
  :bear     => "Peas. I can’t abide peas."
  :crow     => "Grapes give me the hiccups."
  :tortoise => "Fish disagrees with me for weeks."
}

table about_seat(animal: Animal) -> Str {
  :fox      => "My fur is far too thick to sit by the fire."
  :stork    => "Under the lantern, I bump my head."
  :hare     => "Under the lantern, my ears get knocked."
  :bear     => "By the fire, I roast in this coat."
  :crow     => "By the window, the draft ruffles every feather."
  :tortoise => "By the window, I’m chilled to the shell."
}

pub fn complaint(animal: Animal, trouble: Trouble) -> Text {
  match trouble {
    :out_of_reach(vessel) => "My {mouth_name(animal)} won’t reach into the {vessel.name}."
    :too_shallow(vessel) =>
      "The soup {served_in(vessel)} is too shallow for my {mouth_name(animal)} to drink."
    :distaste(_) => about_food(animal)
    :discomfort(_) => about_seat(animal)
  }
}

table pardon(animal: Animal) -> Str {
  :fox      => "But how were you to know? I’ll let it pass."
  :stork    => "Still, you couldn’t have known, my dear."
  :hare     => "Oh, but you didn’t know! It’s fine, it’s fine!"
  :bear     => "You didn’t know. No harm done."
  :crow     => "I find no evidence that you knew. Dismissed."
  :tortoise => "You weren’t to know. These things take time."
}

table contentment(animal: Animal) -> Str {
  :fox      => "Nicely done. I can’t find a thing to be clever about."
  :stork    => "Most suitable. Thank you, my dear."
  :hare     => "Finished! Is there more?"
  :bear     => "Good. Very good."
  :crow     => "I have inspected everything, and it will do."
  :tortoise => "Lovely. Don’t wait for me."
}

// What a guest says after any complaints.
pub fn verdict(helping: Helping) -> Text {
  guest = helping.place.animal
  match helping.reaction {
    :delighted => "My favorite! There’s nothing I love like {guest.loves.name}."
    :content => contentment(guest)
    :forgiving(_) => pardon(guest)
    :offended(trouble, warning) =>
      "And you knew about {first_person_name(trouble)}! {reminder(trouble, warning)}"
  }
}

// What a guest says on hearing an apology.
pub fn acceptance(apology: Apology) -> Text {
  due = apology.due
    else return "I am not to dine with you again this year, so I shall take it on trust. It is forgotten."
  "Very well. I shall wait for your {due.title}, and see whether you mean it."
}

// What they say at the dinner that they were waiting for.
pub fn word_kept_or_broken(apology: Apology, helping: Helping) -> Text {
  dinner = apology.occasion.title
  if helping.is_grievance() {
    return "You said that you were sorry for your {dinner}, but you broke your word."
  }

  "You have kept your word. Let us forget all about your {dinner}."
}

fn reminder(trouble: Trouble, warning: Memory) -> Text {
  named = if warning.trouble == trouble { "it" } else { first_person_name(warning.trouble) }
  how = match warning.source {
    :watched => "You watched me struggle with {named} at your {warning.occasion.title}"
    :confided => "I told you about {named} at my own table"
    :letter => "I wrote to you about {named} before your {warning.occasion.title}"
    :asked => "I told you about {named} when you asked, before your {warning.occasion.title}"
    :gossip => panic("a guest never hears the gossip about them")
  }

  if warning.trouble == trouble { "{how}." } else { "{how}, and this is no better." }
}
