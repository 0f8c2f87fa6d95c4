// The notebook's page about one neighbor.
import icons { Icon }
import ../art/heads { Mood }
import ../rules/animals { Animal }
import ../rules/judging { Source }
import ../rules/notebook {
  can_be_mended, good_vessels, grudges, known_favorite, known_troubles, sealed_letters,
}
import ../rules/tale { Move, Tale }
import ../rules/things { Vessel }
import ../rules/troubles { Trouble }
import ../words/naming { served_in }
import ../words/narration { listed }

pub view Notes(tale: Tale, animal: Animal, on.play: Move) {
  live troubles = known_troubles(tale, animal)
  live vessels = good_vessels(tale, animal).map(it => Text(it.name))

  <ul class="notes" aria-label="Notes on {animal.title}" tabindex="-1">
    for grudge in grudges(tale, animal) key grudge.occasion {
      <li class="grudge">
        <Icon name={icons.cloud_lightning}/>
        <span>
          "Still cross about your {grudge.occasion.title} "
          if grudge.occasion == tale.occasion and tale.allows(:apologize(animal)) {
            <small>"you can still apologize"</small>
          } else if can_be_mended(tale, grudge) {
            <small>"a favorite food might mend it"</small>
          } else {
            <small>"it’s too late for a dish to mend it"</small>
          }
        </span>
      </li>
    }
    if tale.apology_to(animal) is some(apology) and apology.fate(tale.helpings) is :waiting(due) {
      <li class="promise">
        <Icon name={icons.hourglass}/>
        <span>
          "Heard your apology for your {apology.occasion.title} "
          <small>"waiting to see you keep your word at your {due.title}"</small>
        </span>
      </li>
    }
    for note in @troubles key note.trouble {
      <li class="need">
        <Icon name={icons.x}/>
        <span>
          {note_about(note.trouble)} " " <small>{how_learned(note.source)}</small>
          if ruled_out(note.trouble) is some(more) { " " <span class="ruled-out">{more}</span> }
        </span>
      </li>
    }
    if not @vessels.is_empty() {
      <li class="liking"><Icon name={icons.check}/>"Drinks from the {listed(@vessels)}"</li>
    }
    if known_favorite(tale, animal) is some(flavor) {
      <li class="liking"><Icon name={icons.heart}/>"Loves {flavor.name}"</li>
    }
    for letter in sealed_letters(tale, animal) key letter.occasion {
      <li class="sealed">
        <Icon name={icons.mail}/>
        <button class="link" on.click={on.play(:open_letter(letter.occasion))}>
          "Open {animal.title}’s {letter.occasion.short_title} letter"
        </button>
      </li>
    }
    if @troubles.is_empty() and @vessels.is_empty() {
      <li class="muted"><i>"You don’t know {animal.title}’s needs yet."</i></li>
    }
  </ul>
}

pub fn standing(tale: Tale, animal: Animal) -> Mood {
  if grudges(tale, animal).is_empty() { :calm } else { :cross }
}

fn note_about(trouble: Trouble) -> Text {
  match trouble {
    :out_of_reach(vessel) => "Can’t reach into the {vessel.name}"
    :too_shallow(vessel) => "Soup is too shallow {served_in(vessel)}"
    :distaste(flavor) => "Can’t stomach {flavor.name}"
    :discomfort(seat) => "Can’t sit {seat.label}"
  }
}

// A tall vessel may hold no deeper soup than a low one, so the note spells that out.
fn ruled_out(trouble: Trouble) -> Text? {
  :too_shallow(seen) = trouble else return none
  others = Vessel.all.filter(it => it != seen and trouble.warns_of(:too_shallow(it)))
  if others.is_empty() { return none }
  "That rules out soup {listed(others.map(served_in))} too"
}

table how_learned(source: Source) -> Str {
  :watched  => "you saw"
  :confided => "told you"
  :letter   => "wrote to you"
  :gossip   => "says Magpie"
  :asked    => "you asked"
}
