// The pieces that every evening's screen is made of.
import ../art/diner { Diner, lean_time }
import ../art/heads { Mood }
import ../art/room { Room }
import ../art/signs { Sign, signs_of_trouble }
import ../art/thumbnails { Portrait }
import ../rules/animals { Animal }
import ../rules/judging { Reaction }
import ../rules/occasions { Occasion }
import ../rules/troubles { Place }
import ../words/naming { dish }
import ../words/speeches { complaint }

// It takes the focus, so that each new screen starts from the top for eyes and screen readers
// alike.
pub view Heading(title: Str, narration: Str) {
  <hgroup>
    <h1 tabindex="-1" autofocus>{title}</h1>
    <p>{narration}</p>
  </hgroup>
}

// What the player does next. It isn't drawn until the diners have leaned in, since a button that's
// only transparent could be pressed unseen, even by a first press.
pub view Footer(children: view()) {
  var is_time = Window.matches_media("(prefers-reduced-motion: reduce)")

  task wait_for_diners {
    await sleep(lean_time)
    @is_time = true
  }

  if @is_time { <footer class="arriving">children()</footer> }
}

pub table Stamp | label: Str  | mood: Mood {
  delighted     | "Delighted" | :happy
  content       | "Content"   | :happy
  accident      | "Accident"  | :troubled
  insult        | "Insult"    | :cross
}

pub fn Stamp.of(reaction: Reaction) -> Stamp {
  match reaction {
    :delighted => :delighted
    :content => :content
    :forgiving(_) => :accident
    :offended(_, _) => :insult
  }
}

table signs_for(stamp: Stamp?) -> List<Sign> {
  some(:delighted) => [:heart]
  some(:insult)    => [:storm]
  _                => []
}

// One diner trying their dish, with a card beneath for what they have to say.
pub view ServedPlace(
  host: Animal,
  occasion: Occasion,
  place: Place,
  name: Str,
  mood: Mood,
  stamp: Stamp?,
  children: view(),
  is_eating: Bool = true,
  is_yours: Bool = false,
) {
  <li class="place {place.seat.name}-seat" class.yours={is_yours}>
    <Room host={host} occasion={occasion} seat={place.seat}>
      <Diner
        animal={place.animal}
        vessel={place.vessel}
        food={place.food}
        mood={mood}
        is_eating={is_eating}
        signs={signs_of_trouble(place) + signs_for(stamp)}
      />
    </Room>
    if stamp is some(shown) { <strong class="stamp {shown.name}">{shown.label}</strong> }
    <div class="place-card">
      <header>
        <h2>{name} " " <small>{dish(place)}</small></h2>
        <span class="later"><Portrait animal={place.animal} mood={mood}/></span>
      </header>
      <div class="speech later">
        for i, trouble in place.troubles() key i {
          <p class="complaint">{complaint(place.animal, trouble)}</p>
        }
        children()
      </div>
    </div>
  </li>
}
