// The guests try what the player has served, and say what they think of it.
import ../rules/notebook { apology_tried, grudges_dropped }
import ../rules/tale { Move, Tale }
import ../words/narration { aside, dinner_summary }
import ../words/speeches { acceptance, verdict, word_kept_or_broken }
import ./parts { Footer, Heading, ServedPlace, Stamp }

pub view Dining(tale: Tale, on.play: Move) {
  live helpings = tale.dinner(tale.occasion)

  <main class="evening dining">
    <Heading
      title="Your {tale.occasion.title}"
      narration="Dinner is served. Watch closely, for your guests can see you watching."
    />
    <ul class="places">
      for helping in @helpings key helping.place.animal {
        stamp = Stamp.of(helping.reaction)
        <ServedPlace
          host={tale.hero}
          occasion={tale.occasion}
          place={helping.place}
          name={helping.place.animal.title}
          mood={stamp.mood}
          stamp={stamp}
        >
          <p class="verdict">{verdict(helping)}</p>
          if apology_tried(tale, helping) is some(apology) {
            <p class="word">{word_kept_or_broken(apology, helping)}</p>
          }
          for grudge in grudges_dropped(tale, helping) key grudge.occasion {
            <p class="amends">
              "After this, let us forget all about your {grudge.occasion.title}."
            </p>
          }
          if aside(helping) is some(truth) { <p class="truth">{truth}</p> }
        </ServedPlace>
      }
    </ul>
    <Footer>
      <p class="summary">{dinner_summary(tale.hero, tale.occasion, @helpings)}</p>
      if @helpings.any(it => it.is_grievance()) {
        <Apologies tale={tale} on.play={on.play(value)}/>
      }
      <button class="primary large" on.click={on.play(:go_visiting)}>"See who invites you"</button>
    </Footer>
  </main>
}

// The guest's reply takes the focus from the button that apologized.
view Apologies(tale: Tale, on.play: Move) {
  <div class="apologies" tabindex="-1">
    for helping in tale.dinner(tale.occasion) key helping.place.animal {
      guest = helping.place.animal
      if tale.allows(:apologize(guest)) {
        <button on.click={on.play(:apologize(guest))}>"Apologize to {guest.title}"</button>
      } else if helping.is_grievance() and tale.apology_to(guest) is some(apology) {
        if apology.covers(helping) {
          <p>"You run after {guest.title}, and say sorry. " <q>{acceptance(apology)}</q></p>
        } else {
          <p>"{guest.title} has heard one apology this year, and won’t hear a second."</p>
        }
      }
    }
  </div>
}
