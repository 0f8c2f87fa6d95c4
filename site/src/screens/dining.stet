// The guests try what the player has served, and say what they think of it.
import ../rules/notebook { grudges_dropped }
import ../rules/tale { Move, Tale }
import ../words/narration { aside, dinner_summary }
import ../words/speeches { verdict }
import ./parts { Footer, Heading, ServedPlace, Stamp }

pub view Dining(tale: Tale, on.play: Move) {
  live helpings = tale.dinner(tale.occasion)

  <main class="evening dining">
    <Heading
      title="Your {tale.occasion.title}"
      narration="Dinner is served. Watch closely, for your guests can see you watching."
    />
    <ul class="places">
      for helping in @helpings key helping.place.animal {
        stamp = Stamp.of(helping.reaction)
        <ServedPlace
          host={tale.hero}
          occasion={tale.occasion}
          place={helping.place}
          name={helping.place.animal.title}
          mood={stamp.mood}
          stamp={stamp}
        >
          <p class="verdict">{verdict(helping)}</p>
          for grudge in grudges_dropped(tale, helping) key grudge.occasion {
            <p class="amends">
              "After this, let us forget all about your {grudge.occasion.title}."
            </p>
          }
          if aside(helping) is some(truth) { <p class="truth">{truth}</p> }
        </ServedPlace>
      }
    </ul>
    <Footer>
      <p class="summary">{dinner_summary(tale.occasion, @helpings)}</p>
      <button class="primary large" on.click={on.play(:go_visiting)}>"See who invites you"</button>
    </Footer>
  </main>
}
