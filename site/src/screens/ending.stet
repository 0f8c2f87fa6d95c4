// The moral, the neighbors' last words, and a look back over the year.
import ../art/heads { Mood }
import ../art/thumbnails { Portrait, VesselThumbnail }
import ../rules/judging { Helping }
import ../rules/moral { Regard, moral, regard, tally }
import ../rules/occasions { Occasion, neighbors }
import ../rules/tale { Tale }
import ../words/epilogue { last_word, mishaps, outcome, reckoning, visit_summary }
import ./fitting_room { FittingRoom }
import ./parts { Stamp }

pub view Ending(tale: Tale, on.start_over) {
  live counts = tally(tale)
  live lesson = moral(@counts)

  <main class="ending">
    <hgroup class="moral">
      <Portrait
        animal={tale.hero}
        mood={if @lesson is :kindly | :sharp_eyed | :sorry { :happy } else { :troubled }}
      />
      <h1 tabindex="-1" autofocus>"The Tale of the {@lesson.epithet} {tale.hero.title}"</h1>
      <p>"Moral: " <em>{@lesson.saying}</em></p>
    </hgroup>
    <ul class="last-words">
      for animal in neighbors(tale.hero) {
        feeling = regard(tale, animal)
        <li>
          <Portrait animal={animal} mood={face(feeling)}/>
          <b>{animal.title}</b>
          <q>{last_word(animal, feeling)}</q>
        </li>
      }
    </ul>
    <section>
      <h2>"Your {tale.helpings.size} helpings"</h2>
      <ul class="reckoning">
        for (count, meaning) in reckoning(@counts) key meaning {
          <li><b>{count}</b> " {meaning}"</li>
        }
      </ul>
      <ol class="chronicle">
        for occasion in Occasion.all { <Chapter tale={tale} occasion={occasion}/> }
      </ol>
    </section>
    <button class="primary large" on.click={on.start_over()}>"Tell another tale"</button>
    <section>
      <h2>"Now that nobody’s feelings can be hurt, try any mouth in any vessel"</h2>
      <FittingRoom/>
    </section>
  </main>
}

table face(regard: Regard) -> Mood {
  :aggrieved(_) => :cross
  :wronged      => :troubled
  :even         => :calm
  _             => :happy
}

view Chapter(tale: Tale, occasion: Occasion) {
  <li>
    <h3>{occasion.title}</h3>
    for helping in tale.dinner(occasion) key helping.place.animal {
      <Entry tale={tale} helping={helping}/>
    }
    <p class="afterward">
      {visit_summary(tale.visits[Int(occasion)], tale.answers[Int(occasion)])}
    </p>
  </li>
}

view Entry(tale: Tale, helping: Helping) {
  live stamp = Stamp.of(helping.reaction)

  <p class="entry {@stamp.name}">
    <VesselThumbnail vessel={helping.place.vessel} food={helping.place.food}/>
    <span>
      "{helping.place.animal.title}: " <b>{@stamp.label}</b>
      if not helping.place.troubles().is_empty() {
        " " <small class="mishaps">{mishaps(helping)}</small>
      }
      if helping.is_grievance() { " " <small>{outcome(tale, helping)}</small> }
      if helping.is_sly() { " " <small>"but you knew"</small> }
    </span>
  </p>
}
