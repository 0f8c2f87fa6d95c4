// The player dines with a neighbor, and it's their turn to judge an awkward dish.
import ../art/heads { Mood }
import ../rules/tale { Answer, Move, Tale }
import ../rules/troubles { Place }
import ../rules/visits { Visit }
import ../words/replies { appraisal, evidence, reply, welcome }
import ../words/speeches { complaint }
import ./parts { Footer, Heading, ServedPlace, Stamp }
import ./pickers { TopicPicker }

pub view Visiting(tale: Tale, visit: Visit, on.play: Move) {
  live answer = if tale.stage == :parting { tale.answers.last() } else { none }
  live is_awkward = not visit.place.troubles().is_empty()

  <main class="evening visiting">
    <Heading
      title="Dinner at {visit.host.title}’s"
      narration="A few days later, {visit.host.title} lays a place for you. {visit.witness.title} is asked too."
    />
    <ul class="places">
      for place in visit.places() key place.animal {
        <ServedPlace
          host={visit.host}
          occasion={visit.occasion}
          place={place}
          name={if place.animal == tale.hero { "You" } else { place.animal.title }}
          is_eating={place.animal != visit.host or @answer is none}
          is_yours={place.animal == tale.hero}
          mood={mood_of(place, visit, @answer)}
          stamp={
            if place.animal == tale.hero and @answer is not none {
              some(truth_of(visit))
            } else {
              none
            }
          }
        >
          if place.animal == visit.host {
            <HostSpeech tale={tale} visit={visit} answer={@answer}/>
          } else if place.animal == visit.witness {
            <p class="muted"><i>"{place.animal.title} says nothing, and notices everything."</i></p>
          } else if not @is_awkward {
            <p>"Everything suits me."</p>
          }
        </ServedPlace>
      }
    </ul>
    <Footer>
      if @answer is some(given) {
        <p class="summary">{appraisal(visit, given)}</p>
        <Telling tale={tale} visit={visit} on.play={on.play(value)}/>
        <button class="primary large" on.click={on.play(:go_home)}>
          if visit.occasion == :midwinter { "Hear the moral" } else { "Go home" }
        </button>
      } else if @is_awkward {
        <h2>"Was it an accident, or an insult?"</h2>
        <ul class="evidence">
          for line in evidence(tale, visit) { <li>{line}</li> }
        </ul>
        <div class="answers">
          <button class="primary large accident" on.click={on.play(:answer(:accident))}>
            "An accident"
          </button>
          <button class="primary large insult" on.click={on.play(:answer(:insult))}>
            "An insult"
          </button>
        </div>
      } else {
        <p class="summary">"There is nothing here to forgive."</p>
        <button class="primary large" on.click={on.play(:answer(:thanks))}>
          "Thank {visit.host.title}"
        </button>
      }
    </Footer>
  </main>
}

// What the player says takes the focus from the button that said it.
view Telling(tale: Tale, visit: Visit, on.play: Move) {
  <div class="telling" tabindex="-1">
    if tale.told() is some(need) {
      <p>
        <q>{complaint(tale.hero, need)}</q>
        " {visit.host.title} and {visit.witness.title} will remember that you told them."
      </p>
    } else if tale.allows(:tell(:vessels)) {
      <p>"{visit.host.title} and {visit.witness.title} might like to know what you need."</p>
      <TopicPicker lead="Tell them about" on.choose={on.play(:tell(value))}/>
    }
  </div>
}

view HostSpeech(tale: Tale, visit: Visit, answer: Answer?) {
  if answer is some(given) {
    <p class="verdict" tabindex="-1" autofocus>{reply(tale, visit, given)}</p>
    if tale.heard(:confided) is some(news) {
      <p class="confidence">
        "And since we’re friends, you should know this. {complaint(news.animal, news.trouble)}"
      </p>
    }
  } else {
    <p>{welcome(visit.host)}</p>
  }
}

fn truth_of(visit: Visit) -> Stamp {
  if visit.repays is not none { return :insult }
  if visit.place.troubles().is_empty() { :content } else { :accident }
}

// The host's face gives nothing away until the player has answered.
fn mood_of(place: Place, visit: Visit, answer: Answer?) -> Mood {
  if not place.troubles().is_empty() {
    return if answer == :insult { :cross } else { :troubled }
  }

  if place.animal != visit.host or answer is none { return :happy }
  if visit.repays is not none { return :cross }
  if answer == :insult { :troubled } else { :happy }
}
