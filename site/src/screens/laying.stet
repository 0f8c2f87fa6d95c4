// The player chooses the food, and a seat and a vessel for each guest.
import icons { Icon }
import extra/sortable
import ../art/diner { Diner }
import ../art/room { Room }
import ../presses { keep_to_its_button }
import ../rules/animals { Animal }
import ../rules/checking { Offense, offenses }
import ../rules/occasions { is_in_cupboard, larder }
import ../rules/setting { Draft, PlaceCard, Setting }
import ../rules/tale { Move, Tale }
import ../rules/things { Seat, Vessel }
import ../words/narration { forewarning, listed, opening }
import ../words/speeches { complaint }
import ./notes { Notes, standing }
import ./parts { Heading }
import ./pickers { FoodPicker, SeatPicker, TopicPicker, VesselPicker }
import ./post { Post }

pub view Laying(tale: Tale, on.play: Move) {
  var draft = Draft(tale.occasion.guests(tale.hero))
  live board = sortable.board(
    [@draft.cards],
    card => card.animal,
    card => card.animal.title,
    flow: :across,
    on.move: value.apply(edit @draft.cards, card => card.animal),
  )
  live cupboard = Vessel.all.filter(it => is_in_cupboard(tale.occasion, it))

  // While a guest is being dragged, the room stays put and the others make way.
  fn seat_of(card: PlaceCard) -> Seat {
    var cards = copy @draft.cards
    if @board.planned is some(move) { move.apply(edit cards, it => it.animal) }
    Seat.all[cards.find_where(it => it.animal == card.animal) else panic("the guest has no seat")]
  }

  <main class="evening laying">
    <Heading title="Your {tale.occasion.title}" narration={opening(tale.occasion)}/>
    <aside tabindex="-1">
      <Post tale={tale} on.play={on.play(value)}/>
      <section>
        <h2>"One pot for everyone"</h2>
        <FoodPicker
          foods={larder(tale.occasion)}
          chosen={@draft.food}
          on.choose={@draft.food = value}
        />
      </section>
    </aside>
    <sortable.Column
      class="places"
      board={@board}
      index={0}
      label="Guests, in the order of their seats"
    >
      view row(card) {
        <div class="place">
          <Room host={tale.hero} occasion={tale.occasion} seat={seat_of(card)}>
            <Diner
              animal={card.animal}
              vessel={card.vessel}
              food={@draft.food}
              mood={standing(tale, card.animal)}
              is_eating={false}
            />
          </Room>
          <div class="place-card" on.pointerdown={keep_to_its_button(event.handle)}>
            <header>
              <h2>{card.animal.title} " " <small>{seat_of(card).label}</small></h2>
              <SeatPicker
                diner={card.animal}
                chosen={seat_of(card)}
                on.choose={@draft.reseat(card.animal, value)}
              />
            </header>
            <VesselPicker
              diner={card.animal}
              vessels={@cupboard}
              food={@draft.food}
              chosen={card.vessel}
              on.choose={@draft.give(card.animal, value)}
            />
            <Question tale={tale} guest={card.animal} on.play={on.play(value)}/>
            <Notes tale={tale} animal={card.animal} on.play={on.play(value)}/>
          </div>
        </div>
      }
    </sortable.Column>
    <footer>
      // The key is all that an answer depends on, so the answer goes when any of it changes.
      <Check
        key={(@draft, copy tale.memories, copy tale.apologies)}
        tale={tale}
        setting={@draft.finished()}
        on.play={on.play(value)}
      />
      <button
        class="primary large"
        disabled={@draft.finished() is none}
        on.click={if @draft.finished() is some(setting) { on.play(:serve(setting)) }}
      >
        <Icon name={icons.concierge_bell}/>
        "Serve dinner"
      </button>
      <p class="muted" role="status">{still_to_do(@draft)}</p>
    </footer>
  </main>
}

// The storyteller's answer comes just below its button, and is scrolled into view.
view Check(tale: Tale, setting: Setting?, on.play: Move) {
  var answer: List<Offense>? = none

  fn check() {
    found = offenses(tale, setting else return)
    for offense in found {
      if offense.is_unread { on.play(:open_letter(offense.warning.occasion)) }
    }

    @answer = found
    Window.scroll_into_view("forewarnings")
  }

  <div class="check">
    <button disabled={setting is none} on.click={check()}>
      <Icon name={icons.search_check}/>
      "Check my table"
    </button>
    <div id="forewarnings" role="status">
      if @answer is some(found) {
        if found.is_empty() { <p class="content">"Nobody will take offense."</p> }
        for offense in found { <p class="insult">{forewarning(offense)}</p> }
      }
    </div>
  </div>
}

// The evening's one question. The answer takes the focus from the button that asked it.
view Question(tale: Tale, guest: Animal, on.play: Move) {
  live heard = tale.heard(:asked)

  if @heard is none or @heard?.animal == guest {
    <div class="question" tabindex="-1">
      if @heard is some(answer) {
        <q>"Since you ask: {complaint(guest, answer.trouble)}"</q>
      } else {
        <TopicPicker lead="Ask {guest.title} about" on.choose={on.play(:ask(guest, value))}/>
      }
    </div>
  }
}

fn still_to_do(draft: Draft) -> Text {
  waiting = draft.cards.filter(it => it.vessel is none).map(it => Text(it.animal.title))
  if draft.food is none { return "Choose what to cook." }
  if not waiting.is_empty() { return "Choose a vessel for {listed(waiting)}." }
  "Is everyone in the right seat?"
}
