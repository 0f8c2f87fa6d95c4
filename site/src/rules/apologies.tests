import ../years/generated { Evening, attempts }
import ../years/scripted { serving, tortoise_then_stork_offended, visit_politely }
import ./tale { Tale }
import ./visits { line }

// Tortoise and Stork have both just taken offense at May Day.
fn after_two_insults() -> Tale {
  tortoise_then_stork_offended.leaving_sealed(Occasion.all).tale_at(:may_day, :dining)
}

test "there's one apology after a dinner, for a guest who took offense at it, before the visit" {
  var tale = after_two_insults()
  expect Animal.all.filter(it => tale.allows(:apologize(it))) == [:stork, :tortoise]
  var silent = copy tale
  expect silent.play(:go_visiting) and not silent.allows(:apologize(:stork))

  expect tale.play(:apologize(:tortoise))
  expect tale.apologies == [Apology { guest: :tortoise, occasion: :may_day, due: :harvest }]
  expect not Animal.all.any(it => tale.allows(:apologize(it)))
}

test "two grievances that come back at one dinner go oldest first, ahead of the new ones" {
  var tale = after_two_insults()
  expect tale.play(:apologize(:tortoise))
  visit_politely(edit tale)
  expect tale.play(:ask(:hare, :seats))
  expect tale.play(serving(:corn_chowder, [:crow, :hare, :bear], [:crock, :cup, :bowl]))
  expect tale.play(:apologize(:hare))
  visit_politely(edit tale)
  expect tale.play(serving(:pea_soup, [:stork, :hare, :tortoise], [:jug, :plate, :cup]))
  expect waiting_in_line(tale)
    == [(:tortoise, :may_day), (:hare, :midsummer), (:hare, :harvest), (:tortoise, :harvest)]
}

type Grudge = (Animal, Occasion)

fn waiting_in_line(tale: Tale) -> List<Grudge> {
  line(tale.helpings, tale.visits, tale.apologies).map(it => (it.place.animal, it.occasion))
}

// A plain model, in which grievances really do leave a queue and come back to it.
data Queue { line: List<Grudge> = [], waiting: List<Grudge> = [], has_heard: List<Animal> = [] }

fn Queue.dine(edit self, dinner: [Helping]) {
  offended = dinner.filter(it => it.is_grievance()).map(it => (it.place.animal, it.occasion))
  @line.retain(
    grudge => not dinner.any(it => it.place.animal == grudge.0 and it.reaction is :delighted)
  )
  @line.append(@waiting.filter(grudge => offended.any(it => it.0 == grudge.0)))
  @line.append(offended)
  @waiting.retain(grudge => not dinner.any(it => it.place.animal == grudge.0))
}

test "the line is always that of a plain queue" (hero: Animal, evenings: [Evening; 5]) {
  var tale = Tale(hero), queue = Queue {}, has_said_sorry = false
  for move in attempts(hero, evenings) {
    was_played = tale.play(move)
    match move {
      :serve(_) => {
        queue.dine(tale.dinner(tale.occasion))
        has_said_sorry = false
      }
      :apologize(guest) => {
        grudge = (guest, tale.occasion)
        expect was_played
          == (queue.line.has(grudge) and not has_said_sorry and not queue.has_heard.has(guest))
        if not was_played { continue }
        has_said_sorry = true
        queue.has_heard.push(guest)
        queue.line.retain(it => it != grudge)
        queue.waiting.push(grudge)
      }
      :go_visiting => {
        repaid = tale.visits[Int(tale.occasion)].repays.map(it => (it.place.animal, it.occasion))
        expect repaid == if queue.line.is_empty() { none } else { some(queue.line.remove(0)) }
      }
      else => {}
    }

    expect waiting_in_line(tale) == queue.line
  }

  // Whoever is still waiting when the year ends was never asked again.
  expect tale.stage == :over and tale.apologies.all(it => it.fate(tale.helpings) is not :waiting(_))
  expect queue.waiting == tale.apologies
    .filter(it => it.fate(tale.helpings) == :trusted)
    .map(it => (it.guest, it.occasion))
}
