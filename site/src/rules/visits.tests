import ../years/generated { Evening, steps }
import ./judging { Memory }
import ./troubles { need }

fn slight(animal: Animal, occasion: Occasion) -> Helping {
  trouble = Trouble.discomfort(animal.bad_seat)
  Helping {
    occasion,
    place: Place { ..own_place(animal), seat: animal.bad_seat },
    reaction: :offended(trouble, Memory { animal, trouble, source: :letter, occasion }),
    known: [trouble],
  }
}

fn treat(animal: Animal, occasion: Occasion) -> Helping {
  Helping { occasion, place: own_place(animal), reaction: :delighted, known: [] }
}

fn visits_after(hero: Animal, helpings: [Helping]) -> List<Visit> {
  var visits = List<Visit>()
  for occasion in Occasion.all {
    visits.push(next_visit(hero, occasion, helpings, visits, [], []))
  }

  visits
}

test "with no grievances, each neighbor is the host once" {
  expect visits_after(:hare, []).map(it => it.host) == [:fox, :stork, :bear, :crow, :tortoise]
}

test "grievances are repaid oldest first, and once each" {
  helpings = [slight(:crow, :may_day), slight(:bear, :midsummer), slight(:crow, :harvest)]
  visits = visits_after(:fox, helpings)
  expect visits.map(it => it.host) == [:crow, :bear, :crow, :stork, :hare]
  expect visits.map(it => it.repays?.occasion)
    == [some(:may_day), some(:midsummer), some(:harvest), none, none]
}

test "a treat makes up for an earlier slight to the same guest, and for no other" {
  grievance = slight(:crow, :midsummer)
  expect is_made_up(grievance, [treat(:crow, :harvest)])
  expect not is_made_up(grievance, [treat(:crow, :may_day), treat(:bear, :harvest)])
}

test "a witness remembers, and does better when it's their turn" {
  visits = visits_after(:bear, [])
  expect visits[1].place.troubles() == [:out_of_reach(:jar)]
  expect visits[1].witness == :crow
  expect seen_by(:crow, visits[..2]) == [:out_of_reach(:jar)]
  expect seen_by(:tortoise, visits[..2]) == []
}

test "every table has three different diners, and only the player is ever in trouble" {
  hero = each(Animal.all)
  for visit in visits_after(hero, neighbors(hero).map(it => slight(it, :may_day)))
      + visits_after(hero, []) {
    places = visit.places()
    expect places.map(it => it.seat) == Seat.all
    expect Set.of(places.map(it => it.animal)).size == 3
    expect places.all(it => it.animal == hero or it.troubles().is_empty())
  }
}

test "a kind host goes by what they've seen or been told, and by nothing else" (
  hero: Animal,
  evenings: [Evening; 5],
) {
  var knowledge = List<(Animal, Trouble)>()
  for step in steps(hero, evenings) {
    visit = step.after.visits.last() else continue
    if step.move == :go_visiting and visit.repays is none {
      known = knowledge.filter(it => it.0 == visit.host).map(it => it.1)
      expect visit.place == kindly_place(visit.host, hero, known)
    }

    learned: List<Trouble> = match step.move {
      :go_visiting => visit.place.troubles()
      :tell(topic) => [need(hero, topic)]
      else => []
    }

    for trouble in learned {
      knowledge.append([(visit.host, trouble), (visit.witness, trouble)])
    }
  }
}
