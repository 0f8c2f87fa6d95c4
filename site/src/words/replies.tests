import ../rules/hosting { kindly_place }
import ../rules/judging { Memory }
import ../rules/occasions { Occasion }
import ../rules/troubles { Place, Topic, Trouble, need }
import ../years/generated { Evening, finished_tale }
import ../years/scripted { mixed_year }
import ./epilogue { last_word, visit_summary }
import ./speeches { dinner_names }

// The three dates all vary, so that naming the warning's or the visit's can't pass for the
// dinner's.
test "a repayment names the dinner behind it, and the wrong that was done there" {
  (warned, served, repaid) = (each(Occasion.all), each(Occasion.all), each(Occasion.all))
  (trouble, wrong) = each(
    (Trouble.too_shallow(:plate), "served me corn chowder on the plate"),
    (Trouble.distaste(:corn), "served me corn chowder"),
    (Trouble.discomfort(:lantern), "sat me under the lantern"),
  )
  place = Place { animal: :stork, seat: :lantern, food: :corn_chowder, vessel: :plate }
  warning = Memory { animal: :stork, trouble, source: :letter, occasion: warned }
  visit = Visit {
    occasion: repaid,
    host: :stork,
    witness: :bear,
    place: Place { animal: :fox, seat: :window, food: :fish_broth, vessel: :jar },
    repays: Helping {
      occasion: served,
      place,
      reaction: :offended(trouble, warning),
      known: [trouble],
    },
  }

  dinner = dinner_names[Int(served)]
  for answer in [Answer.accident, :insult] {
    expect reply(Tale(:fox), visit, answer)
      .contains(" That is for your {dinner}, where you {wrong}. ")
    expect visit_summary(visit, answer) == "Then Stork paid you back for your {dinner}."
  }

  expect last_word(:stork, :aggrieved(served)).starts_with("I haven’t forgotten your {dinner}.")
}

test "the evidence tells of a grievance that was made up" {
  tale = mixed_year.tale_at(:harvest, :visiting)
  expect history(tale, :hare, tale.visits[..3]) == [
    "Hare left your Housewarming having forgiven you.",
    "Hare left your Midsummer Dinner offended, but you made up.",
    "Hare left your Harvest Supper happy.",
  ]
}

test "every host has dined with the player, so the evidence begins with how they left" (
  hero: Animal,
  evenings: [Evening; 5],
) {
  tale = finished_tale(hero, evenings)
  for visit in tale.visits {
    first =
      tale.helpings.first_where(it => it.place.animal == visit.host) else panic("they never dined")
    expect Int(first.occasion) <= Int(visit.occasion)
    expect evidence(tale, visit)[0]
      .starts_with("{visit.host.title} left your {first.occasion.title} ")
  }
}

test "a kind host names just the told needs that changed the place, whatever the answer" (
  hero: Animal,
  evenings: [Evening; 5],
) {
  tale = finished_tale(hero, evenings.map(it => Evening { ..it, is_careful: true }))
  for at, visit in tale.visits {
    usual = kindly_place(visit.host, hero, []).troubles()
    var expected = Set<Text>()
    for i, earlier in tale.visits[..at] {
      told = need(hero, evenings[i].tells else continue)
      if [earlier.host, earlier.witness].has(visit.host) and usual.any(it => told.warns_of(it)) {
        expected.add(plain_name(told))
      }
    }

    for answer in Answer.all {
      words = reply(tale, visit, answer)
      expect words.contains("ou told me about") == (expected.size > 0)
      for name in Topic.all.map(it => plain_name(need(hero, it))) {
        expect words.contains(name) == expected.has(name)
      }
    }
  }
}

// A host can only pick a trouble that they know of, so the page has to account for each one.
test "whatever a host is said to have seen, been told or found out is true" (
  hero: Animal,
  evenings: [Evening; 5],
) {
  tale = finished_tale(hero, evenings)
  for at, visit in tale.visits {
    var seen = List<Trouble>(), told = List<Trouble>()
    for i, earlier in tale.visits[..at] {
      if not [earlier.host, earlier.witness].has(visit.host) { continue }
      seen.append(earlier.place.troubles())
      if evenings[i].tells is some(topic) { told.push(need(hero, topic)) }
    }

    secrets = visit.place.troubles().filter(
      trouble => visit.repays is not none and not (seen + told).any(it => it.warns_of(trouble))
    )
    for answer in Answer.all {
      words = reply(tale, visit, answer)
      expect words.contains("Magpie") == not secrets.is_empty()
      expect secrets.all(
        it => words.contains("The Magpie told me of your trouble with {plain_name(it)}.")
      )
    }

    lines = evidence(tale, visit)
    expect Set.of(named_after(lines, " saw your trouble with "))
      == Set.of(seen.map(bare_flavor_name))
    expect Set.of(named_after(lines, " told of your trouble with "))
      == Set.of(told.map(bare_flavor_name))
    expect lines.any(it => it.contains("hadn’t seen")) == (seen + told).is_empty()

    // What else the host knows would give them away, so the evidence can't speak of that.
    expect not lines.any(it => it.contains("knew") or it.contains("Magpie"))
    expect lines.last() == "Remember: a host with a grudge finds out what won’t suit you."
  }
}

fn named_after(lines: [Text], opening: Str) -> List<Text> {
  lines.filter_map(line => line.cut_text(opening).1.map(it => Text(it.cut_text(" at ").0)))
}
