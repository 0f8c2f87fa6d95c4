import ../rules/judging { Source }
import ../rules/occasions { Occasion }
import ../rules/things { Flavor, Seat, Vessel }
import ../rules/troubles { Place, needs }

pub const dinner_names = [
  "Housewarming",
  "May Day Supper",
  "Midsummer Dinner",
  "Harvest Supper",
  "Midwinter Feast",
]

// The trouble that a listener would take these words to be about.
pub fn trouble_in(words: Str) -> Trouble {
  said = words.lower_ascii()
  var found = List<Trouble>()
  for vessel in Vessel.all {
    if said.contains("reach into the {vessel.name}") { found.push(:out_of_reach(vessel)) }
    if ["shallow", "soup", vessel.name].all(it => said.contains(it)) {
      found.push(:too_shallow(vessel))
    }
  }

  found.append(Flavor.all.filter(it => said.contains(it.name)).map(it => Trouble.distaste(it)))
  found.append(Seat.all.filter(it => said.contains(it.name)).map(it => Trouble.discomfort(it)))
  [trouble] = found else panic("“{words}” should name just one trouble")
  trouble
}

test "a complaint names the trouble that it's about, and no other" {
  animal = each(Animal.all)
  for trouble in needs(animal)
      + Vessel.all.flat_map(it => [Trouble.out_of_reach(it), :too_shallow(it)]) {
    expect trouble_in(complaint(animal, trouble)) == trouble
  }
}

test "an offended guest cites the dinner at which the host was warned" {
  (occasion, source) = (each(Occasion.all), each(Source.all.filter(it => it != :gossip)))
  (seen, named, ending) =
    each((Vessel.jar, "it", "."), (Vessel.jug, "the jug", ", and this is no better."))
  helping = Helping {
    occasion: each(Occasion.all),
    place: Place { animal: :fox, seat: :window, food: :pea_soup, vessel: :jar },
    reaction: :offended(:out_of_reach(:jar), Memory {
      animal: :fox,
      trouble: :out_of_reach(seen),
      source,
      occasion,
    }),
    known: [:out_of_reach(:jar)],
  }

  dinner = dinner_names[Int(occasion)]
  how = match source {
    :watched => "You watched me struggle with {named} at your {dinner}"
    :letter => "I wrote to you about {named} before your {dinner}"
    :asked => "I told you about {named} when you asked, before your {dinner}"
    else => "I told you about {named} at my own table"
  }

  expect verdict(helping) == "And you knew about the jar! {how}{ending}"
}

test "an offended guest names the very thing that the host knew about" {
  for vessel in Vessel.all {
    expect first_person_name(:out_of_reach(vessel)) == "the {vessel.name}"
    expect first_person_name(:too_shallow(vessel))
      == "the shallow soup {if vessel == :plate { "on" } else { "in" }} the {vessel.name}"
  }

  expect Flavor.all.all(it => trouble_in(first_person_name(:distaste(it))) == :distaste(it))
  expect Seat.all.all(it => trouble_in(first_person_name(:discomfort(it))) == :discomfort(it))
}
