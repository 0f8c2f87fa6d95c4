import json { Json }
import random
import ../years/generated { Evening, draw_table_choice, finished_tale }
import ./visits { Visit }

test "each moral has its occasion" {
  expect moral(Tally { pleased: 15 }) == :sharp_eyed
  expect moral(Tally { accidents: 15 }) == :kindly
  expect moral(Tally { accidents: 2, false_accusations: 1 }) == :suspicious
  expect moral(Tally { oversights: 1, false_accusations: 1 }) == :hasty
  expect moral(Tally { insults: 2, oversights: 1 }) == :forgetful
  expect moral(Tally { insults: 2, amends: 1 }) == :sorry
  expect moral(Tally { insults: 1, sly: 2 }) == :sly
  expect moral(Tally { insults: 3, sly: 2, amends: 1 }) == :spiteful
}

test "a third insult is spite, unless there's more secret unkindness still" {
  expect moral(Tally { insults: 3 }) == :spiteful
  expect moral(Tally { insults: 3, sly: 3 }) == :spiteful
  expect moral(Tally { insults: 3, sly: 4 }) == :sly
}

test "any animal can be a perfect host, and spoil it by being a suspicious guest" {
  hero = each(Animal.all)
  accuses = each(false, true)
  tale = finished_tale(hero, List.filled(5, Evening { is_careful: true, accuses }))
  expect moral(tally(tale)) == (if accuses { Moral.suspicious } else { Moral.sharp_eyed })
}

test "each helping is counted once" (hero: Animal, evenings: [Evening; 5]) {
  counts = tally(finished_tale(hero, evenings.map(it => it.careless())))
  expect counts.pleased + counts.accidents + counts.sly + counts.oversights + counts.insults == 15
}

// The numbers were taken before the player could ask, say sorry or tell.
test "years in which the player says nothing have the verdicts, visits and morals that they had" {
  var rng = random.new(14), checksum = u32(0), morals = List.filled(Moral.all.size, 0)
  for year in 0..900 {
    evenings = List.filled_by(5, _ => Evening {
      table_choice: draw_table_choice(edit rng),
      accuses: rng.below(6) == 0,
      opens_letter: rng.below(2) == 0,
      is_careful: rng.below(5) < year % 5,
    })

    tale = finished_tale(Animal.all[year % 6], evenings)
    morals[Int(moral(tally(tale)))] += 1
    for byte in json.encode(Outcome { helpings: tale.helpings, visits: tale.visits }).bytes {
      checksum = checksum *% 31 +% u32(byte)
    }
  }

  expect "{checksum} {morals.map(it => "{it}").join(" ")}" == "1265257318 440 35 45 223 18 68 30 41"
}

data Outcome { helpings: List<Helping>, visits: List<Visit> }
Outcome is Json
