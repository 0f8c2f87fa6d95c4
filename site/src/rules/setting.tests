const first_table = Setting {
  food: :pea_soup,
  guests: [:stork, :hare, :bear],
  vessels: [:jar, :cup, :bowl],
}

test "a table may have only the invited guests, and what's in the house" {
  expect first_table.is_allowed(:fox, :housewarming)
  expect not Setting { ..first_table, guests: [:stork, :hare, :crow] }.is_allowed(
    :fox, :housewarming,
  )
  expect not Setting { ..first_table, guests: [:stork, :hare, :hare] }.is_allowed(
    :fox, :housewarming,
  )
  expect not Setting { ..first_table, food: :peas }.is_allowed(:fox, :housewarming)
  expect not Setting { ..first_table, vessels: [:jar, :cup, :cup] }.is_allowed(:fox, :housewarming)

  may_day = Setting { ..first_table, guests: [:stork, :crow, :tortoise] }
  expect not may_day.is_allowed(:fox, :may_day)
  expect Setting { ..may_day, vessels: [:jar, :cup, :plate] }.is_allowed(:fox, :may_day)
}

test "giving away a vessel that's in use swaps the two" {
  var draft = Draft([:stork, :hare, :bear])
  draft.give(:stork, :jar)
  draft.give(:hare, :cup)
  draft.give(:hare, :jar)
  expect draft.cards.map(it => it.vessel) == [some(:cup), some(:jar), none]
  draft.give(:bear, :cup)
  expect draft.cards.map(it => it.vessel) == [none, some(:jar), some(:cup)]
}

test "no vessel is ever in two places" (gifts: List<(Animal, Vessel)>) {
  var draft = Draft([:stork, :hare, :bear])
  for (animal, vessel) in gifts { draft.give(animal, vessel) }
  expect Vessel.all.all(vessel => draft.cards.count(it => it.vessel == vessel) <= 1)
}

test "a draft is finished once it has food and three vessels" {
  var draft = Draft([:stork, :hare, :bear])
  draft.give(:stork, :jar)
  draft.give(:hare, :cup)
  expect Draft { ..draft, food: :pea_soup }.finished() is none
  draft.give(:bear, :bowl)
  expect draft.finished() is none
  expect Draft { ..draft, food: :pea_soup }.finished() == first_table
}
