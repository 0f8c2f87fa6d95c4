import ./occasions { flawless_setting }
import ./tale { any_tale }

test "each moral has its occasion" {
  expect moral(Tally { pleased: 15 }) == :flawless
  expect moral(Tally { accidents: 15 }) == :learner
  expect moral(Tally { accidents: 2, false_accusations: 1 }) == :suspicious
  expect moral(Tally { oversights: 1, false_accusations: 1 }) == :unread
  expect moral(Tally { insults: 2, oversights: 1 }) == :forgetful
  expect moral(Tally { insults: 2, amends: 1 }) == :mended
  expect moral(Tally { insults: 1, sly: 2 }) == :sly
  expect moral(Tally { insults: 3, sly: 2, amends: 1 }) == :spiteful
}

test "a third insult is spite, unless there's more secret unkindness still" {
  expect moral(Tally { insults: 3 }) == :spiteful
  expect moral(Tally { insults: 3, sly: 3 }) == :spiteful
  expect moral(Tally { insults: 3, sly: 4 }) == :sly
}

test "any animal can be a perfect host, and spoil it by being a suspicious guest" {
  hero = each(Animal.all)
  accuses = each(false, true)
  var tale = Tale(hero)
  for occasion in Occasion.all {
    expect tale.play(:serve(flawless_setting(hero, occasion) else panic("there's no such table")))
    expect tale.play(:go_visiting)
    expect tale.play(:answer(:thanks))
      or tale.play(:answer(if accuses { :insult } else { :accident }))
    expect tale.play(:go_home)
  }

  expect moral(tally(tale)) == (if accuses { Moral.suspicious } else { Moral.flawless })
}

test "each helping is counted once" (
  hero: Animal,
  choices: [(u8, u8, u8); 5],
  opens_letters: Bool,
) {
  counts = tally(any_tale(hero, choices, opens_letters))
  expect counts.pleased + counts.accidents + counts.sly + counts.oversights + counts.insults == 15
}
