fn usable(animal: Animal, food: Food) -> Text {
  Vessel.all.filter(it => fit(animal.mouth, it, food) == :eats).map(it => it.name).join(" ")
}

test "who can drink from what" {
  expect usable(:fox, :pea_soup) == "plate bowl cup crock"
  expect usable(:stork, :pea_soup) == "jug jar"
  expect usable(:hare, :pea_soup) == "plate bowl cup"
  expect usable(:bear, :pea_soup) == "plate bowl crock"
  expect usable(:crow, :pea_soup) == "bowl cup crock jug"
  expect usable(:tortoise, :pea_soup) == "plate bowl"
}

test "a beak can pick up morsels from a vessel that's too shallow to drink from" {
  expect usable(:stork, :peas) == "plate bowl cup crock jug jar"
  expect usable(:crow, :peas) == "plate bowl cup crock jug"
  expect usable(:fox, :peas) == "plate bowl cup crock"
}

test "a mouth is stopped by the rim, by the bottom or by its own face" {
  expect entry(:pointed_snout, :jar) == 7
  expect entry(:broad_muzzle, :cup) == 0
  expect entry(:long_bill, :plate) == 10
  expect entry(:little_nose, :crock) == 18
}
