test "everyone is at ease at home" {
  animal = each(Animal.all)
  place = own_place(animal)
  expect place.animal == animal and place.troubles() == [] and place.food.flavor == animal.loves
}

test "the stork means well by the jar, until she has seen the fox with a jug" {
  expect kindly_place(:stork, :fox, []).troubles() == [:out_of_reach(:jar)]
  expect kindly_place(:stork, :fox, [:out_of_reach(:jug)]).vessel == :plate
}

test "a kind host mends only what they know of" {
  place = kindly_place(:tortoise, :fox, [:discomfort(:fire)])
  expect place.troubles() == [:distaste(:grapes)]
}

test "the plate is repaid with the jar, and the jar with the plate" {
  expect spiteful_place(:stork, :fox, :too_shallow(:plate)).vessel == :jar
  expect spiteful_place(:fox, :stork, :out_of_reach(:jar)).vessel == :plate
}
