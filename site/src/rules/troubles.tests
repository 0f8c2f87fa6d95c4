test "a place can be wrong in three ways at once, and going hungry comes first" {
  place = Place { animal: :stork, seat: :lantern, food: :corn_chowder, vessel: :plate }
  expect place.troubles() == [:too_shallow(:plate), :distaste(:corn), :discomfort(:lantern)]
  expect Place { ..place, seat: :fire, food: :minnows }.troubles() == []
}

test "the jug warns of the jar, but not the other way round" {
  expect Trouble.out_of_reach(:jug).warns_of(:out_of_reach(:jar))
  expect not Trouble.out_of_reach(:jar).warns_of(:out_of_reach(:jug))
}

test "the cup says nothing about the crock, which is deeper but wider" {
  expect not Trouble.out_of_reach(:cup).warns_of(:out_of_reach(:crock))
  expect not Trouble.out_of_reach(:crock).warns_of(:out_of_reach(:cup))
}

test "after the plate, the bowl is still worth a try" {
  expect not Trouble.too_shallow(:plate).warns_of(:too_shallow(:bowl))
  expect Trouble.too_shallow(:bowl).warns_of(:too_shallow(:plate))
}

test "all that each vessel warns of" {
  (seen, as_hard_to_reach, as_shallow) = each(
    (Vessel.plate, "plate bowl cup crock jug jar", "plate"),
    (Vessel.bowl, "bowl cup crock jug jar", "plate bowl cup crock"),
    (Vessel.cup, "cup jug jar", "plate bowl cup crock"),
    (Vessel.crock, "crock jug jar", "plate bowl cup crock"),
    (Vessel.jug, "jug jar", "plate bowl cup crock jug jar"),
    (Vessel.jar, "jar", "plate bowl cup crock jug jar"),
  )
  unreachable = Vessel.all.filter(it => Trouble.out_of_reach(seen).warns_of(:out_of_reach(it)))
  shallow = Vessel.all.filter(it => Trouble.too_shallow(seen).warns_of(:too_shallow(it)))
  expect unreachable.map(it => it.name).join(" ") == as_hard_to_reach
  expect shallow.map(it => it.name).join(" ") == as_shallow
}

test "what an animal says about itself is true" {
  animal = each(Animal.all)
  for need in needs(animal) {
    food = Food.all.first_where(it => it.is_liquid and it.flavor == animal.hates) else panic("none")
    expect Vessel.all.any(
      vessel => Place { animal, seat: animal.bad_seat, food, vessel }.suffers(need)
    )
  }
}
