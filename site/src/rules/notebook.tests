import ./tale { serving, visit_politely }

// Stork drinks from the jar, and then picks minnows off the plate.
fn at_midsummer() -> Tale {
  var tale = Tale(:fox)
  expect tale.play(serving(:pea_soup, [:stork, :bear, :hare], [:jar, :bowl, :cup]))
  visit_politely(edit tale)
  expect tale.play(serving(:minnows, [:crow, :tortoise, :stork], [:jug, :crock, :plate]))
  visit_politely(edit tale)
  tale
}

test "eating morsels from a vessel doesn't get it noted as good to drink from" {
  expect good_vessels(at_midsummer(), :stork) == [:jar]
}

test "gossip stops being a secret once the guest has been watched" {
  var tale = at_midsummer()
  before = known_troubles(tale, :hare).map(it => (it.trouble, it.source))
  expect before == [(:discomfort(:lantern), :confided), (:out_of_reach(:crock), :gossip)]

  expect tale.play(serving(:peas, [:hare, :crow, :bear], [:crock, :cup, :bowl]))
  after = known_troubles(tale, :hare).map(it => (it.trouble, it.source))
  expect after == [(:discomfort(:lantern), :confided), (:out_of_reach(:crock), :watched)]
}
