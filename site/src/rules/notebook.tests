import ../years/generated { Evening, setting_from, steps }
import ../years/scripted { polite_visit, serving, sharp_eyed_year }
import ./judging { judge }
import ./tale { Move }
import ./visits { is_made_up }

// Stork drinks from the jar, and then picks minnows off the plate.
fn at_midsummer() -> Tale {
  sharp_eyed_year
    .serving(:housewarming, :pea_soup, [:stork, :bear, :hare], [:jar, :bowl, :cup])
    .serving(:may_day, :minnows, [:crow, :tortoise, :stork], [:jug, :crock, :plate])
    .leaving_sealed(Occasion.all)
    .tale_at(:midsummer, :laying)
}

test "eating morsels from a vessel doesn't get it noted as good to drink from" {
  expect good_vessels(at_midsummer(), :stork) == [:jar]
}

test "gossip stops being a secret once the guest has been watched" {
  var tale = at_midsummer()
  before = known_troubles(tale, :hare).map(it => (it.trouble, it.source))
  expect before == [(:discomfort(:lantern), :confided), (:out_of_reach(:crock), :gossip)]

  expect tale.play(serving(:peas, [:hare, :crow, :bear], [:crock, :cup, :bowl]))
  after = known_troubles(tale, :hare).map(it => (it.trouble, it.source))
  expect after == [(:discomfort(:lantern), :confided), (:out_of_reach(:crock), :watched)]
}

// A table for each set of guests who can be delighted together, since nothing else about a dinner
// touches an older grudge.
fn distinct_tables(hero: Animal, occasion: Occasion) -> List<Move> {
  var tables = Map<List<Animal>, Move>()
  for i in 0..256 {
    setting = setting_from(hero, occasion, (u8(i), 0, u8(i)))
    delighted = setting.places().filter(it => judge(it, []) is :delighted).map(it => it.animal)
    tables[delighted.sorted_by(it => Int(it))] = :serve(setting)
  }

  tables.values()
}

const tables_to_try = Animal.all.map(hero => Occasion.all.map(it => distinct_tables(hero, it)))

// Plays on in every way, looking for one in which the guest lets this grudge go.
fn is_ever_let_go(tale: Tale, grudge: Helping) -> Bool {
  if tale.visits.any(it => it.settles(grudge)) { return false }
  if is_made_up(grudge, tale.helpings) { return true }
  for move in tables_to_try[Int(tale.hero)][Int(tale.occasion)] + polite_visit {
    var next = copy tale
    if next.play(move) and is_ever_let_go(next, grudge) { return true }
  }

  false
}

fn expect_true_hints(hero: Animal, evenings: [Evening]) {
  for step in steps(hero, evenings) {
    for grudge in Animal.all.flat_map(it => grudges(step.after, it)) {
      expect can_be_mended(step.after, grudge) == is_ever_let_go(step.after, grudge)
    }
  }
}

test "after every move, a grudge can be mended just if some way of playing on mends it" (
  hero: Animal,
  evenings: [Evening; 5],
) {
  expect_true_hints(hero, evenings.map(it => it.careless().silent()))
}

test "once the player has spoken up, a grudge can be mended just if playing on in silence mends it" (
  hero: Animal,
  evenings: [Evening; 5],
) {
  expect_true_hints(hero, evenings)
}
