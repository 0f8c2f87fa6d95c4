import ./apologies { Evening, attempts }
import ./judging { judge }
import ./tale { Move, serving, setting_from, visit_politely }
import ./visits { is_made_up }

// Stork drinks from the jar, and then picks minnows off the plate.
fn at_midsummer() -> Tale {
  var tale = Tale(:fox)
  expect tale.play(serving(:pea_soup, [:stork, :bear, :hare], [:jar, :bowl, :cup]))
  visit_politely(edit tale)
  expect tale.play(serving(:minnows, [:crow, :tortoise, :stork], [:jug, :crock, :plate]))
  visit_politely(edit tale)
  tale
}

test "eating morsels from a vessel doesn't get it noted as good to drink from" {
  expect good_vessels(at_midsummer(), :stork) == [:jar]
}

test "gossip stops being a secret once the guest has been watched" {
  var tale = at_midsummer()
  before = known_troubles(tale, :hare).map(it => (it.trouble, it.source))
  expect before == [(:discomfort(:lantern), :confided), (:out_of_reach(:crock), :gossip)]

  expect tale.play(serving(:peas, [:hare, :crow, :bear], [:crock, :cup, :bowl]))
  after = known_troubles(tale, :hare).map(it => (it.trouble, it.source))
  expect after == [(:discomfort(:lantern), :confided), (:out_of_reach(:crock), :watched)]
}

// A table for each set of guests who can be delighted together, since nothing else about a dinner
// touches an older grudge.
fn distinct_tables(hero: Animal, occasion: Occasion) -> List<Move> {
  var tables = Map<List<Animal>, Move>()
  for i in 0..256 {
    setting = setting_from(hero, occasion, (u8(i), 0, u8(i)))
    delighted = setting.places().filter(it => judge(it, []) is :delighted).map(it => it.animal)
    tables[delighted.sorted_by(it => Int(it))] = :serve(setting)
  }

  tables.values()
}

const tables_to_try = Animal.all.map(hero => Occasion.all.map(it => distinct_tables(hero, it)))
const visiting_moves: List<Move> = [:go_visiting, :answer(:accident), :answer(:thanks), :go_home]

// Plays on in every way, looking for one in which the guest lets this grudge go.
fn is_ever_let_go(tale: Tale, grudge: Helping) -> Bool {
  if tale.visits.any(it => it.settles(grudge)) { return false }
  if is_made_up(grudge, tale.helpings) { return true }
  for move in tables_to_try[Int(tale.hero)][Int(tale.occasion)] + visiting_moves {
    var next = copy tale
    if next.play(move) and is_ever_let_go(next, grudge) { return true }
  }

  false
}

test "after every move, a grudge can be mended just if some way of playing on mends it" (
  hero: Animal,
  choices: [(u8, u8, u8); 5],
) {
  var tale = Tale(hero)
  for choice in choices {
    for move in [Move.serve(setting_from(hero, tale.occasion, choice))] + visiting_moves {
      if not tale.play(move) { continue }
      for grudge in Animal.all.flat_map(it => grudges(tale, it)) {
        expect can_be_mended(tale, grudge) == is_ever_let_go(tale, grudge)
      }
    }
  }
}

test "the same holds once the player has spoken up, if they say no more" (
  hero: Animal,
  evenings: [Evening; 5],
) {
  var tale = Tale(hero)
  for move in attempts(hero, evenings) {
    if not tale.play(move) { continue }
    for grudge in Animal.all.flat_map(it => grudges(tale, it)) {
      expect can_be_mended(tale, grudge) == is_ever_let_go(tale, grudge)
    }
  }
}
