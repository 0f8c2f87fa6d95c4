// The year's five dinners: who comes, and what the host has to work with.
import ./animals { Animal }
import ./things { Food, Vessel }

// `invited` has the guests' positions among the host's five neighbors.
pub table Occasion | title: Str         | short_title: Str | invited: [Int; 3] {
  housewarming     | "Housewarming"     | "Housewarming"   | [0, 1, 2]
  may_day          | "May Day Supper"   | "May Day"        | [3, 4, 0]
  midsummer        | "Midsummer Dinner" | "Midsummer"      | [1, 2, 3]
  harvest          | "Harvest Supper"   | "Harvest"        | [4, 0, 1]
  midwinter        | "Midwinter Feast"  | "Midwinter"      | [2, 3, 4]
}

pub fn neighbors(hero: Animal) -> List<Animal> { Animal.all.filter(it => it != hero) }

pub fn Occasion.guests(self, hero: Animal) -> List<Animal> {
  claim result.size == 3 and not result.has(hero)
  claim result[0] != result[1] and result[0] != result[2] and result[1] != result[2]

  all = neighbors(hero)
  @invited.map(position => all[position])
}

// The first dinner after this one that the guest is asked to.
pub fn Occasion.next_with(self, guest: Animal, hero: Animal) -> Occasion? {
  claim if result is some(next) { Int(self) < Int(next) and next.guests(hero).has(guest) }
  claim every later: Occasion {
    if Int(self) < Int(later) and later.guests(hero).has(guest) {
      result is some(next) and Int(next) <= Int(later)
    }
  }

  Occasion.all.first_where(it => Int(self) < Int(it) and it.guests(hero).has(guest))
}

// There's always one food of each flavor, so some pot will suit any three guests.
pub table larder(occasion: Occasion) -> [Food; 4] {
  :housewarming => [:fish_broth, :grape_juice, :pea_soup, :corn_chowder]
  :may_day      => [:minnows, :grape_juice, :pea_soup, :corn_chowder]
  :midsummer    => [:fish_broth, :grape_juice, :peas, :corn_chowder]
  :harvest      => [:fish_broth, :grapes, :pea_soup, :sweetcorn]
  :midwinter    => [:fish_broth, :grape_juice, :pea_soup, :corn_chowder]
}

// The host owns one of each vessel, but something is always happening to them.
pub table is_in_cupboard(occasion: Occasion, vessel: Vessel) -> Bool {
  :may_day   | :bowl          => false
  :midsummer | :plate or :jug => false
  :harvest   | :bowl or :jar  => false
  :midwinter | :plate or :jar => false
  _          | _              => true
}
