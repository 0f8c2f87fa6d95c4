// The pictures at the tables where the tale is played, measured against what's said beneath them.
import test_tabs { BrowserTab, css, wait }
import ../game { open_at }
import ../measuring { measure }
import ../playing { at_seat, begin_as_fox, serve }
import ../rules/occasions { is_in_cupboard, larder }
import ../rules/setting { Setting }
import ../rules/things { Seat, Vessel }
import ../years/scripted { clumsy_housewarming, flawless_year, sample_visits }

with test_tabs

fn expect_drawn(tab: BrowserTab, place: Place) {
  seat = Int(place.seat) + 1
  room = ".places > li:nth-of-type({seat}) .room"
  picture = measure(tab, room)
  picture.expect_of(place.animal, place.vessel, place.food)

  // A cup and a crock are told apart by their glaze too, and a seat only by what's around it.
  scenery = [".fireguard", ".hanging-lantern", ".curtain"][Int(place.seat)]
  for part in [
    ".figure.{place.animal.name}",
    ".head.{place.animal.name}",
    ".pottery.{place.vessel.name}",
    scenery,
  ] {
    expect tab.count(css("{room} {part}")) == 1
  }

  dish = at_seat(tab, seat, "h2 small")[0]
  expect dish.starts_with(place.food.label) and dish.ends_with(" the {place.vessel.name}")
  complaints = at_seat(tab, seat, ".complaint").join(" ")
  expect complaints.contains("won’t reach into the {place.vessel.name}")
    == (picture.fit() == :out_of_reach)
  expect complaints.contains("{place.vessel.name} is too shallow")
    == (picture.fit() == :too_shallow)
}

// Every animal meets every vessel, with soup or with morsels, wherever the year allows that.
fn tables_to_try(is_liquid: Bool) -> List<(Animal, Occasion, Setting)> {
  var tables = List<(Animal, Occasion, Setting)>(), met = Set<(Animal, Vessel)>()
  for occasion in Occasion.all {
    food = larder(occasion).first_where(it => it.is_liquid == is_liquid) else continue
    cupboard = Vessel.all.filter(it => is_in_cupboard(occasion, it))
    for hero in [Animal.fox, :tortoise, :hare, :bear] {
      guests = occasion.guests(hero)
      for turn in 0..cupboard.size {
        vessels = List.filled_by(3, i => cupboard[(i + turn) % cupboard.size])
        before = met.size
        for i, guest in guests { met.add((guest, vessels[i])) }
        if met.size > before {
          tables.push((hero, occasion, Setting { food, guests, vessels }))
        }
      }
    }
  }

  // The bowl only holds morsels at Midsummer, when Fox and Tortoise are never asked.
  expect met.size == if is_liquid { 36 } else { 34 }
  tables
}

test "at the player's table, each guest is drawn with the dish that they were served and judge" {
  set_time_limit(300s)
  for (hero, occasion, setting) in tables_to_try(each(true, false)) {
    year = flawless_year(hero).serving(occasion, setting.food, setting.guests, setting.vessels)
    tab = open_at(year, occasion, :dining)
    for i, seat in Seat.all {
      expect_drawn(tab, Place {
        animal: setting.guests[i],
        seat,
        food: setting.food,
        vessel: setting.vessels[i],
      })
    }

    tab.close()
  }
}

test "at a neighbor's table, everyone is drawn with their own dish" {
  set_time_limit(180s)
  (year, occasion) = each(sample_visits)
  tab = open_at(year, occasion, :visiting)
  visit = year.tale_at(occasion, :visiting).visits[Int(occasion)]
  expect visit.places().has(visit.place)
  for place in visit.places() { expect_drawn(tab, place) }
}

test "a guest who leans in slowly ends up just where the measured one is" {
  moving = begin_as_fox()
  serve(moving, "pea soup", [("Bear", "bowl"), ("Stork", "plate"), ("Hare", "cup")])
  wait(2s)
  poses = [1, 2, 3].map(seat => pose_at(moving, seat))
  still = open_at(clumsy_housewarming, :housewarming, :dining)
  expect not poses.has(none) and poses == [1, 2, 3].map(seat => pose_at(still, seat))
}

fn pose_at(tab: BrowserTab, seat: Int) -> Text? {
  tab.attribute(css(".places > li:nth-of-type({seat}) .face.trying"), "transform")
}

// Page tests skip the flicker, so this leaves 5 units for it, and for the diner's outline.
fn is_clear_of_flames(tab: BrowserTab) -> Bool {
  room = ".room:has(.fireguard)"
  margin = tab.bounding_box(css(room)).width / 320.0 * 5.0
  diner = tab.bounding_boxes(css("{room} :is(.figure, .face) :not(g)"))
  tab.bounding_boxes(css("{room} .flame"))
    .all(flame => diner.all(part => flame.x + flame.width + margin < part.x))
}

test "Stork's tail isn't in the fire" {
  tab = begin_as_fox()
  expect at_seat(tab, 1, "h2") == ["Stork by the fire"] and is_clear_of_flames(tab)
}

test "every animal is clear of the flames, sitting up and leaning to each vessel" {
  set_time_limit(120s)
  animal = each(Animal.all)
  hero = if animal == :fox { Animal.stork } else { Animal.fox }
  for vessel in Vessel.all {
    occasion = Occasion.all.first_where(
      it => it.guests(hero).has(animal) and is_in_cupboard(it, vessel)
    ) else panic("they never meet")
    guests = occasion.guests(hero).sorted_by(it => it != animal)
    vessels = Vessel.all.filter(it => is_in_cupboard(occasion, it)).sorted_by(it => it != vessel)
    tab = open_at(flawless_year(hero), occasion, :laying)
    tab.click("Seat {animal.title} by the fire")
    expect is_clear_of_flames(tab)
    serve(
      tab,
      larder(occasion)[0].label,
      List.filled_by(3, i => (guests[i].title, vessels[i].name)),
    )
    expect tab.count(css(".fire-seat .figure.{animal.name}")) == 1 and is_clear_of_flames(tab)
    tab.close()
  }
}
