import ./setting { Setting }
import ./things { Seat }
import ./troubles { Place }

test "each neighbor comes three times, and nobody sits down twice at one dinner" {
  hero = each(Animal.all)
  for animal in Animal.all {
    times = Occasion.all.map(it => it.guests(hero).count(guest => guest == animal))
    expect times.all(it => it <= 1) and times.sum() == (if animal == hero { 0 } else { 3 })
  }
}

// Tries every seating, food and vessel for a table at which nobody has any trouble.
pub fn flawless_setting(hero: Animal, occasion: Occasion) -> Setting? {
  guests = occasion.guests(hero)
  vessels = Vessel.all.filter(it => is_in_cupboard(occasion, it))
  for food in larder(occasion) {
    options = Seat.all.map(
      seat => guests
        .flat_map(animal => vessels.map(vessel => Place { animal, seat, food, vessel }))
        .filter(it => it.troubles().is_empty())
    )
    for a in options[0] {
      for b in options[1] {
        for c in options[2] {
          setting = Setting {
            food,
            guests: [a, b, c].map(it => it.animal),
            vessels: [a, b, c].map(it => it.vessel),
          }

          if setting.is_allowed(hero, occasion) { return setting }
        }
      }
    }
  }

  none
}

// One for each hero and occasion.
pub const flawless_settings = Animal.all.map(
  hero => Occasion.all.map(it => flawless_setting(hero, it) else panic("there's no such table"))
)

test "no host is ever forced to be unkind" {
  expect flawless_setting(each(Animal.all), each(Occasion.all)) is not none
}
