// A press works the button that it was aimed at, and no other.
import test_tabs { BrowserTab, css }
import ./game { open_saved, reading_letters, sharp_eyed_dinners }
import ./playing { at_seat }
import ./rules/tale { Move }

with test_tabs

fn at_may_day_with_a_sealed_letter() -> List<Move> {
  reading_letters(sharp_eyed_dinners()[..1], left_sealed: :may_day)
}

fn slip_on(tab: BrowserTab, button: Str) {
  tab.point_at(button, 10.0, 10.0)
  tab.pointer_down()
  tab.point_at(button, 16.0, 10.0)
  tab.pointer_up()
}

test "a click that slips still gives a vessel, changes a seat and asks a question" {
  tab = open_saved(:fox, [])
  slip_on(tab, "jar for Stork")
  expect tab.attribute("jar for Stork", "aria-pressed") == "true"
  slip_on(tab, "Seat Bear by the fire")
  expect tab.texts(css(".place h2"))
    == ["Bear by the fire", "Hare under the lantern", "Stork by the window"]
  slip_on(tab, "Ask Hare about seats")
  expect at_seat(tab, 2, ".question") == ["Since you ask: Under the lantern, my ears get knocked."]
}

test "a click that slips still opens a letter" {
  tab = open_saved(:fox, at_may_day_with_a_sealed_letter())
  slip_on(tab, "Open Tortoise’s May Day letter")
  expect tab.has_text(css(".letter"), "My beak won’t reach into the cup.")
}
