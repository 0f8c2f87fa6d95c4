// A press works the button that it was aimed at, and no other.
import test_tabs { BrowserTab, css, wait }
import ./game { open_at, open_saved }
import ./playing { at_seat, begin_as_fox, carry_to_the_window, lay_setting }
import ./rules/tale { Move }
import ./years/scripted {
  clumsy_housewarming, cup_for_tortoise, flawless_year, sharp_eyed_year,
  stork_then_tortoise_offended,
}

with test_tabs

fn at_the_first_visit() -> List<Move> { sharp_eyed_year.until(:housewarming, :visiting) }

fn at_may_day_with_a_sealed_letter() -> List<Move> {
  sharp_eyed_year.leaving_sealed([:may_day]).until(:may_day, :laying)
}

fn at_the_last_visit() -> List<Move> { stork_then_tortoise_offended.until(:midwinter, :visiting) }

fn slip_on(tab: BrowserTab, button: Str) {
  tab.point_at(button, 10.0, 10.0)
  tab.pointer_down()
  tab.point_at(button, 16.0, 10.0)
  tab.pointer_up()
}

test "a click that slips still gives a vessel, changes a seat and asks a question" {
  tab = open_saved(:fox, [])
  slip_on(tab, "jar for Stork")
  expect tab.attribute("jar for Stork", "aria-pressed") == "true"
  slip_on(tab, "Seat Bear by the fire")
  expect tab.texts(css(".place h2"))
    == ["Bear by the fire", "Hare under the lantern", "Stork by the window"]
  slip_on(tab, "Ask Hare about seats")
  expect at_seat(tab, 2, ".question") == ["Since you ask: Under the lantern, my ears get knocked."]
}

test "a click that slips still opens a letter" {
  tab = open_saved(:fox, at_may_day_with_a_sealed_letter())
  slip_on(tab, "Open Tortoise’s May Day letter")
  expect tab.has_text(css(".letter"), "My beak won’t reach into the cup.")
}

// The label of each button that can be pressed, apart from the handles that are for dragging.
fn buttons(tab: BrowserTab) -> List<Text> {
  tab.screen()
    .split('[')
    .list()[1..]
    .map(it => it.cut(']').0.replace(", on", ""))
    .filter(it => not it.ends_with(", disabled") and not it.starts_with("Move "))
}

// All that a press can change.
fn state(tab: BrowserTab) -> (Text?, List<Text>) {
  (tab.stored(:local, "tale"), tab.texts(css("main, dialog, [aria-pressed=true]")))
}

fn go_back_to(tab: BrowserTab, saved: Text?) {
  tab.store(:local, "tale", saved)
  tab.reload()
}

test "while the table is laid, a click that slips right across any button does what a key would" {
  set_time_limit(180s)
  tab = open_saved(:fox, at_may_day_with_a_sealed_letter())
  tab.resize(each(1280, 390), 800)
  saved = tab.stored(:local, "tale")
  labels = buttons(tab)
  expect labels.size == tab.count(css("button:enabled:not(.sortable-handle)"))
  for button in labels {
    go_back_to(tab, saved)
    tab.press_in(button, "enter")
    expected = state(tab)

    go_back_to(tab, saved)
    box = tab.bounding_box(button)
    tab.point_at(button, 6.0, 6.0)
    tab.pointer_down()
    tab.point_at(button, box.width - 6.0, box.height - 6.0)
    tab.pointer_up()
    expect (button, state(tab)) == (button, expected)
  }
}

test "a finger that rests on a guest's button, and then slips, still works it" {
  tab = open_saved(:fox, [], has_touch_screen: true)
  tab.finger_down("jar for Stork", 10.0, 10.0)
  wait(1s)
  tab.finger_move("jar for Stork", 20.0, 10.0)
  tab.finger_up()
  expect tab.attribute("jar for Stork", "aria-pressed") == "true"
}

test "a guest can be dragged by their picture, their handle or their name" {
  tab = open_saved(:fox, [])
  carry_to_the_window(tab, part: each(".room", ".sortable-handle", "h2"))
  tab.pointer_up()
  expect at_seat(tab, 3, "h2") == ["Stork by the window"]
}

test "a guest who's been picked up by their handle is put down by a press on any part of a place" {
  tab = open_saved(:fox, [])
  tab.click("Move Stork")
  tab.click("jar for Bear")
  expect at_seat(tab, 3, "h2") == ["Stork by the window"] and tab.count(css(".room .pottery")) == 0
}

fn press(tab: BrowserTab) {
  tab.pointer_down()
  tab.pointer_up()
}

fn press_twice(tab: BrowserTab, button: Str, across: F64 = 0.5) {
  box = tab.bounding_box(button)
  tab.point_at(button, box.width * across, box.height / 2.0)
  press(tab)
  wait(600ms)
  press(tab)
}

test "a second press on an answer leaves the player with the reply, and able to tell" {
  tab = open_saved(:fox, at_the_first_visit())
  press_twice(tab, "An insult")
  expect tab.texts(css("h1")) == ["Dinner at Stork’s"]
    and tab.has_text(css(".verdict"), "An insult?")
  expect tab.count(css(".telling button")) == 3
}

test "a second press on the last thanks doesn't end the tale" {
  tab = open_saved(:fox, at_the_last_visit())
  press_twice(tab, "Thank Bear")
  expect tab.texts(css("h1")) == ["Dinner at Bear’s"] and tab.is_visible("Hear the moral")
}

test "a second press on a check that opens a letter keeps the food, and the answer" {
  tab = open_saved(:fox, at_may_day_with_a_sealed_letter())
  lay_setting(tab, cup_for_tortoise.setting(:may_day))
  press_twice(tab, "Check my table", across: 0.75)
  expect tab.texts(css(".foods [aria-pressed=true]")) == ["pea soup"]
  expect tab.has_text(css(".check p"), "Tortoise will take offense at the cup")
}

test "a double click on Serve dinner doesn't skip the dinner" {
  tab = begin_as_fox()
  for choice in ["pea soup", "jar for Stork", "cup for Hare", "bowl for Bear"] { tab.click(choice) }
  tab.double_click("Serve dinner")
  expect tab.count(css(".stamp")) == 3
}

test "a double click on an answer doesn't skip the host's reply" {
  tab = open_at(clumsy_housewarming, :housewarming, :visiting)
  tab.double_click("An accident")
  expect tab.is_visible("Go home")
}

test "a double click on the thanks doesn't go home too, or tell anything" {
  tab = open_at(flawless_year(:bear), :housewarming, :visiting)
  tab.double_click("Thank Fox")
  expect tab.is_visible("Go home") and tab.is_visible("Tell them about food")
}

// Near the top left of the button and near its bottom right, since what comes may cover just one.
fn expect_one_effect(tab: BrowserTab, button: Str, prepare: fn()) {
  for part in [0.2, 0.8] {
    prepare()
    box = tab.bounding_box(button)
    tab.point_at(button, box.width * part, box.height * part)
    press(tab)
    wait(900ms)
    after_one = state(tab)
    press(tab)

    // A second check is no other button, and has no letter left to open.
    opened = " That letter was still sealed, and has now been opened."
    after_two = state(tab)
    expect (button, after_two.0) == (button, after_one.0)
    expect after_two.1.map(it => it.replace(opened, ""))
      == after_one.1.map(it => it.replace(opened, ""))
  }
}

test "on every kind of screen, at any width, two presses on any button do just what one does" {
  set_time_limit(240s)
  year = stork_then_tortoise_offended
  tab = open_saved(
    :fox,
    each(
      at_the_first_visit(),
      at_may_day_with_a_sealed_letter(),
      year.until(:may_day, :dining),
      year.until(:may_day, :visiting),
      year.until(:may_day, :parting),
      at_the_last_visit(),
    ),
  )
  tab.resize(each(1280, 800, 390, 320), 800)
  saved = tab.stored(:local, "tale")

  // Tortoise's card, which has the link to a letter, stands for the other two.
  for button in buttons(tab).filter(it => not it.contains("Crow") and not it.contains("Stork")) {
    expect_one_effect(tab, button, () => go_back_to(tab, saved))
  }
}

test "at any width, two presses on the buttons that check and serve do just what one does" {
  set_time_limit(240s)
  tab = open_saved(:fox, at_may_day_with_a_sealed_letter())
  tab.resize(each(1280, 800, 390, 320), 800)
  saved = tab.stored(:local, "tale")
  for button in ["Check my table", "Serve dinner"] {
    expect_one_effect(tab, button, () => {
      go_back_to(tab, saved)
      lay_setting(tab, cup_for_tortoise.setting(:may_day))
    })
  }
}

// Presses "Thank Bear" near its left end, where "Hear the moral" then comes. Returns that spot.
fn thank_bear(tab: BrowserTab) -> (F64, F64) {
  box = tab.bounding_box("Thank Bear")
  spot = (box.x + 20.0, box.y + box.height / 2.0)
  tab.point_at(css(".book"), spot.0, spot.1)
  press(tab)
  spot
}

fn has_ended(tab: BrowserTab) -> Bool { tab.count(css(".ending")) > 0 }

test "a second press counts if it begins a second later, or somewhere else" {
  (pause, distance, counts) =
    each((950ms, 0.0, false), (1050ms, 0.0, true), (0ms, 15.0, false), (0ms, 25.0, true))
  tab = open_saved(:fox, at_the_last_visit())
  (x, y) = thank_bear(tab)
  wait(pause)
  tab.point_at(css(".book"), x + distance, y)
  tab.pointer_down()
  wait(500ms)
  tab.pointer_up()
  expect has_ended(tab) == counts
}

test "a third quick press in the same spot is ignored, but the keyboard works at once" {
  tab = open_saved(:fox, at_the_last_visit())
  _ = thank_bear(tab)
  press(tab)
  press(tab)
  expect not has_ended(tab)
  tab.press_in("Hear the moral", each("enter", "space"))
  expect has_ended(tab)
}

test "an answer by the keyboard holds up no press" {
  tab = open_saved(:fox, at_the_last_visit())
  tab.press_in("Thank Bear", "enter")
  tab.click("Hear the moral")
  expect has_ended(tab)
}

test "a finger's second press is ignored until a second has passed" {
  tab = open_saved(:fox, at_the_last_visit(), has_touch_screen: true)
  box = tab.bounding_box("Thank Bear")
  for ends in [false, false, true] {
    tab.finger_down(css(".book"), box.x + 20.0, box.y + box.height / 2.0)
    tab.finger_up()
    expect has_ended(tab) == ends
    wait(600ms)
  }
}

test "a quick press on the next button along counts, however near it is to the last" {
  tab = open_saved(:fox, [])
  tab.point_at("jug for Stork", tab.bounding_box("jug for Stork").width - 3.0, 30.0)
  press(tab)
  tab.point_at("jar for Stork", 3.0, 30.0)
  press(tab)
  expect tab.attribute("jar for Stork", "aria-pressed") == "true"
}
