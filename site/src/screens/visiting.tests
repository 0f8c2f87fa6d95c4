import test_tabs { BrowserTab, css, wait }
import ../evidence { reminder }
import ../game { open_at }
import ../playing { at_seat, begin_as_fox, go_on, serve }
import ../rules/animals { Animal }
import ../rules/occasions { Occasion }
import ../years/scripted { clumsy_housewarming, flawless_year, mixed_year, sample_visits }

with test_tabs

test "the stork's first jar is an accident, and she confides in a fox who sees that" {
  tab = open_at(clumsy_housewarming, :housewarming, :dining)
  tab.click("See who invites you")
  expect tab.texts(css("h1")) == ["Dinner at Stork’s"]
  expect at_seat(tab, 3, "h2") == ["You fish broth in the jar"]
  expect tab.texts(css(".complaint")) == ["My snout won’t reach into the jar."]
  expect tab.texts(css(".evidence li")) == [
    "Stork left your Housewarming having forgiven you.",
    "Stork hadn’t seen any of your troubles, or been told of them by you.",
    reminder,
  ]
  expect tab.count(css(".stamp")) == 0

  tab.click("An accident")
  expect tab.texts(css(".stamp")) == ["Accident"]
  expect tab.is_visible("You judged rightly. Stork meant well, and is glad that you saw it.")
  expect tab.texts(css(".confidence")) == [
    "And since we’re friends, you should know this. Corn sticks in my throat, all the way down.",
  ]
  tab.click("Go home")
  expect tab.texts(css("h1")) == ["Your May Day Supper"]
}

test "a host who's wrongly accused confides nothing" {
  tab = open_at(clumsy_housewarming, :housewarming, :visiting)
  tab.click("An insult")
  expect tab.texts(css(".stamp")) == ["Accident"]
  expect tab.is_visible("You judged too harshly. Stork meant well, and is too hurt to chat.")
  expect tab.count(css(".confidence")) == 0
}

test "a repayment names the dinner behind it, whatever the player answers" {
  (button, opening) = each(("An insult", "Quite so."), ("An accident", "It was no accident."))
  year = clumsy_housewarming.serving(
    :may_day,
    :pea_soup,
    [:stork, :tortoise, :crow],
    [:plate, :crock, :jug],
  )
  tab = open_at(year, :may_day, :visiting)
  expect tab.texts(css(".evidence li")) == [
    "Stork left your Housewarming having forgiven you.",
    "Stork left your May Day Supper offended.",
    "Stork saw your trouble with the jar at their own table.",
    reminder,
  ]
  tab.click(button)
  expect tab.texts(css(".stamp")) == ["Insult"]
  expect tab.texts(css(".verdict")) == [
    "{opening} That is for your May Day Supper, where you served me pea soup on the plate. I’ll say no more about it.",
  ]
}

test "a grievance that had to wait its turn still names its own dinner" {
  year = clumsy_housewarming.saying(:may_day, :answer(:insult))
    .serving(:may_day, :pea_soup, [:stork, :tortoise, :crow], [:plate, :cup, :jug])
    .serving(:midsummer, :grape_juice, [:hare, :crow, :bear], [:cup, :crock, :bowl])
  tab = open_at(year, :midsummer, :visiting)
  tab.click("An insult")
  expect tab.texts(css("h1")) == ["Dinner at Tortoise’s"]
  expect tab.has_text(
    css(".verdict"),
    "your May Day Supper, where you served me pea soup in the cup.",
  )
}

test "when nothing is wrong there's only thanking to do, and a host says if it was luck or care" {
  (hero, occasion, host, reply) = each(
    (
      Animal.bear,
      Occasion.housewarming,
      "Fox",
      "I just gave you what I like best myself. How lucky!",
    ),
    (
      Animal.stork,
      Occasion.midsummer,
      "Bear",
      "I have seen what gives you trouble, so I took care.",
    ),
  )
  tab = open_at(flawless_year(hero), occasion, :visiting)
  expect tab.count(css(".answers")) == 0 and tab.count(css(".complaint")) == 0
  tab.click("Thank {host}")
  expect tab.texts(css(".verdict")) == [reply]
}

test "a host who's thanked confides too, and later holds the player to it" {
  tab = open_at(flawless_year(:bear), :housewarming, :visiting)
  tab.click("Thank Fox")
  expect tab.texts(css(".confidence"))
    == ["And since we’re friends, you should know this. Grapes are sour. I have always said so."]
  go_on(tab, "Go home")
  serve(tab, "grape juice", [("Crow", "jug"), ("Fox", "cup"), ("Tortoise", "plate")])
  expect at_seat(tab, 2, ".verdict")
    == ["And you knew about my dislike of grapes! I told you about it at my own table."]
}

test "the evidence tells a grievance that's still owed from one that's repaid" {
  tab = open_at(mixed_year, :harvest, :visiting)
  expect tab.texts(css(".verdict, .evidence li")) == []
  tab.click("Thank Hare")
  tab.click("Go home")
  serve(tab, "pea soup", [("Bear", "crock"), ("Tortoise", "bowl"), ("Crow", "jug")])
  tab.click("See who invites you")
  expect tab.texts(css(".evidence li")) == [
    "Bear left your Housewarming having forgiven you.",
    "Bear left your Midsummer Dinner offended, and has repaid it.",
    "Bear left your Midwinter Feast offended.",
    "Bear saw your trouble with the jar at Stork’s.",
    "Bear saw your trouble with the fire at their own table.",
    reminder,
  ]
  expect tab.texts(css(".complaint")) == ["My fur is far too thick to sit by the fire."]
  tab.click("An insult")
  expect tab.has_text(css(".verdict"), "your Midwinter Feast, where you sat me by the fire.")
}

// The click lands just where an accident is about to be offered.
test "no answer can be given while the diners are still leaning in" {
  spot = open_at(clumsy_housewarming, :housewarming, :visiting).bounding_box("An accident")
  tab = open_at(clumsy_housewarming, :housewarming, :dining)
  tab.set_reduced_motion(false)
  tab.click("See who invites you")
  wait(700ms)
  tab.point_at(css(".book"), spot.x + 100.0, spot.y + 20.0)
  tab.pointer_down()
  tab.pointer_up()
  wait(2s)

  expect tab.texts(css("footer h2")) == ["Was it an accident, or an insult?"]

  // The same click counts once there's something to see.
  tab.pointer_down()
  tab.pointer_up()
  expect tab.texts(css(".stamp")) == ["Accident"]
}

fn is_on_phone_screen(tab: BrowserTab, selector: Str) -> Bool {
  tab.bounding_boxes(css(selector)).all(it => it.y >= 0.0 and it.y + it.height <= 800.0)
}

test "on a phone, Fox's first visit opens on his own dish and the question" {
  tab = begin_as_fox()
  tab.resize(390, 800)
  serve(tab, "grape juice", [("Stork", "jar"), ("Bear", "bowl"), ("Hare", "cup")])
  wait(2s)
  tab.click("See who invites you")
  wait(2s)
  for part in [".window-seat .pottery.jar", ".complaint", "footer h2"] {
    expect is_on_phone_screen(tab, part)
  }
}

fn top_of(tab: BrowserTab, selector: Str) -> F64 { tab.bounding_box(css(selector)).y }

test "on a phone, every visit has the player's dish first, then the question, then the others" {
  set_time_limit(120s)
  (year, occasion) = each(sample_visits)
  visit = year.tale_at(occasion, :visiting).visits[Int(occasion)]
  tab = open_at(year, occasion, :dining)
  tab.resize(390, 800)
  tab.click("See who invites you")
  expect is_on_phone_screen(tab, ".{visit.place.seat.name}-seat")
  for place in visit.places() {
    expect (top_of(tab, ".{place.seat.name}-seat") < top_of(tab, "footer"))
      == (place.animal == year.hero)
  }

  // The host will expect the player to have heard their reply, so it comes before the way home.
  tab.click(css("footer button:first-of-type"))
  expect is_on_phone_screen(tab, ".verdict, .confidence")
  expect top_of(tab, ".verdict") < top_of(tab, "footer")
}
