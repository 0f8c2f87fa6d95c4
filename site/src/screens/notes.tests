import test_tabs { BrowserTab, css }
import ../game { open_at, open_ending }
import ../playing { at_seat, begin_as_fox, serve }
import ../rules/things { Vessel }
import ../years/scripted {
  clumsy_housewarming, mixed_year, sharp_eyed_year, stork_then_tortoise_offended,
  tortoise_then_stork_offended,
}

with test_tabs

test "at first there are no notes, and no post" {
  tab = begin_as_fox()
  expect at_seat(tab, 1, ".notes li") == ["You don’t know Stork’s needs yet."]
  expect tab.count(css(".envelope, .letter, .gossip")) == 0
}

test "the notes have what was watched, what was confided and what was seen to work" {
  tab = open_at(clumsy_housewarming, :may_day, :laying)
  tab.click("Seat Stork by the fire")
  expect at_seat(tab, 1, ".notes li") == [
    "Soup is too shallow on the plate you saw",
    "Can’t sit under the lantern you saw",
    "Can’t stomach corn told you",
    "Drinks from the jar",
    "Loves fish",
  ]
}

test "a letter gives nothing away until it's opened, and opening it leaves the table as it was" {
  tab = open_at(clumsy_housewarming, :may_day, :laying)
  tab.click("Seat Tortoise by the fire")
  tab.click("jug for Stork")
  expect at_seat(tab, 1, ".need") == [] and tab.count(css(".letter")) == 0
  tab.click("Open a letter from Tortoise")
  expect tab.has_text(css(".letter"), "My beak won’t reach into the cup.")
  expect at_seat(tab, 1, ".notes li") == ["Can’t reach into the cup wrote to you"]
  expect tab.count(css(".room .pottery.jug")) == 1
}

const faultless_may_day =
  clumsy_housewarming.serving(:may_day, :pea_soup, [:crow, :tortoise, :stork], [:jug, :plate, :jar])

test "acting on the Magpie's gossip is forgiven, but the storyteller knows" {
  tab = open_at(faultless_may_day, :midsummer, :laying)
  expect tab.has_text(css(".gossip"), "I overheard Hare say, “My nose won’t reach into the crock.”")
  expect at_seat(tab, 1, ".need")
    == ["Can’t sit under the lantern told you", "Can’t reach into the crock says Magpie"]
  serve(tab, "corn chowder", [("Hare", "jar"), ("Crow", "cup"), ("Bear", "bowl")])
  expect tab.texts(css(".stamp")) == ["Accident", "Delighted", "Content"]
  expect tab.texts(css(".truth"))
    == ["You did know, for the Magpie had told you. Hare has no idea."]
}

test "a letter that was left sealed can still be opened at a later dinner" {
  tab = open_at(faultless_may_day, :harvest, :laying)
  tab.click("Seat Tortoise by the fire")
  expect not at_seat(tab, 1, ".need").has("Can’t reach into the cup wrote to you")
  tab.click("Open Tortoise’s May Day letter")
  expect at_seat(tab, 1, ".need").has("Can’t reach into the cup wrote to you")
}

test "what an offended guest quotes from a sealed letter goes in the notes" {
  tab = open_at(clumsy_housewarming, :may_day, :laying)
  serve(tab, "pea soup", [("Crow", "crock"), ("Tortoise", "jug"), ("Stork", "jar")])
  expect at_seat(tab, 2, ".verdict")[0].contains("I wrote to you about the cup")
  tab.click("Notebook")
  expect tab.texts(css("dialog [aria-label='Notes on Tortoise'] .need"))
    == ["Can’t reach into the cup wrote to you", "Can’t reach into the jug you saw"]
}

// Bear and Hare are both insulted at Midsummer. Bear repays it first, so Hare comes to the Harvest
// Supper with a grudge.
const two_midsummer_insults =
  mixed_year.serving(:may_day, :pea_soup, [:crow, :tortoise, :stork], [:jug, :plate, :jar])

test "a guest who's still owed a repayment arrives cross" {
  tab = open_at(two_midsummer_insults, :harvest, :laying)
  tab.click("Seat Hare by the fire")
  expect tab.texts(css(".grudge"))
    == ["Still cross about your Midsummer Dinner a favorite food might mend it"]
  expect at_seat(tab, 1, ".grudge").size == 1 and tab.count(css(".room .head.hare.cross")) == 1
}

test "a favorite food mends a grudge, but a merely good dinner doesn't" {
  (food, is_mended) = each(("pea soup", true), ("grapes", false))
  tab = open_at(two_midsummer_insults, :harvest, :laying)
  serve(tab, food, [("Hare", "cup"), ("Tortoise", "plate"), ("Stork", "jug")])
  expect tab.is_visible("After this, let us forget all about your Midsummer Dinner.") == is_mended
  tab.click("See who invites you")
  expect tab.is_visible("Dinner at Hare’s") == not is_mended
}

fn noted(tab: BrowserTab, guest: Str, part: Str) -> List<Text> {
  tab.texts(css("dialog [aria-label='Notes on {guest}'] {part}"))
}

test "it's too late to mend the grudge of a guest who will get even before she next dines" {
  tab = open_at(tortoise_then_stork_offended, :midsummer, :laying)
  tab.click("Notebook")
  expect noted(tab, "Tortoise", ".grudge") == []
  expect noted(tab, "Stork", ".grudge")
    == ["Still cross about your May Day Supper it’s too late for a dish to mend it"]
}

test "of two grudges from one dinner, the one that has to wait can be mended, and is" {
  year = sharp_eyed_year
    .serving(:housewarming, :grape_juice, [:stork, :hare, :bear], [:jar, :cup, :bowl])
    .serving(:midsummer, :grape_juice, [:crow, :hare, :bear], [:crock, :cup, :bowl])
  midsummer = open_at(year, :midsummer, :dining)
  midsummer.click("Notebook")
  expect midsummer.texts(css("dialog .grudge"))
    == List.filled(2, "Still cross about your Midsummer Dinner you can still apologize")
  midsummer.click("Close")
  midsummer.click("See who invites you")
  midsummer.click("Notebook")
  expect midsummer.texts(css("h1")) == ["Dinner at Crow’s"]
  expect noted(midsummer, "Hare", ".grudge")
    == ["Still cross about your Midsummer Dinner a favorite food might mend it"]

  harvest = open_at(year, :harvest, :dining)
  expect at_seat(harvest, 3, ".amends")
    == ["After this, let us forget all about your Midsummer Dinner."]
  expect open_ending(year).is_visible("The Tale of the Sorry Fox")
}

test "a note of shallow soup names the other vessels that it rules out" {
  (vessel, note) = each(
    (
      Vessel.bowl,
      "Soup is too shallow in the bowl you saw That rules out soup on the plate, in the cup and in the crock too",
    ),
    (Vessel.plate, "Soup is too shallow on the plate you saw"),
  )
  year = sharp_eyed_year.serving(
    :housewarming,
    :grape_juice,
    [:stork, :bear, :hare],
    [vessel, :crock, :cup],
  )
  tab = open_at(year, :may_day, :laying)
  expect at_seat(tab, 3, ".need") == [note, "Can’t stomach corn told you"]
}

fn cross_portraits(tab: BrowserTab) -> List<Text> {
  tab.texts(css(".notebook-page:has(.head.cross) h3"))
}

test "a host's grudge stays in the notebook until the player has answered, even after a reload" {
  tab = open_at(stork_then_tortoise_offended, :may_day, :visiting)
  grudge = "Still cross about your May Day Supper it’s too late for a dish to mend it"
  for _ in 0..2 {
    expect tab.texts(css("h1")) == ["Dinner at Stork’s"]
    expect tab.count(css("main .head.stork.happy")) == 2 and tab.count(css("main .cross")) == 0
    tab.click("Notebook")
    expect noted(tab, "Stork", ".grudge") == [grudge]
      and noted(tab, "Tortoise", ".grudge") == [grudge]
    expect cross_portraits(tab) == ["Stork", "Tortoise"]
    tab.reload()
  }

  tab.click(each("An accident", "An insult"))
  tab.click("Notebook")
  expect noted(tab, "Stork", ".grudge") == [] and noted(tab, "Tortoise", ".grudge") == [grudge]
  expect cross_portraits(tab) == ["Tortoise"]
}
