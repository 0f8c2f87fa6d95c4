// Checking the table, from the button to the moral.
import test_tabs { BrowserTab, css, open_tab }
import ./game { open_at, open_ending }
import ./playing {
  answer_politely, at_seat, begin_as_fox, carry_to_the_window, check_table, go_on, lay, lay_setting,
}
import ./rules/occasions { Occasion }
import ./years/scripted { cup_for_tortoise, sharp_eyed_year, sorry_for_the_cup }

with test_tabs

const all_clear: List<Text> = ["Nobody will take offense."]

fn has_answer(tab: BrowserTab) -> Bool { tab.count(css(".check p")) > 0 }

fn stamps_on_serving(tab: BrowserTab) -> List<Text> {
  tab.click("Serve dinner")
  tab.texts(css(".stamp"))
}

// Fox has been sharp-eyed so far, and is about to lay this dinner.
fn laying(occasion: Occasion, sealed: [Occasion] = []) -> BrowserTab {
  open_at(sharp_eyed_year.leaving_sealed(sealed), occasion, :laying)
}

// Plays on politely from the dinner that's just been served, with sharp-eyed tables from then on.
fn ending_after(tab: BrowserTab, served: Occasion) -> Text {
  for setting in sharp_eyed_year.settings[Int(served) + 1..] {
    answer_politely(tab)
    go_on(tab, "Go home")
    tab.click(css(".envelope"))
    lay_setting(tab, setting)
    tab.click("Serve dinner")
  }

  answer_politely(tab)
  go_on(tab, "Hear the moral")
  tab.texts(css("h1"))[0]
}

test "a table can be checked just when it can be served, and accidents aren't foretold" {
  tab = begin_as_fox()
  tab.click("Seat Bear by the fire")
  tab.click("Seat Stork under the lantern")
  choices: List<Str> = ["fish broth", "bowl for Bear", "plate for Stork", "cup for Hare"]
  for choice in each(choices, choices.reversed()) {
    expect tab.is_disabled("Check my table") and tab.is_disabled("Serve dinner")
    tab.click(choice)
  }

  expect not has_answer(tab) and check_table(tab) == all_clear
  expect stamps_on_serving(tab) == ["Accident", "Accident", "Accident"]
}

test "a check leaves the question to be asked, and then goes by its answer" {
  set_time_limit(120s)
  tab = laying(:housewarming)
  lay(tab, "grape juice", [("Stork", "jar"), ("Hare", "cup"), ("Bear", "bowl")])
  expect check_table(tab) == all_clear
  tab.click("Ask Hare about seats")
  expect not has_answer(tab)
  expect check_table(tab)
    == ["Hare will take offense at the lantern, which Hare told you of when you asked."]
  tab.click("Seat Hare by the window")
  expect not has_answer(tab) and check_table(tab) == all_clear
  expect stamps_on_serving(tab) == ["Content", "Delighted", "Content"]
  expect ending_after(tab, :housewarming) == "The Tale of the Sharp-Eyed Fox"
}

test "the offended are named in the order of the seats, and may be served anyway" {
  set_time_limit(120s)
  tab = laying(:may_day)
  lay(tab, "corn chowder", [("Stork", "jar"), ("Tortoise", "cup"), ("Crow", "crock")])
  saved = tab.stored(:local, "tale")
  for _ in 0..3 {
    expect check_table(tab) == [
      "Stork will take offense at the corn, which Stork told you of at their own table.",
      "Tortoise will take offense at the cup, which Tortoise wrote of in their May Day letter.",
    ]
  }

  expect tab.stored(:local, "tale") == saved
  expect stamps_on_serving(tab) == ["Insult", "Insult", "Accident"]
  expect ending_after(tab, :may_day) == "The Tale of the Forgetful Fox"
}

test "three guests who are foretold to take offense wait in line, and two of them get even" {
  year =
    sharp_eyed_year.serving(:harvest, :sweetcorn, [:stork, :hare, :tortoise], [:jug, :cup, :plate])
  tab = open_at(year, :harvest, :laying)
  lay_setting(tab, year.setting(:harvest))
  expect check_table(tab).map(it => Text(it.cut(',').0)) == [
    "Stork will take offense at the corn",
    "Hare will take offense at the lantern",
    "Tortoise will take offense at the window",
  ]

  visit = open_at(year, :harvest, :visiting)
  expect visit.texts(css("h1")) == ["Dinner at Stork’s"]
  visit.click("Notebook")
  expect visit.texts(css(".notebook-page:has(.grudge) :is(h3, .grudge small)")) == [
    "Stork",
    "it’s too late for a dish to mend it",
    "Hare",
    "it’s too late for a dish to mend it",
    "Tortoise",
    "a favorite food might mend it",
  ]

  ending = open_ending(year)
  expect ending.texts(css("h1")) == ["The Tale of the Spiteful Fox"]
  expect ending.texts(css(".entry.insult")) == [
    "Stork: Insult couldn’t stomach corn repaid after Harvest",
    "Hare: Insult couldn’t sit under the lantern repaid after Midwinter",
    "Tortoise: Insult couldn’t sit by the window never repaid",
  ]
  expect ending.texts(css(".afterward"))[3..] == [
    "Then Stork paid you back for your Harvest Supper.",
    "Then Hare paid you back for your Harvest Supper.",
  ]
}

test "a check says nothing of what only the Magpie has told, as the player is warned" {
  set_time_limit(120s)
  tab = laying(:midsummer)
  expect tab.texts(css(".gossip :is(p, small)")) == [
    "Magpie whispers: I overheard Hare say, “My nose won’t reach into the crock.” But you never heard it from me.",
    "This counts toward the moral, and a check won’t mention it.",
  ]
  tab.click("Manners")
  expect tab.is_visible(
    "Mind the Magpie. The Magpie’s whispers are true. Your guests don’t know that you’ve heard them, and a check of your table leaves them out, but the moral counts them all the same."
  )
  tab.click("Close")

  lay(tab, "corn chowder", [("Hare", "crock"), ("Crow", "cup"), ("Bear", "bowl")])
  expect check_table(tab) == all_clear
  expect stamps_on_serving(tab)[0] == "Accident"
  expect ending_after(tab, :midsummer) == "The Tale of the Sly Fox"
}

test "of two troubles, a check names just the one that will be blamed" {
  tab = laying(:midsummer)
  lay(tab, "grape juice", [("Hare", "cup"), ("Bear", "bowl"), ("Crow", "crock")])
  expect check_table(tab)
    == ["Crow will take offense at the grapes, which Crow wrote of in their Midsummer letter."]
  tab.click("Serve dinner")
  expect at_seat(tab, 3, ".complaint")
    == ["Grapes give me the hiccups.", "By the window, the draft ruffles every feather."]
  expect at_seat(tab, 3, ".verdict")[0].starts_with("And you knew about my dislike of grapes!")
}

test "a check says that the player would break their word, in time to keep it" {
  set_time_limit(120s)
  tab = open_at(sorry_for_the_cup, :harvest, :laying)
  lay(tab, "pea soup", [("Stork", "crock"), ("Tortoise", "jug"), ("Hare", "cup")])
  expect check_table(tab) == [
    "Tortoise will take offense at the jug, which is no better than the cup that Tortoise wrote of in their May Day letter. You would break your word to Tortoise.",
  ]
  lay(tab, "pea soup", [("Stork", "jug"), ("Tortoise", "plate"), ("Hare", "cup")])
  expect check_table(tab) == all_clear
  tab.click("Serve dinner")
  expect at_seat(tab, 2, ".word")
    == ["You have kept your word. Let us forget all about your May Day Supper."]
  expect ending_after(tab, :harvest) == "The Tale of the Sorry Fox"
}

test "a check's answer goes when the table changes, and doesn't come back with the old table" {
  (change, undo) = each(
    ("pea soup", "grape juice"),
    ("plate for Hare", "cup for Hare"),
    ("Seat Hare by the fire", "Seat Hare by the window"),
  )
  tab = begin_as_fox()
  lay(tab, "grape juice", [("Stork", "jar"), ("Bear", "bowl"), ("Hare", "cup")])
  expect check_table(tab) == all_clear
  for step in [undo, "Notebook", "Close"] { tab.click(step) }
  expect has_answer(tab)
  for step in [change, undo] {
    tab.click(step)
    expect not has_answer(tab)
  }
}

test "a check's answer goes when a guest is dragged to another seat" {
  tab = begin_as_fox()
  lay(tab, "grape juice", [("Stork", "jar"), ("Bear", "bowl"), ("Hare", "cup")])
  expect check_table(tab) == all_clear
  carry_to_the_window(tab)
  tab.pointer_up()
  expect at_seat(tab, 3, "h2") == ["Stork by the window"] and not has_answer(tab)
}

test "a check's answer goes when a question is asked in another tab" {
  first = begin_as_fox()
  lay(first, "grape juice", [("Stork", "jar"), ("Hare", "cup"), ("Bear", "bowl")])
  expect check_table(first) == all_clear
  open_tab("/").click("Ask Hare about seats")
  expect not has_answer(first)
}

test "a check opens the sealed letter that it cites, so serving anyway is knowing better" {
  set_time_limit(120s)
  checks = each(true, false)
  tab = laying(:may_day, sealed: [:may_day])
  lay_setting(tab, cup_for_tortoise.setting(:may_day))
  if checks {
    warning =
      "Tortoise will take offense at the cup, which Tortoise wrote of in their May Day letter."
    expect check_table(tab) == ["{warning} That letter was still sealed, and has now been opened."]
    expect tab.has_text(css(".letter"), "My beak won’t reach into the cup.")
    expect at_seat(tab, 2, ".need") == ["Can’t reach into the cup wrote to you"]
    expect check_table(tab) == [warning]
  }

  expect stamps_on_serving(tab)[1] == "Insult"
  expect tab.count(css(".truth")) == if checks { 0 } else { 1 }
  _ = ending_after(tab, :may_day)
  expect tab.texts(css(".reckoning li")).last()
    == if checks { "1 wrong when you knew better" } else { "1 wrong for want of opening a letter" }
}

test "a reload keeps the letter that a check opened, and forgets the answer and the table" {
  tab = laying(:may_day, sealed: [:may_day])
  lay(tab, "pea soup", [("Stork", "jar"), ("Tortoise", "jug"), ("Crow", "cup")])
  expect check_table(tab) == [
    "Tortoise will take offense at the jug, which is no better than the cup that Tortoise wrote of in their May Day letter. That letter was still sealed, and has now been opened.",
  ]
  tab.reload()
  expect tab.has_text(css(".letter"), "My beak won’t reach into the cup.")
  expect at_seat(tab, 2, ".need") == ["Can’t reach into the cup wrote to you"]
  expect not has_answer(tab) and tab.count(css(":is(.foods, .vessels) [aria-pressed=true]")) == 0
  expect tab.texts(css(".place h2"))
    == ["Crow by the fire", "Tortoise under the lantern", "Stork by the window"]
}

test "a check leaves a letter sealed if it doesn't cite it, and opening it keeps the answer" {
  tab = laying(:may_day, sealed: [:may_day])
  lay(tab, "pea soup", [("Crow", "cup"), ("Tortoise", "plate"), ("Stork", "jar")])
  expect check_table(tab) == all_clear
  tab.click("Open a letter from Tortoise")
  expect has_answer(tab)
}

test "of a guest's two sealed letters, a check opens just the one that they'd quote" {
  // Tortoise wrote of the cup for May Day, and of the window for Harvest.
  tab = laying(:harvest, sealed: [:may_day, :harvest])
  lay(tab, "pea soup", [("Hare", "plate"), ("Stork", "jug"), ("Tortoise", "cup")])
  expect check_table(tab).last()
    == "Tortoise will take offense at the cup, which Tortoise wrote of in their May Day letter. That letter was still sealed, and has now been opened."
  expect tab.texts(css(".sealed")) == ["Open Tortoise’s Harvest letter"]
}

test "on a phone, the whole answer to a check comes into view, and stays there after a second press" {
  set_time_limit(120s)
  (width, height) = each((390, 800), (320, 568))
  (food, places, lines) = each(
    ("pea soup", [("Stork", "jug"), ("Tortoise", "plate"), ("Hare", "cup")], 1),
    ("sweetcorn", [("Stork", "crock"), ("Hare", "plate"), ("Tortoise", "jug")], 3),
  )

  // Hare has been under the lantern, Tortoise has heard an apology, and no letter has been opened.
  year = sorry_for_the_cup.leaving_sealed(Occasion.all)
    .serving(:housewarming, :grape_juice, [:stork, :hare, :bear], [:jar, :cup, :bowl])
  tab = open_at(year, :harvest, :laying, has_touch_screen: true)
  tab.resize(width, height)
  lay(tab, food, places)

  // The button is as low on the screen as it can be.
  button = tab.bounding_box(css(".check button"))
  tab.scroll_by(css("main"), 0.0, button.y + button.height - F64(height))
  expect (tab.bounding_box(css(".check button")).y + button.height - F64(height)).abs() < 1.0
  tab.point_at(css(".check button"), 40.0, button.height - 5.0)
  for _ in 0..2 {
    tab.pointer_down()
    tab.pointer_up()
    answer = tab.bounding_boxes(css(".check p"))
    expect answer.size == lines and not tab.overflows_horizontally(css("html"))
    expect answer.all(it => it.y >= 0.0 and it.y + it.height <= F64(height))
  }
}
