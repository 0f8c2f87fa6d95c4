import test_tabs { css, wait }
import ../game { open_saved, reading_letters, sharp_eyed_dinners }
import ../playing { at_seat, begin_as_fox, clumsy_housewarming, serve }
import ../rules/tale { serving }

with test_tabs

test "at the first dinner, every trouble is spoken of and forgiven" {
  tab = begin_as_fox()
  serve(tab, "pea soup", [("Bear", "bowl"), ("Stork", "plate"), ("Hare", "cup")])
  wait(2s)
  expect tab.texts(css(".stamp")) == ["Accident", "Accident", "Delighted"]
  expect at_seat(tab, 1, ".complaint")
    == ["Peas. I can’t abide peas.", "By the fire, I roast in this coat."]
  expect at_seat(tab, 2, "h2") == ["Stork pea soup on the plate"]
  expect at_seat(tab, 2, ".speech p") == [
    "The soup on the plate is too shallow for my bill to drink.",
    "Under the lantern, I bump my head.",
    "Still, you couldn’t have known, my dear.",
  ]
  expect at_seat(tab, 3, ".speech p") == ["My favorite! There’s nothing I love like peas."]

  expect tab.count(css(".fire-seat .sign.queasy")) == 1
    and tab.count(css(".fire-seat .sign.sweat")) == 1
  expect tab.count(css(".lantern-seat .room .pottery.plate")) == 1
  expect tab.count(css(".shortfall")) == 1 and tab.count(css(".lantern-seat .shortfall")) == 1
  expect tab.count(css(".window-seat .sign.heart")) == 1
}

test "an offended guest says how the player knew, and the storyteller says if they really did" {
  dinner = serving(:pea_soup, [:stork, :tortoise, :crow], [:plate, :jar, :jug])
  tab = open_saved(:fox, clumsy_housewarming() + [dinner])
  expect tab.texts(css(".stamp")) == ["Insult", "Insult", "Accident"]
  expect tab.texts(css(".verdict"))[..2] == [
    "And you knew about the shallow soup on the plate! You watched me struggle with it at your Housewarming.",
    "And you knew about the jar! I wrote to you about the cup before your May Day Supper, and this is no better.",
  ]
  expect at_seat(tab, 1, ".truth") == []
  expect at_seat(tab, 2, ".truth")
    == ["You didn’t know, for you hadn’t opened the letter. Tortoise thinks you had."]
  expect tab.is_visible("Stork and Tortoise went home without saying good night.")
}

test "a double click on Serve dinner doesn't skip the dinner" {
  tab = begin_as_fox()
  for choice in ["pea soup", "jar for Stork", "cup for Hare", "bowl for Bear"] { tab.click(choice) }
  tab.double_click("Serve dinner")
  expect tab.count(css(".stamp")) == 3
}

test "what a host has confided counts as knowing" {
  tab = open_saved(:fox, clumsy_housewarming())
  serve(tab, "corn chowder", [("Stork", "jar"), ("Tortoise", "plate"), ("Crow", "jug")])
  expect at_seat(tab, 1, ".verdict")
    == ["And you knew about my dislike of corn! I told you about it at my own table."]
}

test "a forgiven slip is to be remembered next time, except at the last dinner" {
  first = open_saved(:fox, clumsy_housewarming()[..1])
  expect first.texts(css(".summary")) == [
    "Not everything went right, but nobody blames you. Next time, they will expect you to remember.",
  ]

  var dinners = sharp_eyed_dinners()
  dinners[4] = serving(:fish_broth, [:crow, :tortoise, :bear], [:cup, :bowl, :crock])
  last = open_saved(:fox, reading_letters(dinners[..4]) + [dinners[4]])
  expect last.texts(css(".stamp")) == ["Content", "Accident", "Content"]
  expect last.texts(css(".summary")) == ["Not everything went right, but nobody blames you."]
  expect open_saved(:fox, reading_letters(dinners)).is_visible("The Tale of the Kindly Fox")
}

test "there's no next time for a guest who forgives, and isn't asked again" {
  var dinners = sharp_eyed_dinners()
  dinners[3] = serving(:pea_soup, [:tortoise, :stork, :hare], [:plate, :jug, :cup])
  tab = open_saved(:fox, reading_letters(dinners[..3]) + [dinners[3]])
  expect at_seat(tab, 2, ".speech p")
    == ["Under the lantern, I bump my head.", "Still, you couldn’t have known, my dear."]
  expect tab.texts(css(".summary")) == ["Not everything went right, but nobody blames you."]
  expect open_saved(:fox, reading_letters(dinners)).is_visible("The Tale of the Kindly Fox")
}

test "when a guest is half right, the storyteller says what the player knew and what they didn't" {
  var dinners = sharp_eyed_dinners()
  dinners[1] = serving(:pea_soup, [:stork, :tortoise, :crow], [:jar, :plate, :cup])
  dinners[2] = serving(:grape_juice, [:hare, :bear, :crow], [:cup, :bowl, :crock])
  tab = open_saved(:fox, reading_letters(dinners[..2], left_sealed: :midsummer) + [dinners[2]])
  expect at_seat(tab, 3, ".verdict") == [
    "And you knew about my dislike of grapes! I wrote to you about it before your Midsummer Dinner.",
  ]
  expect at_seat(tab, 3, ".truth") == [
    "You didn’t know about the grapes, for you hadn’t opened the letter. But you did know about the window.",
  ]

  ending = open_saved(:fox, reading_letters(dinners, left_sealed: :midsummer))
  expect ending.texts(css(".reckoning li"))
    == ["13 served just right", "1 wrong by honest accident", "1 wrong when you knew better"]
}

test "when the Magpie told of just one of a guest's troubles, the storyteller says which" {
  midsummer = serving(:fish_broth, [:hare, :crow, :bear], [:crock, :cup, :bowl])
  tab = open_saved(:fox, reading_letters(sharp_eyed_dinners()[..2]) + [midsummer])
  expect at_seat(tab, 1, ".complaint")
    == ["My nose won’t reach into the crock.", "The smell of fish turns my whiskers."]
  expect at_seat(tab, 1, ".truth")
    == ["You did know about the crock, for the Magpie had told you. Hare has no idea."]
}

test "Stork says that it's the soup in the tall crock that's shallow" {
  housewarming = serving(:grape_juice, [:stork, :bear, :hare], [:bowl, :crock, :cup])
  may_day = serving(:pea_soup, [:stork, :tortoise, :crow], [:crock, :plate, :cup])
  tab = open_saved(:fox, reading_letters([housewarming]) + [may_day])
  expect at_seat(tab, 1, ".speech p") == [
    "The soup in the crock is too shallow for my bill to drink.",
    "And you knew about the shallow soup in the crock! You watched me struggle with the shallow soup in the bowl at your Housewarming, and this is no better.",
  ]
}
