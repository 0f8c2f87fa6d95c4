import test_tabs { css, wait }
import ../game { open_at, open_ending }
import ../playing { at_seat, begin_as_fox, serve }
import ../years/scripted { clumsy_housewarming, sharp_eyed_year }

with test_tabs

test "at the first dinner, every trouble is spoken of and forgiven" {
  tab = begin_as_fox()
  serve(tab, "pea soup", [("Bear", "bowl"), ("Stork", "plate"), ("Hare", "cup")])
  wait(2s)
  expect tab.texts(css(".stamp")) == ["Accident", "Accident", "Delighted"]
  expect at_seat(tab, 1, ".complaint")
    == ["Peas. I can’t abide peas.", "By the fire, I roast in this coat."]
  expect at_seat(tab, 2, "h2") == ["Stork pea soup on the plate"]
  expect at_seat(tab, 2, ".speech p") == [
    "The soup on the plate is too shallow for my bill to drink.",
    "Under the lantern, I bump my head.",
    "Still, you couldn’t have known, my dear.",
  ]
  expect at_seat(tab, 3, ".speech p") == ["My favorite! There’s nothing I love like peas."]

  expect tab.count(css(".fire-seat .sign.queasy")) == 1
    and tab.count(css(".fire-seat .sign.sweat")) == 1
  expect tab.count(css(".lantern-seat .room .pottery.plate")) == 1
  expect tab.count(css(".shortfall")) == 1 and tab.count(css(".lantern-seat .shortfall")) == 1
  expect tab.count(css(".window-seat .sign.heart")) == 1
}

test "an offended guest says how the player knew, and the storyteller says if they really did" {
  year = clumsy_housewarming.serving(
    :may_day,
    :pea_soup,
    [:stork, :tortoise, :crow],
    [:plate, :jar, :jug],
  )
  tab = open_at(year, :may_day, :dining)
  expect tab.texts(css(".stamp")) == ["Insult", "Insult", "Accident"]
  expect tab.texts(css(".verdict"))[..2] == [
    "And you knew about the shallow soup on the plate! You watched me struggle with it at your Housewarming.",
    "And you knew about the jar! I wrote to you about the cup before your May Day Supper, and this is no better.",
  ]
  expect at_seat(tab, 1, ".truth") == []
  expect at_seat(tab, 2, ".truth")
    == ["You didn’t know, for you hadn’t opened the letter. Tortoise thinks you had."]
  expect tab.is_visible("Stork and Tortoise went home without saying good night.")
}

test "what a host has confided counts as knowing" {
  tab = open_at(clumsy_housewarming, :may_day, :laying)
  serve(tab, "corn chowder", [("Stork", "jar"), ("Tortoise", "plate"), ("Crow", "jug")])
  expect at_seat(tab, 1, ".verdict")
    == ["And you knew about my dislike of corn! I told you about it at my own table."]
}

test "a forgiven slip is to be remembered next time, except at the last dinner" {
  first = open_at(clumsy_housewarming, :housewarming, :dining)
  expect first.texts(css(".summary")) == [
    "Not everything went right, but nobody blames you. Next time, they will expect you to remember.",
  ]

  year = sharp_eyed_year.serving(
    :midwinter,
    :fish_broth,
    [:crow, :tortoise, :bear],
    [:cup, :bowl, :crock],
  )
  last = open_at(year, :midwinter, :dining)
  expect last.texts(css(".stamp")) == ["Content", "Accident", "Content"]
  expect last.texts(css(".summary")) == ["Not everything went right, but nobody blames you."]
  expect open_ending(year).is_visible("The Tale of the Kindly Fox")
}

test "there's no next time for a guest who forgives, and isn't asked again" {
  year =
    sharp_eyed_year.serving(:harvest, :pea_soup, [:tortoise, :stork, :hare], [:plate, :jug, :cup])
  tab = open_at(year, :harvest, :dining)
  expect at_seat(tab, 2, ".speech p")
    == ["Under the lantern, I bump my head.", "Still, you couldn’t have known, my dear."]
  expect tab.texts(css(".summary")) == ["Not everything went right, but nobody blames you."]
  expect open_ending(year).is_visible("The Tale of the Kindly Fox")
}

test "when a guest is half right, the storyteller says what the player knew and what they didn't" {
  year = sharp_eyed_year
    .serving(:may_day, :pea_soup, [:stork, :tortoise, :crow], [:jar, :plate, :cup])
    .serving(:midsummer, :grape_juice, [:hare, :bear, :crow], [:cup, :bowl, :crock])
    .leaving_sealed([:midsummer])
  tab = open_at(year, :midsummer, :dining)
  expect at_seat(tab, 3, ".verdict") == [
    "And you knew about my dislike of grapes! I wrote to you about it before your Midsummer Dinner.",
  ]
  expect at_seat(tab, 3, ".truth") == [
    "You didn’t know about the grapes, for you hadn’t opened the letter. But you did know about the window.",
  ]

  ending = open_ending(year)
  expect ending.texts(css(".reckoning li"))
    == ["13 served just right", "1 wrong by honest accident", "1 wrong when you knew better"]
}

test "when the Magpie told of just one of a guest's troubles, the storyteller says which" {
  year =
    sharp_eyed_year.serving(:midsummer, :fish_broth, [:hare, :crow, :bear], [:crock, :cup, :bowl])
  tab = open_at(year, :midsummer, :dining)
  expect at_seat(tab, 1, ".complaint")
    == ["My nose won’t reach into the crock.", "The smell of fish turns my whiskers."]
  expect at_seat(tab, 1, ".truth")
    == ["You did know about the crock, for the Magpie had told you. Hare has no idea."]
}

test "Stork says that it's the soup in the tall crock that's shallow" {
  year = sharp_eyed_year
    .serving(:housewarming, :grape_juice, [:stork, :bear, :hare], [:bowl, :crock, :cup])
    .serving(:may_day, :pea_soup, [:stork, :tortoise, :crow], [:crock, :plate, :cup])
  tab = open_at(year, :may_day, :dining)
  expect at_seat(tab, 1, ".speech p") == [
    "The soup in the crock is too shallow for my bill to drink.",
    "And you knew about the shallow soup in the crock! You watched me struggle with the shallow soup in the bowl at your Housewarming, and this is no better.",
  ]
}
