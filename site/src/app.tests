import test_tabs { BrowserTab, css, open_tab }
import ./game { open_at }
import ./playing { answer_politely, at_seat, begin_as_fox, go_on, serve }
import ./rules/occasions { Occasion }
import ./rules/tale { Stage }
import ./years/scripted { clumsy_housewarming, flawless_year, mixed_year, moments }

with test_tabs

test "the player chooses who to be, and is still that animal after a reload" {
  tab = open_tab("/")
  tab.click("Tortoise")
  tab.click("Begin as Tortoise")
  tab.reload()
  expect tab.texts(css("h1")) == ["Your Housewarming"]
  expect tab.count(css(".room.home-tortoise")) == 3
}

test "the first dinner in README.md runs as it's shown" {
  tab = begin_as_fox()
  for choice in [
    "grape juice",
    "Seat Bear under the lantern",
    "plate for Stork",
    "bowl for Bear",
    "cup for Hare",
  ] {
    tab.click(choice)
  }

  tab.click("Serve dinner")
  expect tab.texts(css(".stamp")) == ["Accident", "Delighted", "Content"]
  expect at_seat(tab, 1, ".speech p") == [
    "The soup on the plate is too shallow for my bill to drink.",
    "Still, you couldn’t have known, my dear.",
  ]

  go_on(tab, "See who invites you")
  expect tab.texts(css("h1, .yours h2")) == ["Dinner at Stork’s", "You fish broth in the jar"]
  go_on(tab, "An accident")
  expect tab.is_visible("You judged rightly. Stork meant well, and is glad that you saw it.")

  go_on(tab, "Go home")
  for choice in ["pea soup", "plate for Stork", "cup for Crow", "crock for Tortoise"] {
    go_on(tab, choice)
  }

  go_on(tab, "Serve dinner")
  expect at_seat(tab, 3, ".stamp") == ["Insult"]
  expect at_seat(tab, 3, ".verdict") == [
    "And you knew about the shallow soup on the plate! You watched me struggle with it at your Housewarming.",
  ]
}

test "a whole year can be played by hand, on a phone, and never runs off the screen" {
  set_time_limit(180s)
  tab = open_tab("/")
  tab.set_reduced_motion(true)
  tab.resize(360, 740)
  expect fits(tab)
  tab.click("Begin as Fox")
  dinners: List<(Str, [(Str, Str); 3])> = [
    ("pea soup", [("Stork", "plate"), ("Bear", "bowl"), ("Hare", "cup")]),
    ("pea soup", [("Crow", "jug"), ("Tortoise", "plate"), ("Stork", "jar")]),
    ("corn chowder", [("Hare", "cup"), ("Crow", "crock"), ("Bear", "bowl")]),
    ("grapes", [("Hare", "cup"), ("Tortoise", "plate"), ("Stork", "jug")]),
    ("corn chowder", [("Tortoise", "bowl"), ("Crow", "jug"), ("Bear", "crock")]),
  ]
  for i, (food, places) in dinners {
    if i > 0 { tab.click(css(".envelope")) }
    expect fits(tab)
    serve(tab, food, places)
    expect fits(tab) and tab.is_focused(css("h1"))
    answer_politely(tab)
    expect fits(tab)
    go_on(tab, if i < 4 { "Go home" } else { "Hear the moral" })
  }

  expect tab.texts(css("h1")) == ["The Tale of the Kindly Fox"] and fits(tab)
  expect tab.texts(css(".reckoning li")) == ["13 served just right", "2 wrong by honest accident"]
}

fn fits(tab: BrowserTab) -> Bool {
  not tab.overflows_horizontally(css("html")) and not tab.overflows_horizontally(css("main"))
}

test "a reload at a neighbor's table neither forgets the answer nor asks again" {
  tab = open_at(clumsy_housewarming, :housewarming, :visiting)
  tab.click("An insult")
  tab.reload()
  expect tab.is_visible("You judged too harshly. Stork meant well, and is too hurt to chat.")
}

test "two tabs tell the same tale" {
  first = begin_as_fox()
  second = open_tab("/")
  second.click("jar for Hare")
  serve(first, "pea soup", [("Stork", "jar"), ("Bear", "bowl"), ("Hare", "cup")])
  expect second.texts(css(".stamp")) == ["Content", "Accident", "Delighted"]
  second.click("See who invites you")
  expect first.texts(css("h1")) == ["Dinner at Stork’s"]
}

test "saved text that's damaged or against the rules can't break the page" {
  (text, title) = each(
    ("not json", "Accident or Insult"),
    (
      `{"hero":"fox","moves":[{"serve":{"food":"peas","guests":[],"vessels":[]}}]}`,
      "Accident or Insult",
    ),
    (`{"hero":"fox","moves":["go_home","go_visiting",{"answer":"insult"}]}`, "Your Housewarming"),
  )
  tab = open_tab("/")
  tab.store(:local, "tale", text)
  tab.reload()
  expect tab.texts(css("h1")) == [title]
}

test "a tale that was saved before the player could speak up still opens" {
  tab = open_tab("/")
  tab.store(
    :local,
    "tale",
    `{"hero":"fox","moves":[{"serve":{"food":"grape_juice","guests":["stork","bear","hare"],"vessels":["jar","bowl","cup"]}},"go_visiting",{"answer":"accident"},"go_home",{"open_letter":"may_day"}]}`,
  )
  tab.reload()
  expect tab.texts(css("h1")) == ["Your May Day Supper"]
  expect tab.has_text(css(".letter"), "My beak won’t reach into the cup.")
}

test "the tale goes on when the browser won't save it" {
  tab = open_tab("/")
  tab.set_storage_full(true)
  tab.click("Begin as Fox")
  serve(tab, "pea soup", [("Stork", "jar"), ("Bear", "bowl"), ("Hare", "cup")])
  tab.click("See who invites you")
  expect tab.texts(css("h1")) == ["Dinner at Stork’s"]
}

test "clicking at random never panics" {
  set_time_limit(180s)
  (occasion, stage) = each(
    (Occasion.housewarming, Stage.laying),
    (Occasion.midsummer, Stage.dining),
    (Occasion.midwinter, Stage.laying),
    (Occasion.midwinter, Stage.visiting),
  )
  open_at(flawless_year(:hare), occasion, stage).run_random_steps(30)
}

// What's `.later` is transparent at first, but would still take a click or a key. Page tests skip
// CSS animations, so this goes by the class.
test "no control is on the page while it's waiting to be seen" {
  set_time_limit(120s)
  for (occasion, stage) in moments {
    tab = open_at(mixed_year, occasion, stage)
    expect (tab.count(css(".later")) > 0) == (stage is :dining | :visiting | :parting)
    expect tab.count(css(":is(.later, .later *):is(a, button, input, select, summary)")) == 0
    tab.close()
  }
}
