// Asking a guest about their needs, from the question to the moral.
import test_tabs { css, open_tab }
import ./game { open_at, open_ending }
import ./playing { at_seat, begin_as_fox, serve }
import ./years/scripted { sharp_eyed_year }

with test_tabs

test "an answer keeps the half-laid table, and there's no second question, even after a reload" {
  tab = begin_as_fox()
  tab.click("grape juice")
  tab.click("jar for Stork")
  expect tab.count(css(".question button")) == 9
  tab.click("Ask Hare about seats")
  expect tab.texts(css("[aria-label=Food] [aria-pressed=true]")) == ["grape juice"]
  expect tab.count(css(".room .pottery.jar")) == 1 and tab.is_focused(css(".question"))
  for _ in 0..2 {
    expect at_seat(tab, 2, ".question")
      == ["Since you ask: Under the lantern, my ears get knocked."]
    expect at_seat(tab, 2, ".need") == ["Can’t sit under the lantern you asked"]
    expect tab.count(css(".question button, .letter, .envelope")) == 0
    tab.reload()
  }
}

test "an answer is grounds for offense at that very dinner" {
  asks = each(true, false)
  tab = begin_as_fox()
  if asks { tab.click("Ask Hare about seats") }
  serve(tab, "grape juice", [("Stork", "jar"), ("Hare", "cup"), ("Bear", "bowl")])
  expect at_seat(tab, 2, ".stamp") == [if asks { "Insult" } else { "Accident" }]
  expect at_seat(tab, 2, ".verdict") == [
    if asks {
      "And you knew about the lantern! I told you about it when you asked, before your Housewarming."
    } else {
      "Oh, but you didn’t know! It’s fine, it’s fine!"
    },
  ]
  tab.click("See who invites you")
  expect tab.texts(css("h1")) == [if asks { "Dinner at Hare’s" } else { "Dinner at Stork’s" }]
  expect tab.count(css(".yours.fire-seat")) == if asks { 1 } else { 0 }
}

test "once a guest has been asked, the Magpie's secret is a secret no more" {
  asks = each(true, false)
  tab = open_at(sharp_eyed_year, :midsummer, :laying)
  if asks { tab.click("Ask Hare about vessels") }
  expect at_seat(tab, 1, ".need")[1]
    == "Can’t reach into the crock {if asks { "you asked" } else { "says Magpie" }}"
  serve(tab, "corn chowder", [("Hare", "crock"), ("Crow", "cup"), ("Bear", "bowl")])
  expect at_seat(tab, 1, ".stamp") == [if asks { "Insult" } else { "Accident" }]

  var year =
    sharp_eyed_year.serving(:midsummer, :corn_chowder, [:hare, :crow, :bear], [:crock, :cup, :bowl])
  if asks { year = year.saying(:midsummer, :ask(:hare, :vessels)) }
  expect open_ending(year).texts(css("h1"))
    == ["The Tale of the {if asks { "Sorry" } else { "Sly" }} Fox"]
}

test "asking leaves a letter sealed" {
  tab = open_at(sharp_eyed_year.leaving_sealed([:may_day]), :may_day, :laying)
  tab.click("Ask Tortoise about vessels")
  expect tab.is_visible("Open a letter from Tortoise") and tab.count(css(".letter")) == 0
  expect at_seat(tab, 2, ".need") == ["Can’t reach into the cup you asked"]
}

test "two tabs share the one question" {
  first = begin_as_fox()
  second = open_tab("/")
  first.click("Ask Bear about food")
  expect second.texts(css(".question")) == ["Since you ask: Peas. I can’t abide peas."]
}
