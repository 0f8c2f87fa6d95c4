// Telling a table what the player needs, and what later hosts make of it.
import test_tabs { css }
import ./evidence { reminder }
import ./game { open_at, open_ending, open_saved }
import ./playing { at_seat, go_on }
import ./rules/occasions { Occasion }
import ./years/scripted { sharp_eyed_year, word_trusted }

with test_tabs

test "the player can tell one need, once they've answered" {
  tab = open_at(sharp_eyed_year, :midsummer, :visiting)
  expect tab.count(css(".telling")) == 0
  tab.click("An accident")
  reply = tab.texts(css(".verdict"))
  expect tab.texts(css(".telling button")) == ["vessels", "food", "seats"]
  tab.click("Tell them about vessels")
  expect tab.is_focused(css(".telling"))
  for _ in 0..2 {
    expect tab.texts(css(".telling"))
      == ["My snout won’t reach into the jug. Bear and Crow will remember that you told them."]
    expect tab.texts(css(".verdict")) == reply
    tab.reload()
  }
}

test "a witness who was told takes care and says why, and one who wasn't there doesn't" {
  (told_at, dish, reply) = each(
    (Occasion.midsummer, "on the plate", "You told me about the jug, so I took care."),
    (
      Occasion.may_day,
      "in the jug",
      "Oh, I am sorry! I had no idea. I’ll know better another time.",
    ),
  )
  year = sharp_eyed_year.saying(told_at, :tell(:vessels))
  tab = open_at(year, :harvest, :parting)
  expect tab.texts(css("h1, .yours h2")) == ["Dinner at Crow’s", "You corn chowder {dish}"]
  expect tab.texts(css(".verdict")) == [reply]
}

test "a host doesn't claim to have heeded what they're told only afterward" {
  tab = open_saved(:fox, sharp_eyed_year.until(:housewarming, :parting) + [:tell(:vessels)])
  expect tab.texts(css(".verdict"))
    == ["Oh, I am sorry! I had no idea. I’ll know better another time."]
}

test "nothing can be told at the last visit, and its host promises no other time" {
  tab = open_at(word_trusted, :midwinter, :parting)
  expect tab.texts(css("footer button")) == ["Hear the moral"]
  expect tab.texts(css(".verdict")) == ["Oh, I am sorry! I had no idea."]
}

test "the evidence says what the host has seen and been told, and at whose table" {
  year = sharp_eyed_year.saying(:midsummer, :tell(:seats))
  tab = open_at(year, :harvest, :visiting)
  expect tab.texts(css(".evidence li"))[2..] == [
    "Crow saw your trouble with grapes at Bear’s.",
    "Crow was told of your trouble with the fire at Bear’s.",
    reminder,
  ]
}

test "what the player tells can be used against them by one host, and heeded by another" {
  year = sharp_eyed_year.saying(:housewarming, :tell(:food))
    .serving(:may_day, :corn_chowder, [:crow, :tortoise, :stork], [:cup, :plate, :jar])
  may_day = open_at(year, :may_day, :dining)
  expect at_seat(may_day, 3, ".verdict")[0].starts_with("And you knew about my dislike of corn!")
  may_day.click("See who invites you")
  expect may_day.texts(css("h1, .yours h2"))
    == ["Dinner at Stork’s", "You grape juice on the plate"]
  expect may_day.texts(css(".evidence li"))
    .has("Stork was told of your trouble with grapes at their own table.")
  go_on(may_day, "An accident")
  expect may_day.texts(css(".verdict")) == [
    "It was no accident. That is for your May Day Supper, where you served me corn chowder. I’ll say no more about it.",
  ]

  harvest = open_at(year, :harvest, :visiting)
  expect harvest.texts(css("h1, .yours h2")) == ["Dinner at Bear’s", "You fish broth in the crock"]
  harvest.click("Thank Bear")
  expect harvest.texts(css(".verdict"))
    == ["I have seen what gives you trouble, and you told me about the grapes, so I took care."]
  expect open_ending(year).texts(css("h1")) == ["The Tale of the Forgetful Fox"]
}
