import test_tabs { css }
import ../game { open_at, open_ending }
import ../years/scripted { Year, cup_for_tortoise, flawless_year, mixed_year, sharp_eyed_year }

with test_tabs

test "a perfect host is praised by everyone, and can begin again" {
  tab = open_at(flawless_year(:crow), :midwinter, :parting)
  tab.click("Hear the moral")
  expect tab.texts(css("h1")) == ["The Tale of the Sharp-Eyed Crow"]
  expect tab.texts(css(".reckoning li")) == ["15 served just right"]
  expect tab.texts(css(".last-words b")) == ["Fox", "Stork", "Hare", "Bear", "Tortoise"]
  expect tab.count(css(".last-words .head.happy")) == 5
  tab.click("Tell another tale")
  expect tab.is_visible("Begin as Fox")
}

test "the chronicle tells what became of each helping, and the counts agree with it" {
  tab = open_ending(mixed_year)
  expect tab.texts(css(".entry")) == [
    "Bear: Accident couldn’t sit by the fire",
    "Stork: Accident couldn’t sit under the lantern",
    "Hare: Accident couldn’t stomach fish",
    "Crow: Content",
    "Tortoise: Insult couldn’t reach into the cup repaid after May Day",
    "Stork: Content",
    "Bear: Insult couldn’t sit by the fire repaid after Midsummer",
    "Crow: Content",
    "Hare: Insult couldn’t stomach fish made up for",
    "Hare: Delighted",
    "Tortoise: Content",
    "Stork: Accident found the soup too shallow in the crock",
    "Bear: Insult couldn’t sit by the fire repaid after Midwinter",
    "Tortoise: Insult couldn’t reach into the cup never repaid",
    "Crow: Insult couldn’t stomach grapes and couldn’t sit by the window never repaid",
  ]
  expect tab.texts(css(".reckoning li")) == [
    "5 served just right",
    "4 wrong by honest accident",
    "2 wrong for want of opening a letter",
    "4 wrong when you knew better",
  ]
  expect tab.texts(css(".afterward")) == [
    "Then Stork blundered, and you forgave it.",
    "Then Tortoise paid you back for your May Day Supper.",
    "Then Bear paid you back for your Midsummer Dinner.",
    "Then Hare fed you well.",
    "Then Bear paid you back for your Midwinter Feast.",
  ]
  expect tab.texts(css("h1")) == ["The Tale of the Spiteful Fox"]
}

test "the chronicle shows each helping in the vessel that it was served in" {
  tab = open_ending(mixed_year)
  for dinner, setting in mixed_year.settings {
    for seat, vessel in setting.vessels {
      entry = ".chronicle li:nth-of-type({dinner + 1}) .entry:nth-of-type({seat + 1})"
      expect tab.count(css("{entry} .pottery.{vessel.name} + .{setting.food.name}")) == 1
    }
  }
}

test "the chronicle tells the dinner behind a repayment from the one that it followed" {
  tab = open_ending(
    flawless_year(:fox)
      .serving(:housewarming, :pea_soup, [:bear, :stork, :hare], [:bowl, :plate, :cup])
      .serving(:may_day, :pea_soup, [:stork, :tortoise, :crow], [:plate, :cup, :jug])
  )
  expect tab.texts(css(".entry.insult")) == [
    "Stork: Insult found the soup too shallow on the plate repaid after May Day",
    "Tortoise: Insult couldn’t reach into the cup repaid after Midsummer",
  ]
  expect tab.texts(css(".afterward"))[2] == "Then Tortoise paid you back for your May Day Supper."
}

test "each neighbor's last word is about their own year" {
  tab = open_ending(mixed_year)
  expect tab.texts(css(".last-words q")) == [
    "A most considerate neighbor, my dear.",
    "You got it wrong, and then you put it right.",
    "We are even, you and I. Let us leave it there.",
    "I haven’t forgotten your Midwinter Feast. Do come to dinner next year.",
    "I haven’t forgotten your Midwinter Feast. I am slow, but I get there.",
  ]
}

test "a host who was wrongly accused says so" {
  tab = open_ending(flawless_year(:fox).saying(:housewarming, :answer(:insult)))
  expect tab.texts(css("h1")) == ["The Tale of the Suspicious Fox"]
  expect tab.texts(css(".last-words q"))[0] == "I did my best for you, and you called it an insult."
}

test "one secret unkindness in a perfect year is enough to be called sly" {
  // The Magpie has said that Hare can't reach into the crock.
  year = flawless_year(:fox)
    .serving(:midsummer, :corn_chowder, [:hare, :crow, :bear], [:crock, :cup, :bowl])
  tab = open_ending(year)
  expect tab.texts(css("h1")) == ["The Tale of the Sly Fox"]
  expect tab.texts(css(".reckoning li")) == ["14 served just right", "1 forgiven, though you knew"]
  expect tab.texts(css(".entry.accident"))
    == ["Hare: Accident couldn’t reach into the crock but you knew"]
  expect tab.texts(css(".last-words q"))[1] == "Such a kind soul. You would never do it on purpose."
}

test "a sealed letter is no excuse once its writer has told the player what it said" {
  // Tortoise's letter is about the cup. It's quoted over the jug, and then comes the cup.
  year = flawless_year(:fox)
    .serving(:may_day, :pea_soup, [:crow, :tortoise, :stork], [:crock, :jug, :jar])
    .serving(:harvest, :grapes, [:hare, :tortoise, :stork], [:plate, :cup, :jug])
  tab = open_ending(year)
  expect tab.texts(css(".reckoning li")) == [
    "13 served just right",
    "1 wrong for want of opening a letter",
    "1 wrong when you knew better",
  ]
  expect tab.texts(css("h1")) == ["The Tale of the Forgetful Fox"]
}

fn title_after(year: Year) -> Text { open_ending(year).texts(css("h1"))[0] }

test "a host who reads every letter and suits every guest is sharp-eyed" {
  expect title_after(sharp_eyed_year) == "The Tale of the Sharp-Eyed Fox"
}

// Tortoise writes about the cup and is given it anyway, gets even, and is delighted at Harvest.
const making_up_with_tortoise =
  cup_for_tortoise.serving(:harvest, :grapes, [:stork, :tortoise, :hare], [:jug, :plate, :cup])

test "making up for a knowing insult is being sorry, even once the guest has got even" {
  expect title_after(making_up_with_tortoise) == "The Tale of the Sorry Fox"
}

test "a host who makes up, and then knowingly insults again, isn't sorry" {
  year = making_up_with_tortoise.serving(
    :midwinter,
    :corn_chowder,
    [:crow, :tortoise, :bear],
    [:jug, :cup, :crock],
  )
  expect title_after(year) == "The Tale of the Forgetful Fox"
}

test "making up for a sealed letter isn't being sorry for a knowing insult to someone else" {
  year = making_up_with_tortoise
    .serving(:housewarming, :grape_juice, [:stork, :hare, :bear], [:jar, :cup, :bowl])
    .serving(:midsummer, :corn_chowder, [:crow, :hare, :bear], [:crock, :cup, :bowl])
    .leaving_sealed([:may_day])
  expect title_after(year) == "The Tale of the Forgetful Fox"
}

test "amends don't count at a dinner where another guest is knowingly served wrong" {
  // Only the Magpie has said that Hare can't sit under the lantern, so Hare forgives it.
  year = making_up_with_tortoise.serving(
    :harvest,
    :grapes,
    [:tortoise, :hare, :stork],
    [:plate, :cup, :jug],
  )
  tab = open_ending(year)
  expect tab.texts(css(".entry"))[9..11]
    == ["Tortoise: Delighted", "Hare: Accident couldn’t sit under the lantern but you knew"]
  expect tab.texts(css(".moral :is(h1, p)")) == [
    "The Tale of the Forgetful Fox",
    "Moral: It is no use knowing better, unless you do better.",
  ]
}

test "offense that's only over a sealed letter makes the player hasty" {
  tab = open_ending(cup_for_tortoise.leaving_sealed([:may_day]))
  expect tab.texts(css(".moral :is(h1, p)"))
    == ["The Tale of the Hasty Fox", "Moral: A letter unopened has still been sent."]
  expect tab.texts(css(".reckoning li"))
    == ["14 served just right", "1 wrong for want of opening a letter"]
}

test "one secret unkindness doesn't outweigh one insult, so amends make the player sorry" {
  year =
    sharp_eyed_year.serving(:midsummer, :grape_juice, [:hare, :crow, :bear], [:crock, :cup, :bowl])
  tab = open_ending(year)
  expect tab.texts(css("h1")) == ["The Tale of the Sorry Fox"]
  expect tab.texts(css(".reckoning li"))
    == ["13 served just right", "1 forgiven, though you knew", "1 wrong when you knew better"]
  expect tab.texts(css(".entry.insult"))
    == ["Crow: Insult couldn’t stomach grapes repaid after Midsummer"]
  expect tab.texts(css(".last-words q"))[3]
    == "You gave offense, and then made amends. Case closed."
}
