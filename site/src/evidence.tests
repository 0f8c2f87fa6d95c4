// What a host is said to have known, before the player answers and after.
import test_tabs { BrowserTab, css }
import ./game { open_at, open_ending, open_saved }
import ./years/scripted { cup_for_tortoise, sharp_eyed_year, stork_then_tortoise_offended }

with test_tabs

pub const reminder = "Remember: a host with a grudge finds out what won’t suit you."

fn reply_to(tab: BrowserTab, answer: Str) -> Text {
  tab.click(answer)
  tab.texts(css(".verdict"))[0]
}

test "a host who has seen none of the player's troubles can still repay, and says how they knew" {
  (answer, opening) = each(("An insult", "Quite so."), ("An accident", "It was no accident."))
  tab = open_at(cup_for_tortoise, :may_day, :visiting)
  expect tab.texts(css("h1, .yours h2")) == ["Dinner at Tortoise’s", "You fish broth in the jar"]
  expect tab.texts(css(".evidence li")) == [
    "Tortoise left your May Day Supper offended.",
    "Tortoise hadn’t seen any of your troubles, or been told of them by you.",
    reminder,
  ]
  reply = "{opening} That is for your May Day Supper, where you served me pea soup in the cup. The Magpie told me of your trouble with the jar. I’ll say no more about it."
  expect reply_to(tab, answer) == reply

  // Being told now doesn't change how they knew.
  tab.press_in("Tell them about vessels", "enter")
  expect tab.count(css(".telling q")) == 1 and tab.texts(css(".verdict")) == [reply]
  expect open_ending(cup_for_tortoise).texts(css("h1")) == ["The Tale of the Forgetful Fox"]
}

test "the evidence on a kind host ends with the reminder, and they don't mention the Magpie" {
  tab = open_at(sharp_eyed_year, :housewarming, :visiting)
  expect tab.texts(css("h1, .yours h2")) == ["Dinner at Stork’s", "You fish broth in the jar"]
  expect tab.texts(css(".evidence li")).last() == reminder
  expect not reply_to(tab, each("An accident", "An insult")).contains("Magpie")
}

test "a host who repays with what she saw for herself doesn't mention the Magpie" {
  year = sharp_eyed_year
    .serving(:housewarming, :grape_juice, [:stork, :bear, :hare], [:bowl, :crock, :cup])
    .serving(:may_day, :pea_soup, [:crow, :tortoise, :stork], [:cup, :plate, :crock])
  tab = open_at(year, :may_day, :visiting)
  expect tab.texts(css("h1, .yours h2")) == ["Dinner at Stork’s", "You fish broth in the jar"]
  expect reply_to(tab, "An accident")
    == "It was no accident. That is for your May Day Supper, where you served me pea soup in the crock. I’ll say no more about it."
}

test "a host who has seen one trouble, and repays with another, had that from the Magpie" {
  tab = open_at(stork_then_tortoise_offended, :may_day, :visiting)
  expect tab.texts(css("h1, .yours h2")) == ["Dinner at Stork’s", "You grape juice on the plate"]
  expect tab.texts(css(".evidence li"))[2..]
    == ["Stork saw your trouble with the jar at their own table.", reminder]
  expect reply_to(tab, "An accident")
    .contains("The Magpie told me of your trouble with the grapes.")
}

test "Manners says that a host with a grudge finds out what won't suit the player" {
  tab = open_saved(:fox, [])
  tab.click("Manners")
  expect tab.has_text(css(".manners"), "A host with a grudge finds out what won’t suit you")
}
