// Saying sorry, from the apology to the moral.
import test_tabs { BrowserTab, css }
import ./evidence { reminder }
import ./game { open_at, open_ending }
import ./playing { at_seat, serve }
import ./rules/occasions { Occasion }
import ./years/scripted {
  sharp_eyed_year, sorry_for_the_cup, word_broken, word_kept, word_more_than_kept, word_trusted,
}

with test_tabs

// The notebook's grudges and promises, a neighbor at a time.
fn standings(tab: BrowserTab) -> List<Text> {
  tab.click("Notebook")
  notes = tab.texts(css("dialog :is(.grudge, .promise)"))
  tab.click("Close")
  notes
}

test "one guest hears an apology and waits, and the other gets even" {
  tab = open_at(word_kept, :may_day, :dining)
  expect tab.texts(css(".apologies button")) == ["Apologize to Tortoise", "Apologize to Stork"]
  expect standings(tab)
    == List.filled(2, "Still cross about your May Day Supper you can still apologize")

  tab.click("Apologize to Tortoise")
  expect tab.is_focused(css(".apologies"))
  tab.reload()
  expect tab.texts(css(".apologies > *")) == [
    "You run after Tortoise, and say sorry. Very well. I shall wait for your Harvest Supper, and see whether you mean it.",
  ]
  expect tab.texts(css(".stamp")) == ["Delighted", "Insult", "Insult"]
  expect standings(tab) == [
    "Still cross about your May Day Supper it’s too late for a dish to mend it",
    "Heard your apology for your May Day Supper waiting to see you keep your word at your Harvest Supper",
  ]

  tab.click("See who invites you")
  tab.click("An accident")
  expect tab.texts(css("h1")) == ["Dinner at Stork’s"]
  expect tab.has_text(css(".verdict"), "That is for your May Day Supper,")
}

test "a guest who takes no offense lets it go, even if they have something to forgive" {
  (food, stamp) = each(("pea soup", "Content"), ("fish broth", "Accident"))
  tab = open_at(word_kept.leaving_sealed([:harvest]), :harvest, :laying)
  expect tab.count(css(".promise")) == 1 and tab.count(css(".grudge")) == 0
  serve(tab, food, [("Stork", "jug"), ("Tortoise", "plate"), ("Hare", "cup")])
  expect at_seat(tab, 2, ".stamp") == [stamp]
  expect tab.texts(css(".word"))
    == ["You have kept your word. Let us forget all about your May Day Supper."]
  expect standings(tab) == []
}

test "a broken word brings the grievance back, ahead of the new one" {
  year = word_broken
  expect open_at(year, :may_day, :visiting).is_visible("Dinner at Hare’s")

  tab = open_at(year, :harvest, :dining)
  expect at_seat(tab, 2, ".word")
    == ["You said that you were sorry for your May Day Supper, but you broke your word."]
  expect tab.texts(css(".apologies > *"))
    == ["Tortoise has heard one apology this year, and won’t hear a second."]
  expect standings(tab) == [
    "Still cross about your May Day Supper it’s too late for a dish to mend it",
    "Still cross about your Harvest Supper a favorite food might mend it",
  ]

  for (visit, dinner) in [(Occasion.harvest, "May Day"), (:midwinter, "Harvest")] {
    repayment = open_at(year, visit, :parting)
    expect repayment.is_visible("Dinner at Tortoise’s")
    expect repayment.has_text(css(".verdict"), "That is for your {dinner} Supper,")
  }
}

test "a guest who's waiting takes their ordinary turn as host, and means well" {
  year = word_more_than_kept
  midsummer = open_at(year, :midsummer, :dining)
  midsummer.click("Apologize to Crow")
  expect midsummer.has_text(css(".apologies"), "I shall wait for your Midwinter Feast,")
  midsummer.click("See who invites you")
  expect midsummer.is_visible("Dinner at Bear’s")

  harvest = open_at(year, :harvest, :parting)
  expect harvest.texts(css("h1, .yours :is(h2, .stamp)"))
    == ["Dinner at Crow’s", "Accident", "You corn chowder in the jug"]
}

test "the evidence mentions an apology, and leaves out the dish that's on the table" {
  tab = open_at(word_more_than_kept, :harvest, :visiting)
  expect tab.texts(css(".evidence li")) == [
    "Crow left your May Day Supper happy.",
    "Crow left your Midsummer Dinner offended.",
    "You made an apology for that, and Crow is waiting for your Midwinter Feast.",
    "Crow saw your trouble with grapes at Bear’s.",
    reminder,
  ]
}

test "the evidence says what became of an apology" {
  (year, visit, sequel) = each(
    (sorry_for_the_cup, Occasion.midwinter, "and kept your word at your Harvest Supper"),
    (word_broken, Occasion.harvest, "but broke your word at your Harvest Supper"),
    (word_trusted, Occasion.midwinter, "and Tortoise took it on trust"),
  )
  expect open_at(year, visit, :visiting)
    .texts(css(".evidence li"))
    .has("You made an apology for that, {sequel}.")
}

test "a guest who's delighted lets the grievance go just once" {
  tab = open_at(word_more_than_kept, :midwinter, :dining)
  expect at_seat(tab, 1, ".speech p") == [
    "My favorite! There’s nothing I love like corn.",
    "You have kept your word. Let us forget all about your Midsummer Dinner.",
  ]
}

test "a guest with no later dinner lets it go on trust" {
  tab = open_at(word_trusted, :midwinter, :dining)
  tab.click("Apologize to Tortoise")
  expect tab.texts(css(".apologies q"))
    == ["I am not to dine with you again this year, so I shall take it on trust. It is forgotten."]
  expect standings(tab) == []
  tab.click("See who invites you")
  tab.click("An accident")
  expect tab.texts(css("h1, .stamp")) == ["Dinner at Tortoise’s", "Accident"]
}

test "a guest who isn't asked to the dinner that's still to come takes an apology on trust" {
  year = sharp_eyed_year.saying(:harvest, :apologize(:stork))
    .serving(:harvest, :sweetcorn, [:stork, :tortoise, :hare], [:jug, :plate, :cup])
  tab = open_at(year, :harvest, :dining)
  tab.click("Apologize to Stork")
  expect tab.has_text(css(".apologies q"), "I shall take it on trust.")
  expect open_at(year, :harvest, :parting).texts(css("h1, .stamp, .summary")) == [
    "Dinner at Crow’s",
    "Accident",
    "You judged rightly. Crow meant well, and is glad that you saw it.",
  ]

  ending = open_ending(year)
  expect ending.texts(css("h1")) == ["The Tale of the Forgetful Fox"]
  expect ending.texts(css(".last-words q"))[0]
    == "You said sorry, my dear, and I take that on trust."
}

test "two tabs share the one apology" {
  first = open_at(word_kept, :may_day, :dining)
  second = open_at(word_kept, :may_day, :dining)
  second.click("Apologize to Stork")
  expect first.has_text(css(".apologies"), "You run after Stork")
  expect first.count(css(".apologies button")) == 0
}

test "a kept word counts toward Sorry, but not a broken one, or one that's taken on trust" {
  (year, epithet, insults) = each(
    (word_kept, "Sorry", 2),
    (word_more_than_kept, "Sorry", 1),
    (word_broken, "Forgetful", 2),
    (word_trusted, "Forgetful", 1),
  )
  tab = open_ending(year)
  expect tab.texts(css("h1")) == ["The Tale of the {epithet} Fox"]
  expect tab.texts(css(".reckoning li")).last() == "{insults} wrong when you knew better"
}

test "the chronicle says what was wrong, and what became of the apology" {
  (year, entry) = each(
    (word_kept, "accepted your apology, and you kept your word at Harvest"),
    (word_broken, "heard your apology, but you broke your word at Harvest; repaid after Harvest"),
    (word_trusted, "accepted your apology on trust"),
  )
  tab = open_ending(year)
  expect tab.texts(css(".entry")).filter(it => it.contains("apology"))
    == ["Tortoise: Insult couldn’t reach into the cup {entry}"]
  expect Set.of(tab.texts(css(".last-words q"))).size == 5
}

test "a guest's last words tell a kept word from a trusted one, and from a broken one" {
  (year, words) = each(
    (word_kept, "I waited to see if you would keep your word, and you did."),
    (word_broken, "I got even in the end. I generally do."),
    (word_trusted, "You said sorry, and at my age one takes that on trust."),
  )
  expect open_ending(year).texts(css(".last-words q"))[4] == words
}

test "a kept word doesn't make the player Sorry if they knew better at that very dinner" {
  // Only the Magpie has said that Hare can't sit under the lantern, so Hare forgives it.
  tab = open_ending(
    word_kept.serving(:harvest, :pea_soup, [:tortoise, :hare, :stork], [:plate, :cup, :jug])
  )
  expect tab.texts(css("h1")) == ["The Tale of the Forgetful Fox"]
}
