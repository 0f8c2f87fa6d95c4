import ../years/generated { Evening, finished_tale, setting_from }
import ../years/scripted { serving, visit_politely }
import ./visits { is_owed }

// The fox has given the stork soup on a plate, and it's now May Day.
fn after_the_plate() -> Tale {
  var tale = Tale(:fox)
  expect tale.play(serving(:pea_soup, [:stork, :bear, :hare], [:plate, :bowl, :cup]))
  visit_politely(edit tale)
  tale
}

fn helping_of(tale: Tale, animal: Animal) -> Helping {
  tale.helpings.last_where(it => it.place.animal == animal) else panic("they haven't dined")
}

test "the first plate is an accident, and the second is an insult that's repaid with a jar" {
  var tale = after_the_plate()
  expect helping_of(tale, :stork).reaction == :forgiving(:too_shallow(:plate))
  expect tale.visits[0].repays is none

  expect tale.play(serving(:pea_soup, [:stork, :crow, :tortoise], [:plate, :jug, :cup]))
  grievance = helping_of(tale, :stork)
  expect grievance.reaction
    is :offended(:too_shallow(:plate), Memory { occasion: :housewarming, .. })
  expect grievance.host_knew()

  expect tale.play(:go_visiting)
  visit = tale.visits[1]
  expect visit.host == :stork and visit.place.vessel == :jar and visit.repays == grievance
  expect not is_owed(grievance, tale.helpings, tale.visits, tale.apologies)
}

test "a guest goes by the letter that they sent, whether or not it was opened" {
  is_opened = each(false, true)
  var tale = after_the_plate()
  letter = Memory {
    animal: :tortoise,
    trouble: :out_of_reach(:cup),
    source: :letter,
    occasion: :may_day,
  }

  expect tale.memories.last() == letter
  if is_opened { expect tale.play(:open_letter(:may_day)) }

  expect tale.play(serving(:pea_soup, [:stork, :tortoise, :crow], [:jar, :cup, :jug]))
  helping = helping_of(tale, :tortoise)
  expect helping.reaction == :offended(:out_of_reach(:cup), letter)
  expect helping.host_knew() == is_opened
}

test "hearing a letter quoted at the dinner doesn't mean that the host knew beforehand" {
  var tale = after_the_plate()
  expect tale.play(serving(:pea_soup, [:stork, :tortoise, :crow], [:jar, :cup, :jug]))
  expect tale.opened_letters == [:may_day] and not tale.play(:open_letter(:may_day))
  expect not helping_of(tale, :tortoise).host_knew()
}

test "opening a letter after the dinner doesn't mean that the host knew" {
  // Tortoise writes about the cup and then about the window, and quotes only the first.
  var tale = after_the_plate()
  expect tale.play(serving(:pea_soup, [:crow, :tortoise, :stork], [:jug, :plate, :jar]))
  visit_politely(edit tale)
  expect tale.play(serving(:corn_chowder, [:hare, :crow, :bear], [:cup, :crock, :bowl]))
  visit_politely(edit tale)
  expect tale.play(serving(:grapes, [:hare, :stork, :tortoise], [:plate, :jug, :cup]))
  expect tale.memories.has(Memory {
    animal: :tortoise,
    trouble: :discomfort(:window),
    source: :letter,
    occasion: :harvest,
  })

  expect tale.play(:open_letter(:harvest))
  expect not helping_of(tale, :tortoise).host_knew()
}

test "gossip from before an earlier dinner is still known" {
  var tale = after_the_plate()
  expect tale.play(serving(:pea_soup, [:crow, :tortoise, :stork], [:jug, :plate, :jar]))
  visit_politely(edit tale)
  expect tale.memories.last() == Memory {
    animal: :hare,
    trouble: :out_of_reach(:crock),
    source: :gossip,
    occasion: :midsummer,
  }

  expect tale.play(serving(:corn_chowder, [:hare, :crow, :bear], [:cup, :crock, :bowl]))
  visit_politely(edit tale)

  expect tale.play(serving(:pea_soup, [:hare, :tortoise, :stork], [:crock, :plate, :jug]))
  helping = helping_of(tale, :hare)
  expect helping.reaction == :forgiving(:out_of_reach(:crock)) and helping.host_knew()
}

test "a host confides in a guest who doesn't accuse them" {
  answer = each(Answer.accident, Answer.insult)
  var tale = Tale(:fox)
  for move in [
    serving(:pea_soup, [:stork, :bear, :hare], [:jar, :bowl, :cup]),
    :go_visiting,
    :answer(answer),
  ] {
    expect tale.play(move)
  }

  expect tale.memories.any(it => it.source == :confided and it.animal == :stork)
    == (answer == :accident)
}

test "a move that's out of turn, or made twice, is refused" {
  var tale = Tale(:fox)
  dinner = serving(:pea_soup, [:stork, :bear, :hare], [:jar, :bowl, :cup])
  expect not tale.play(:go_visiting) and not tale.play(:open_letter(:may_day))
  for move in [dinner, :go_visiting, :answer(:accident), :go_home, :open_letter(:may_day)] {
    expect tale.play(move)
    expect not tale.play(move)
  }
}

test "there's one question for each table, for one of its guests, while it's being laid" {
  var tale = Tale(:fox)
  expect not tale.play(:ask(:crow, :food)) and not tale.play(:ask(:fox, :food))
  expect tale.play(:ask(:hare, :food))
  expect not tale.play(:ask(:hare, :seats)) and not tale.play(:ask(:bear, :food))
  expect tale.play(serving(:pea_soup, [:stork, :bear, :hare], [:jar, :bowl, :cup]))
  visit_politely(edit tale)
  expect tale.allows(:ask(:crow, :food))
  expect tale.play(serving(:pea_soup, [:crow, :tortoise, :stork], [:jug, :plate, :jar]))
  expect not tale.allows(:ask(:crow, :food))
}

test "asking opens no letter, and a guest still cites the letter that came before their answer" {
  var tale = after_the_plate()
  expect tale.play(:ask(:tortoise, :vessels)) and tale.opened_letters == []
  expect tale.heard(:asked)?.trouble == tale.heard(:letter)?.trouble
  expect tale.play(serving(:pea_soup, [:stork, :tortoise, :crow], [:jar, :cup, :jug]))
  helping = helping_of(tale, :tortoise)
  expect helping.reaction is :offended(_, Memory { source: :letter, .. }) and helping.host_knew()
}

test "later news never repeats an answer" (
  hero: Animal,
  evenings: [Evening; 5],
  questions: [(u8, Topic); 5],
) {
  tale = finished_tale(hero, List.filled_by(5, i => Evening {
    ..evenings[i].careless().silent(),
    question: questions[i],
  }))

  for at, news in tale.memories {
    if news.source is :watched | :asked { continue }
    expect not tale.memories[..at].any(
      it => it.animal == news.animal and it.trouble == news.trouble
    )
  }
}

test "the player tells one need after answering, at any visit but the last" {
  var tale = Tale(:fox)
  for occasion in Occasion.all {
    for move in [Move.serve(setting_from(:fox, occasion, (0, 0, 0))), :go_visiting] {
      expect not tale.allows(:tell(:food)) and tale.play(move)
    }

    expect not tale.allows(:tell(:food))
    expect tale.play(:answer(:insult)) or tale.play(:answer(:thanks))
    expect tale.play(:tell(:food)) == (occasion != :midwinter)
    expect not tale.allows(:tell(:seats)) and tale.play(:go_home)
  }
}

test "every tale ends after five dinners and five visits" (hero: Animal, evenings: [Evening; 5]) {
  tale = finished_tale(hero, evenings.map(it => it.careless()))
  expect tale.stage == :over and tale.helpings.size == 15 and tale.visits.size == 5
  expect tale.visits.all(
    it => it.host != hero and it.places().count(place => place.animal == hero) == 1
  )
}

test "a player who reads their letters never gives offense unknowingly" (
  hero: Animal,
  evenings: [Evening; 5],
) {
  tale = finished_tale(hero, evenings.map(it => Evening { ..it.careless(), opens_letter: true }))
  expect tale.helpings.all(it => it.host_knew() or not it.is_grievance())
}
