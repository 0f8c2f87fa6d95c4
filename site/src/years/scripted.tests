// Years that are written out by hand, and those that several tests share.
import ../rules/animals { Animal }
import ../rules/occasions { Occasion, flawless_settings }
import ../rules/setting { Setting }
import ../rules/tale { Move, Stage, Tale }
import ../rules/things { Food, Vessel }

// The player lays these five tables. Unless the year says otherwise, they open each letter as it
// comes, say nothing, and take every visit kindly.
pub data Year {
  hero: Animal = :fox,
  settings: List<Setting>,
  sealed_letters: List<Occasion> = [],
  words: List<(Occasion, Move)> = [],
}

// The same year, with another table at this dinner. The guests are in the order of the seats.
pub fn Year.serving(
  self,
  occasion: Occasion,
  food: Food,
  guests: [Animal],
  vessels: [Vessel],
) -> Year {
  var year = self
  year.settings[Int(occasion)] = Setting { food, guests, vessels }
  year
}

pub fn Year.leaving_sealed(self, letters: [Occasion]) -> Year {
  Year { ..self, sealed_letters: letters }
}

// `word` is a question, an apology, an answer or a telling.
pub fn Year.saying(self, occasion: Occasion, word: Move) -> Year {
  Year { ..self, words: @words + [(occasion, word)] }
}

pub fn Year.setting(self, occasion: Occasion) -> Setting { @settings[Int(occasion)] }

// This and `visit_politely` are for a test that plays a tale a move at a time.
pub fn serving(food: Food, guests: [Animal], vessels: [Vessel]) -> Move {
  :serve(Setting { food, guests, vessels })
}

// Only one of the two answers fits, and the tale refuses the other.
pub const polite_visit: List<Move> = [:go_visiting, :answer(:accident), :answer(:thanks), :go_home]

// Calls on the next host, takes whatever happens kindly, and goes home.
pub fn visit_politely(edit tale: Tale) {
  expect tale.stage == :dining
  for move in polite_visit { _ = tale.play(move) }
  expect tale.stage is :laying | :over
}

table stage_for(move: Move) -> Stage {
  :open_letter(_) or :ask(_, _) or :serve(_) => :laying
  :apologize(_) or :go_visiting              => :dining
  :answer(_)                                 => :visiting
  :tell(_) or :go_home                       => :parting
}

// Every move that the player tries, including those that the tale refuses. The sort is stable, so
// each word is said ahead of the move that ends its stage.
pub fn Year.attempts(self) -> List<Move> {
  Occasion.all.flat_map(occasion => {
    post: List<Move> = if @sealed_letters.has(occasion) { [] } else { [:open_letter(occasion)] }
    words = @words.filter(it => it.0 == occasion).map(it => it.1)
    (post + words + [:serve(@setting(occasion))] + polite_visit).sorted_by(it => Int(stage_for(it)))
  })
}

// The moves that are played, which have to include all the year's words.
pub fn Year.moves(self) -> List<Move> {
  var tale = Tale(@hero), played = List<Move>()
  for move in @attempts() {
    if tale.play(move) { played.push(move) }
  }

  expect tale.stage == :over and @words.all(it => played.has(it.1))
  played
}

// The moves that bring the tale to this stage of this occasion, and open any letter that has come.
pub fn Year.until(self, occasion: Occasion, stage: Stage) -> List<Move> {
  var tale = Tale(@hero), played = List<Move>()
  for move in @moves() {
    if (tale.occasion, tale.stage) == (occasion, stage) and move is not :open_letter(_) { break }
    expect tale.play(move)
    played.push(move)
  }

  expect (tale.occasion, tale.stage) == (occasion, stage)
  played
}

pub fn Year.tale_at(self, occasion: Occasion, stage: Stage) -> Tale {
  Tale.replay(@hero, @until(occasion, stage))
}

// Each place at which a year can be stopped.
pub const moments = Occasion.all.flat_map(
  occasion => Stage.all
    .filter(it => it != :over or occasion == :midwinter)
    .map(it => (occasion, it))
)

// Any animal can suit every guest, without opening a letter.
pub fn flawless_year(hero: Animal) -> Year {
  Year { hero, settings: flawless_settings[Int(hero)], sealed_letters: Occasion.all }
}

// Fox suits every guest. Most of the other years spoil one or two of these tables.
pub const sharp_eyed_year = Year {
  settings: [
    Setting { food: :grape_juice, guests: [:stork, :bear, :hare], vessels: [:jar, :bowl, :cup] },
    Setting { food: :pea_soup, guests: [:crow, :tortoise, :stork], vessels: [:cup, :plate, :jar] },
    Setting { food: :corn_chowder, guests: [:hare, :crow, :bear], vessels: [:cup, :crock, :bowl] },
    Setting { food: :pea_soup, guests: [:stork, :tortoise, :hare], vessels: [:jug, :plate, :cup] },
    Setting {
      food: :corn_chowder,
      guests: [:crow, :tortoise, :bear],
      vessels: [:cup, :bowl, :crock],
    },
  ],
}

// Fox gives Stork soup on a plate, puts Bear by the fire with peas that he hates, and opens no
// letter.
pub const clumsy_housewarming = sharp_eyed_year.leaving_sealed(Occasion.all)
  .serving(:housewarming, :pea_soup, [:bear, :stork, :hare], [:bowl, :plate, :cup])

// Tortoise writes about the cup for May Day, and is given pea soup in it anyway.
pub const cup_for_tortoise =
  sharp_eyed_year.serving(:may_day, :pea_soup, [:crow, :tortoise, :stork], [:crock, :cup, :jar])

// Stork takes offense at May Day's corn, and so is in the line ahead of Tortoise, who has the cup.
pub const stork_then_tortoise_offended =
  sharp_eyed_year.serving(:may_day, :corn_chowder, [:stork, :tortoise, :crow], [:jar, :cup, :crock])

// The same two take offense, but Tortoise is seated ahead of Stork.
pub const tortoise_then_stork_offended =
  sharp_eyed_year.serving(:may_day, :corn_chowder, [:crow, :tortoise, :stork], [:crock, :cup, :jar])

// Fox apologizes to Tortoise for May Day, and gives no offense at Harvest. Stork gets even.
pub const word_kept = tortoise_then_stork_offended.saying(:may_day, :apologize(:tortoise))

// Only Tortoise takes offense at May Day, and hears an apology.
pub const sorry_for_the_cup = cup_for_tortoise.saying(:may_day, :apologize(:tortoise))

// After that apology, Tortoise is given the cup again at Harvest.
pub const word_broken =
  sorry_for_the_cup.serving(:harvest, :pea_soup, [:stork, :tortoise, :hare], [:jug, :cup, :plate])

const juice_for_crow =
  sharp_eyed_year.serving(:midsummer, :grape_juice, [:hare, :crow, :bear], [:cup, :crock, :bowl])

// Crow hears an apology for Midsummer's grape juice, and is delighted at Midwinter.
pub const word_more_than_kept = juice_for_crow.saying(:midsummer, :apologize(:crow))

const cup_at_midwinter = sharp_eyed_year.serving(
  :midwinter,
  :corn_chowder,
  [:crow, :tortoise, :bear],
  [:jug, :cup, :crock],
)

// Tortoise is given the cup at the last dinner, and hears an apology.
pub const word_trusted = cup_at_midwinter.saying(:midwinter, :apologize(:tortoise))

// Fox never opens a letter, and thinks that fish broth will do for everyone.
pub const mixed_year = sharp_eyed_year
  .serving(:housewarming, :fish_broth, [:bear, :stork, :hare], [:bowl, :jar, :cup])
  .serving(:may_day, :pea_soup, [:crow, :tortoise, :stork], [:jug, :cup, :jar])
  .serving(:midsummer, :fish_broth, [:bear, :crow, :hare], [:bowl, :crock, :cup])
  .serving(:harvest, :pea_soup, [:hare, :tortoise, :stork], [:cup, :plate, :crock])
  .serving(:midwinter, :grape_juice, [:bear, :tortoise, :crow], [:crock, :cup, :jug])
  .leaving_sealed(Occasion.all)

// Each animal's first visit to a host who means well, and three of Fox's to hosts who don't.
pub const sample_visits = Animal.all.map(it => (flawless_year(it), Occasion.housewarming))
  + [Occasion.may_day, :midsummer, :midwinter].map(it => (mixed_year, it))

test "a year says each word in its turn, and stops with the letter open" {
  year = cup_for_tortoise
    .saying(:may_day, :tell(:food))
    .saying(:may_day, :answer(:insult))
    .saying(:may_day, :apologize(:tortoise))
    .saying(:may_day, :ask(:crow, :seats))
  laid = year.until(:may_day, :laying)
  expect laid == [
    :serve(year.setting(:housewarming)),
    :go_visiting,
    :answer(:accident),
    :go_home,
    :open_letter(:may_day),
  ]
  expect year.leaving_sealed([:midsummer]).until(:midsummer, :laying)[laid.size..] == [
    :ask(:crow, :seats),
    :serve(year.setting(:may_day)),
    :apologize(:tortoise),
    :go_visiting,
    :answer(:insult),
    :tell(:food),
    :go_home,
  ]
  expect year.until(:midwinter, :over) == year.moves() and moments.size == 21
}
