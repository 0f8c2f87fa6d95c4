// Years that are made from generated values, or from a seed.
import random
import ../rules/animals { Animal }
import ../rules/occasions { Occasion, flawless_settings, is_in_cupboard, larder }
import ../rules/setting { Setting }
import ../rules/tale { Move, Tale }
import ../rules/things { Vessel }
import ../rules/troubles { Topic }
import ./scripted { Year }

// What the player does at one occasion. Its numbers choose among whatever is on offer, so any
// evening will do for any animal and any dinner.
pub data Evening {
  table_choice: (u8, u8, u8) = (0, 0, 0),
  is_careful: Bool = false,  // A careful host lays a table that suits everyone instead.
  opens_letter: Bool = false,
  question: (u8, Topic)? = none,
  apology_choice: u8? = none,
  accuses: Bool = false,
  tells: Topic? = none,
}

pub fn Evening.careless(self) -> Evening { Evening { ..self, is_careful: false } }

pub fn Evening.silent(self) -> Evening {
  Evening { table_choice: @table_choice, is_careful: @is_careful, opens_letter: @opens_letter }
}

pub fn draw_table_choice(edit rng: random.Rng) -> (u8, u8, u8) {
  (u8(rng.below(256)), u8(rng.below(256)), u8(rng.below(256)))
}

// Any three numbers choose an allowed table, so that generated tales get somewhere.
pub fn setting_from(hero: Animal, occasion: Occasion, choice: (u8, u8, u8)) -> Setting {
  var guests = occasion.guests(hero)
  var vessels = Vessel.all.filter(it => is_in_cupboard(occasion, it))
  var rng = random.new(Int(choice.1) * 256 + Int(choice.2))
  rng.shuffle(edit guests)
  rng.shuffle(edit vessels)
  Setting { food: larder(occasion)[choice.0 % 4], guests, vessels: vessels[..3] }
}

pub fn Evening.setting(self, hero: Animal, occasion: Occasion) -> Setting {
  if @is_careful { return flawless_settings[Int(hero)][Int(occasion)] }
  setting_from(hero, occasion, @table_choice)
}

// An apology is tried on each guest in turn, beginning with the one that was chosen.
fn Evening.words(self, guests: [Animal]) -> List<Move> {
  var words = List<Move>()
  if @question is some((seat, topic)) { words.push(:ask(guests[seat % 3], topic)) }
  if @apology_choice is some(seat) {
    for turn in 0..3 { words.push(:apologize(guests[(Int(seat) + turn) % 3])) }
  }

  if @accuses { words.push(:answer(:insult)) }
  if @tells is some(topic) { words.push(:tell(topic)) }
  words
}

// Every move that the player tries in a year of these evenings. The tale refuses those that don't
// fit, such as an apology to a guest who took no offense.
pub fn attempts(hero: Animal, evenings: [Evening]) -> List<Move> {
  var year = Year { hero, settings: [] }
  for i, evening in evenings {
    occasion = Occasion.all[i]
    setting = evening.setting(hero, occasion)
    year.words.append(evening.words(setting.guests).map(it => (occasion, it)))
    year.settings.push(setting)
    if not evening.opens_letter { year.sealed_letters.push(occasion) }
  }

  year.attempts()
}

// One move of a year, with the tale on either side of it.
pub data Step { before: Tale, move: Move, after: Tale }

// The moves that are played in a year of these evenings.
pub fn steps(hero: Animal, evenings: [Evening]) -> List<Step> {
  var tale = Tale(hero), played = List<Step>()
  for move in attempts(hero, evenings) {
    before = copy tale
    if tale.play(move) { played.push(Step { before, move, after: tale }) }
  }

  expect_played_out(tale, evenings)
  played
}

pub fn finished_tale(hero: Animal, evenings: [Evening]) -> Tale {
  tale = Tale.replay(hero, attempts(hero, evenings))
  expect_played_out(tale, evenings)
  tale
}

// No table or question is ever among the moves that are refused.
fn expect_played_out(tale: Tale, evenings: [Evening]) {
  expect tale.stage == :over
  expect tale.memories.count(it => it.source == :asked)
    == evenings.count(it => it.question is not none)
}
