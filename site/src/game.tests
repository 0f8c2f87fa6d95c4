import test_tabs { BrowserTab, open_blank_tab }
import ./rules/occasions { Occasion, flawless_setting }
import ./rules/tale { Stage, serving }
import ./years/scripted { Year }

// Opens the page partway through a tale. Nothing moves, so a picture can be measured at once.
pub fn open_saved(hero: Animal, moves: [Move], has_touch_screen: Bool = false) -> BrowserTab {
  var story = Tale(hero)
  for move in moves { expect story.play(move) }

  tab = open_blank_tab()
  tab.set_reduced_motion(true)
  if has_touch_screen { tab.add_touch_screen() }
  tab.visit("/")
  tab.store(:local, "tale", json.encode(Saved { hero, moves }))
  tab.reload()
  tab
}

pub fn open_at(
  year: Year,
  occasion: Occasion,
  stage: Stage,
  has_touch_screen: Bool = false,
) -> BrowserTab {
  open_saved(year.hero, year.until(occasion, stage), has_touch_screen: has_touch_screen)
}

pub fn open_ending(year: Year) -> BrowserTab { open_at(year, :midwinter, :over) }

// Four moves for each of these dinners. The player opens no letters, and takes every visit kindly.
pub fn politely(hero: Animal, dinners: [Move]) -> List<Move> {
  var story = Tale(hero), moves = List<Move>()
  for dinner in dinners {
    for move in [dinner, :go_visiting, :answer(:accident), :answer(:thanks), :go_home] {
      if story.play(move) { moves.push(move) }
    }
  }

  expect moves.size == dinners.size * 4
  moves
}

pub fn flawless_year(hero: Animal) -> List<Move> {
  politely(
    hero,
    Occasion.all.map(
      it => Move.serve(flawless_setting(hero, it) else panic("there's no such table"))
    ),
  )
}

// Five tables at which Fox suits every guest, for a test to spoil one or two of.
pub fn sharp_eyed_dinners() -> List<Move> {
  [
    serving(:grape_juice, [:stork, :bear, :hare], [:jar, :bowl, :cup]),
    serving(:pea_soup, [:crow, :tortoise, :stork], [:cup, :plate, :jar]),
    serving(:corn_chowder, [:hare, :crow, :bear], [:cup, :crock, :bowl]),
    serving(:pea_soup, [:stork, :tortoise, :hare], [:jug, :plate, :cup]),
    serving(:corn_chowder, [:crow, :tortoise, :bear], [:cup, :bowl, :crock]),
  ]
}

// Fox gives these dinners politely, and opens each letter as it comes.
pub fn reading_letters(dinners: [Move], left_sealed: Occasion? = none) -> List<Move> {
  var story = Tale(:fox), moves = List<Move>()
  for move in politely(:fox, dinners) {
    expect story.play(move)
    moves.push(move)
    opening = Move.open_letter(story.occasion)
    if story.occasion != left_sealed and story.play(opening) { moves.push(opening) }
  }

  moves
}

// These moves, as far as the moment at which the tale comes to this stage of this occasion.
pub fn until(moves: [Move], occasion: Occasion, stage: Stage) -> List<Move> {
  var story = Tale(:fox)
  for count, move in moves {
    if (story.occasion, story.stage) == (occasion, stage) { return moves[..count] }
    expect story.play(move)
  }

  panic("the tale never gets there")
}
