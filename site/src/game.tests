import test_tabs { BrowserTab, open_blank_tab }
import ./rules/occasions { Occasion, flawless_setting }

// Opens the page partway through a tale. Nothing moves, so a picture can be measured at once.
pub fn open_saved(hero: Animal, moves: [Move]) -> BrowserTab {
  var story = Tale(hero)
  for move in moves { expect story.play(move) }

  tab = open_blank_tab()
  tab.set_reduced_motion(true)
  tab.visit("/")
  tab.store(:local, "tale", json.encode(Saved { hero, moves }))
  tab.reload()
  tab
}

// Four moves for each of these dinners. The player opens no letters, and takes every visit kindly.
pub fn politely(hero: Animal, dinners: [Move]) -> List<Move> {
  var story = Tale(hero), moves = List<Move>()
  for dinner in dinners {
    for move in [dinner, :go_visiting, :answer(:accident), :answer(:thanks), :go_home] {
      if story.play(move) { moves.push(move) }
    }
  }

  expect moves.size == dinners.size * 4
  moves
}

pub fn flawless_year(hero: Animal) -> List<Move> {
  politely(
    hero,
    Occasion.all.map(
      it => Move.serve(flawless_setting(hero, it) else panic("there's no such table"))
    ),
  )
}
