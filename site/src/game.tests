import test_tabs { BrowserTab, open_blank_tab }
import ./rules/occasions { Occasion, flawless_setting }

// Opens the page partway through a tale. Nothing moves, so a picture can be measured at once.
pub fn open_saved(hero: Animal, moves: [Move]) -> BrowserTab {
  var story = Tale(hero)
  for move in moves { expect story.play(move) }

  tab = open_blank_tab()
  tab.set_reduced_motion(true)
  tab.visit("/")
  tab.store(:local, "tale", json.encode(Saved { hero, moves }))
  tab.reload()
  tab
}

// Four moves for each occasion, in which the player is a perfect host and a forgiving guest.
pub fn flawless_year(hero: Animal) -> List<Move> {
  var story = Tale(hero), moves = List<Move>()
  for occasion in Occasion.all {
    setting = flawless_setting(hero, occasion) else panic("there's no such table")
    for move in [
      Move.serve(setting),
      :go_visiting,
      :answer(:accident),
      :answer(:thanks),
      :go_home,
    ] {
      if story.play(move) { moves.push(move) }
    }
  }

  moves
}
