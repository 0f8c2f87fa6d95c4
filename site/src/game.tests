import test_tabs { BrowserTab, open_blank_tab }
import ./rules/occasions { Occasion }
import ./rules/tale { Stage }
import ./years/scripted { Year }

// Opens the page partway through a tale. Nothing moves, so a picture can be measured at once.
pub fn open_saved(hero: Animal, moves: [Move], has_touch_screen: Bool = false) -> BrowserTab {
  var story = Tale(hero)
  for move in moves { expect story.play(move) }

  tab = open_blank_tab()
  tab.set_reduced_motion(true)
  if has_touch_screen { tab.add_touch_screen() }
  tab.visit("/")
  tab.store(:local, "tale", json.encode(Saved { hero, moves }))
  tab.reload()
  tab
}

// Opens the page at this stage of this occasion.
pub fn open_at(
  year: Year,
  occasion: Occasion,
  stage: Stage,
  has_touch_screen: Bool = false,
) -> BrowserTab {
  open_saved(year.hero, year.until(occasion, stage), has_touch_screen: has_touch_screen)
}

pub fn open_ending(year: Year) -> BrowserTab { open_at(year, :midwinter, :over) }
