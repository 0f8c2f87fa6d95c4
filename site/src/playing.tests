// Steps that the page tests share.
import test_tabs { BrowserTab, css, open_tab, wait }
import ./rules/setting { Setting }

pub fn begin_as_fox() -> BrowserTab {
  tab = open_tab("/")
  tab.click("Begin as Fox")
  tab
}

// Each place is a guest and their vessel, in the order of the seats.
pub fn lay(tab: BrowserTab, food: Str, places: [(Str, Str)]) {
  tab.click(food)
  for i, (guest, vessel) in places {
    tab.click("Seat {guest} {["by the fire", "under the lantern", "by the window"][i]}")
    tab.click("{vessel} for {guest}")
  }
}

pub fn serve(tab: BrowserTab, food: Str, places: [(Str, Str)]) {
  lay(tab, food, places)
  tab.click("Serve dinner")
}

pub fn lay_setting(tab: BrowserTab, setting: Setting) {
  lay(tab, setting.food.label, setting.places().map(it => (it.animal.title, it.vessel.name)))
}

// Drags whoever is by the fire to the window, by this part of their place, and doesn't let go.
pub fn carry_to_the_window(tab: BrowserTab, part: Str = ".room") {
  tab.hover(css(".places > li:nth-of-type(1) {part}"))
  tab.pointer_down()
  tab.point_at(css(".places"), 400.0, 100.0)
  tab.point_at(css(".places"), tab.bounding_box(css(".places")).width - 40.0, 100.0)
}

// The text of one part of a guest's place, counting seats from the fire.
pub fn at_seat(tab: BrowserTab, seat: Int, part: Str) -> List<Text> {
  tab.texts(css(".places > li:nth-of-type({seat}) {part}"))
}

// Presses "Check my table", and returns what the storyteller says.
pub fn check_table(tab: BrowserTab) -> List<Text> {
  tab.click("Check my table")
  tab.texts(css(".check p"))
}

// This button may have come just where the last one was, so it's pressed after a moment's reading.
// Any sooner, and presses.stet would take it for a second press.
pub fn go_on(tab: BrowserTab, button: Str) {
  wait(1s)
  tab.click(button)
}

// Goes from a dinner that's been served to the neighbor's table, and takes the visit kindly.
pub fn answer_politely(tab: BrowserTab) {
  go_on(tab, "See who invites you")
  go_on(tab, css("main > footer button:first-of-type"))
}
