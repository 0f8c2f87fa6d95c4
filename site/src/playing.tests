// Steps that the page tests share.
import test_tabs { BrowserTab, open_tab }

pub fn begin_as_fox() -> BrowserTab {
  tab = open_tab("/")
  tab.click("Begin as Fox")
  tab
}

// Each place is a guest and their vessel, in the order of the seats.
pub fn serve(tab: BrowserTab, food: Str, places: [(Str, Str)]) {
  tab.click(food)
  for i, (guest, vessel) in places {
    tab.click("Seat {guest} {["by the fire", "under the lantern", "by the window"][i]}")
    tab.click("{vessel} for {guest}")
  }

  tab.click("Serve dinner")
}
