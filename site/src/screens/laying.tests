import test_tabs { BrowserTab, css }
import ../playing { begin_as_fox }

with test_tabs

fn seating(tab: BrowserTab) -> List<Text> { tab.texts(css(".place h2")) }

test "dinner can't be served until there's food and three vessels, and the page says what's missing" {
  tab = begin_as_fox()
  expect tab.is_disabled("Serve dinner") and tab.is_visible("Choose what to cook.")
  tab.click("pea soup")
  tab.click("cup for Hare")
  expect tab.is_disabled("Serve dinner") and tab.is_visible("Choose a vessel for Stork and Bear.")
  tab.click("jar for Stork")
  tab.click("bowl for Bear")
  expect not tab.is_disabled("Serve dinner")
  expect tab.count(css(".room .portion.pea_soup")) == 3
}

test "a vessel that's given to one guest is taken from another" {
  tab = begin_as_fox()
  tab.click("pea soup")
  tab.click("jar for Stork")
  tab.click("jar for Bear")
  expect tab.count(css(".room .pottery")) == 1
  expect tab.count(css(".places > li:nth-of-type(3) .room .pottery.jar")) == 1
  expect tab.is_visible("Choose a vessel for Stork and Hare.")
}

test "two guests change seats, and keep their vessels" {
  tab = begin_as_fox()
  tab.click("jar for Stork")
  tab.click("Seat Bear by the fire")
  expect seating(tab) == ["Bear by the fire", "Hare under the lantern", "Stork by the window"]
  expect tab.count(css(".places > li:nth-of-type(3) .room .pottery.jar")) == 1
}

test "a guest can be dragged to another seat, and Escape puts them back" {
  keeps = each(true, false)
  tab = begin_as_fox()
  tab.point_at(css(".places > li:nth-of-type(1) .room"), 100.0, 100.0)
  tab.pointer_down()
  tab.point_at(css(".places"), 200.0, 100.0)
  tab.point_at(css(".places"), tab.bounding_box(css(".places")).width - 40.0, 100.0)
  if not keeps { tab.press("escape") }
  tab.pointer_up()
  expect seating(tab)
    == if keeps {
      ["Hare by the fire", "Bear under the lantern", "Stork by the window"]
    } else {
      ["Stork by the fire", "Hare under the lantern", "Bear by the window"]
    }
}
