import test_tabs { BrowserTab, css }
import ../game { open_at, open_saved }
import ../measuring { scale_of_dish }
import ../playing { begin_as_fox, carry_to_the_window }
import ../rules/occasions { Occasion }
import ../years/scripted { flawless_year }

with test_tabs

fn seating(tab: BrowserTab) -> List<Text> { tab.texts(css(".place h2")) }

test "dinner can't be served until there's food and three vessels, and the page says what's missing" {
  tab = begin_as_fox()
  expect tab.is_disabled("Serve dinner") and tab.is_visible("Choose what to cook.")
  tab.click("pea soup")
  tab.click("cup for Hare")
  expect tab.is_disabled("Serve dinner") and tab.is_visible("Choose a vessel for Stork and Bear.")
  tab.click("jar for Stork")
  tab.click("bowl for Bear")
  expect not tab.is_disabled("Serve dinner")
  expect tab.count(css(".room .portion.pea_soup")) == 3
}

test "a vessel that's given to one guest is taken from another" {
  tab = begin_as_fox()
  tab.click("pea soup")
  tab.click("jar for Stork")
  tab.click("jar for Bear")
  expect tab.count(css(".room .pottery")) == 1
  expect tab.count(css(".places > li:nth-of-type(3) .room .pottery.jar")) == 1
  expect tab.is_visible("Choose a vessel for Stork and Hare.")
}

test "two guests change seats, and keep their vessels" {
  tab = begin_as_fox()
  tab.click("jar for Stork")
  tab.click("Seat Bear by the fire")
  expect seating(tab) == ["Bear by the fire", "Hare under the lantern", "Stork by the window"]
  expect tab.count(css(".places > li:nth-of-type(3) .room .pottery.jar")) == 1
}

test "a guest can be dragged to another seat, and Escape puts them back" {
  keeps = each(true, false)
  tab = begin_as_fox()
  carry_to_the_window(tab)
  if not keeps { tab.press("escape") }
  tab.pointer_up()
  expect seating(tab)
    == if keeps {
      ["Hare by the fire", "Bear under the lantern", "Stork by the window"]
    } else {
      ["Stork by the fire", "Hare under the lantern", "Bear by the window"]
    }
}

test "the vessels to choose from share one scale, and the table shows the one that's chosen" {
  set_time_limit(120s)
  (occasion, food) = each((Occasion.housewarming, "pea soup"), (Occasion.may_day, "minnows"))
  tab = open_at(flawless_year(:fox), occasion, :laying)
  tab.click(food)
  tab.click("Seat Stork by the fire")
  room = ".places > li:nth-of-type(1) .room"
  room_scale = tab.bounding_box(css("{room} .cloth")).width / 324.0
  button_scale = scale_of_dish(tab, "[aria-label='jar for Stork']", :jar)
  for vessel in Vessel.all.filter(it => food == "pea soup" or it != :bowl) {
    label = "{vessel.name} for Stork"
    tab.click(label)
    expect (scale_of_dish(tab, "[aria-label='{label}']", vessel) - button_scale).abs() < 0.01
    expect (scale_of_dish(tab, room, vessel) - room_scale).abs() < 0.01
    expect tab.count(css("{room} .head.stork")) == 1
  }
}

test "on a phone, the Housewarming is laid in 1,400 pixels, with everything still to scale" {
  set_time_limit(120s)
  hero = each(Animal.all)
  guests = Occasion.housewarming.guests(hero)
  tab = open_saved(hero, [])
  tab.resize(390, 800)
  expect tab.count(css(".question button")) == 9 and is_compact(tab)
  tab.click("corn chowder")
  expect is_compact(tab)

  for i, vessel in [Vessel.plate, :crock, :jar] {
    tab.click("{vessel.name} for {guests[i].title}")
    room = ".places > li:nth-of-type({i + 1}) .room"
    room_scale = tab.bounding_box(css("{room} .cloth")).width / 324.0
    expect room_scale > 0.55 and (scale_of_dish(tab, room, vessel) - room_scale).abs() < 0.01
  }

  widths = tab.bounding_boxes(css(".room")).map(it => it.width)
  expect widths.all(it => it == widths[0]) and is_compact(tab)
  tab.click("Ask {guests[0].title} about vessels")
  expect is_compact(tab)
}

fn is_compact(tab: BrowserTab) -> Bool {
  tab.bounding_box(css("html")).height <= 1400.0 and not tab.overflows_horizontally(css("html"))
}
