import test_tabs { BoundingBox, BrowserTab, css }
import ../game { flawless_year, open_saved }

with test_tabs

fn open_fitting_room() -> BrowserTab { open_saved(:fox, flawless_year(:fox)) }

// The box round a part of the picture, without its stroke.
fn box(tab: BrowserTab, part: Str) -> BoundingBox { tab.bounding_box(css("figure {part}")) }

fn bottom(part: BoundingBox) -> F64 { part.y + part.height }

// This takes nothing from the rules. It measures the picture in a real browser, and decides from
// that.
test "the caption says what can be seen, for every mouth in every vessel" {
  set_time_limit(180s)
  tab = open_fitting_room()
  for animal in Animal.all {
    tab.click(animal.title)
    for vessel in Vessel.all {
      tab.click("{vessel.name} for {animal.title}")
      (mouth, soup) = (box(tab, ".mouth"), box(tab, ".portion"))
      lowest = if tab.count(css("figure .tongue")) == 1 { box(tab, ".tongue") } else { mouth }
      wet = bottom(lowest) - soup.y
      is_beak = tab.count(css("figure .nose")) == 0
      expected = if wet <= 0.0 {
        "{animal.title} can’t reach into the {vessel.name}."
      } else if is_beak and wet * 3.0 < mouth.height {
        "{animal.title} can’t drink from the {vessel.name}. It’s too shallow."
      } else {
        "{animal.title} can eat from the {vessel.name}."
      }

      expect tab.texts(css("figcaption")) == [expected]
      expect bottom(mouth) <= bottom(soup) + 0.5
      expect (tab.count(css(".shortfall")) == 0) == expected.contains("can eat")
    }
  }
}

test "the fox's snout is drawn wedged in the jar's rim" {
  tab = open_fitting_room()
  (snout, jar) = (box(tab, ".mouth"), box(tab, ".inside"))
  scale = snout.height / 46.0
  expect (snout.width / scale - 36.0).abs() < 0.1

  // The snout widens from 12 to 36 over its 46 units, so 7 of them fit in a rim of 16.
  expect ((bottom(snout) - jar.y) / scale - 7.0).abs() < 0.1
  expect (tab.attribute(css("figure .inside"), "d") else "").starts_with("M -8 0 ")
}

test "the stork can pick morsels off the plate that she can't drink from" {
  tab = open_fitting_room()
  tab.click("Stork")
  tab.click("plate for Stork")
  expect tab.is_visible("Stork can’t drink from the plate. It’s too shallow.")
  tab.click("Morsels")
  expect tab.is_visible("Stork can eat from the plate.")
}
