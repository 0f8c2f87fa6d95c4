import test_tabs { BoundingBox, BrowserTab, css }
import ../game { flawless_year, open_saved }

with test_tabs

fn open_fitting_room() -> BrowserTab { open_saved(:fox, flawless_year(:fox)) }

// The box round a part of the picture, without its stroke.
fn box(tab: BrowserTab, part: Str) -> BoundingBox { tab.bounding_box(css("figure {part}")) }

fn bottom(part: BoundingBox) -> F64 { part.y + part.height }

// This takes nothing from the rules. It measures the picture in a real browser, and decides from
// that.
test "the caption says what can be seen, for every mouth in every vessel" {
  set_time_limit(180s)
  tab = open_fitting_room()
  for animal in Animal.all {
    tab.click(animal.title)
    for vessel in Vessel.all {
      tab.click("{vessel.name} for {animal.title}")
      (mouth, soup) = (box(tab, ".mouth"), box(tab, ".portion"))
      lowest = if tab.count(css("figure .tongue")) == 1 { box(tab, ".tongue") } else { mouth }
      wet = bottom(lowest) - soup.y
      is_beak = tab.count(css("figure .nose")) == 0
      expected = if wet <= 0.0 {
        "{animal.title} can’t reach into the {vessel.name}."
      } else if is_beak and wet * 3.0 < mouth.height {
        "{animal.title} can’t drink from the {vessel.name}. It’s too shallow."
      } else {
        "{animal.title} can eat from the {vessel.name}."
      }

      expect tab.texts(css("figcaption")) == [expected]
      expect bottom(mouth) <= bottom(soup) + 0.5
      expect (tab.count(css(".shortfall")) == 0) == expected.contains("can eat")
    }
  }
}

test "each mouth and vessel is drawn to its measurements, with the mouth as far in as it can go" {
  set_time_limit(120s)
  tab = open_fitting_room()
  scale = (tab.bounding_box(css("figure svg")).width - 4.0) / 320.0  // The border is 2 pixels wide.
  for i, animal in Animal.all {
    vessel = Vessel.all.reversed()[i]
    tab.click(animal.title)
    tab.click("{vessel.name} for {animal.title}")
    (mouth, inside, soup) = (box(tab, ".mouth"), box(tab, ".inside"), box(tab, ".portion"))
    drawn = [mouth.height, mouth.width, soup.y - inside.y, soup.height, bottom(mouth) - inside.y]
    entry = [7, 71, 18, 0, 30, 10][i]
    expect drawn.map(it => (it / scale).round().to_int_clamped(-999, 999))
      == [animal.mouth.length, animal.mouth.base, vessel.gap, vessel.fill, entry]
    expect (tab.attribute(css("figure .inside"), "d") else "").starts_with(
      "M {-vessel.opening / 2} 0 "
    )
  }
}

test "the stork can pick morsels off the plate that she can't drink from" {
  tab = open_fitting_room()
  tab.click("Stork")
  tab.click("plate for Stork")
  expect tab.is_visible("Stork can’t drink from the plate. It’s too shallow.")
  tab.click("Morsels")
  expect tab.is_visible("Stork can eat from the plate.")
}
