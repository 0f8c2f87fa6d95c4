import test_tabs { BoundingBox, BrowserTab, css }
import ../game { open_ending }
import ../measuring { measure }
import ../years/scripted { flawless_year }

with test_tabs

fn open_fitting_room() -> BrowserTab { open_ending(flawless_year(:fox)) }

// The box round a part of the picture, without its stroke.
fn box(tab: BrowserTab, part: Str) -> BoundingBox { tab.bounding_box(css("figure {part}")) }

fn bottom(part: BoundingBox) -> F64 { part.y + part.height }

test "the caption says what can be seen, for every mouth in every vessel" {
  set_time_limit(180s)
  (button, food) = each(("Soup", Food.pea_soup), ("Morsels", Food.peas))
  tab = open_fitting_room()
  tab.click(button)
  for animal in Animal.all {
    tab.click(animal.title)
    for vessel in Vessel.all {
      tab.click("{vessel.name} for {animal.title}")
      picture = measure(tab, "figure svg")
      picture.expect_of(animal, vessel, food)
      expect tab.texts(css("figcaption")) == [
        match picture.fit() {
          :out_of_reach => "{animal.title} can’t reach into the {vessel.name}."
          :too_shallow =>
            "{animal.title} can’t drink from the {vessel.name}. The soup is too shallow."
          :eats => "{animal.title} can eat from the {vessel.name}."
        },
      ]
    }
  }
}

test "each mouth and vessel is drawn to its measurements, with the mouth as far in as it can go" {
  set_time_limit(120s)
  tab = open_fitting_room()
  scale = (tab.bounding_box(css("figure svg")).width - 4.0) / 320.0  // The border is 2 pixels wide.
  for i, animal in Animal.all {
    vessel = Vessel.all.reversed()[i]
    tab.click(animal.title)
    tab.click("{vessel.name} for {animal.title}")
    (mouth, inside, soup) = (box(tab, ".mouth"), box(tab, ".inside"), box(tab, ".portion"))
    drawn = [mouth.height, mouth.width, soup.y - inside.y, soup.height, bottom(mouth) - inside.y]
    entry = [7, 71, 18, 0, 30, 10][i]
    expect drawn.map(it => (it / scale).round().to_int_clamped(-999, 999))
      == [animal.mouth.length, animal.mouth.base, vessel.gap, vessel.fill, entry]
    expect (tab.attribute(css("figure .inside"), "d") else "").starts_with(
      "M {-vessel.opening / 2} 0 "
    )
  }
}

test "the stork can pick morsels off the plate that she can't drink from" {
  tab = open_fitting_room()
  tab.click("Stork")
  tab.click("plate for Stork")
  expect tab.is_visible("Stork can’t drink from the plate. The soup is too shallow.")
  tab.click("Morsels")
  expect tab.is_visible("Stork can eat from the plate.")
}
