// Measures a diner's picture in a real browser. Nothing here calls the art's code or the rules'.
import test_tabs { BoundingBox, BrowserTab, css }
import ./rules/animals { Animal }
import ./rules/eating { Fit }
import ./rules/things { Food, Vessel }

data Point { x: F64, y: F64 }

// The points along an SVG path, which may only have absolute commands, with spaces between.
fn trace_path(path: Str) -> List<Point> {
  var points = List<Point>(), command = "", numbers = List<F64>()
  for word in path.words() {
    if word.to_float() is some(number) { numbers.push(number) } else { command = word }
    from = points.last() else Point { x: 0.0, y: 0.0 }
    match (command[..], numbers[..]) {
      ("M" | "L", [x, y]) => points.push(Point { x, y })
      ("H", [x]) => points.push(Point { ..from, x })
      ("V", [y]) => points.push(Point { ..from, y })
      ("Q", [_, _, _, _]) | ("C", [_, _, _, _, _, _]) =>
        points.append(curve([from] + numbers.chunks(2).map(it => Point { x: it[0], y: it[1] })))
      ("M" | "L" | "H" | "V" | "Q" | "C", _) => continue
      else => panic("can't trace {command} in {path}")
    }

    numbers.clear()
  }

  points
}

fn curve(controls: [Point]) -> List<Point> {
  List.filled_by(32, step => along(controls, F64(step + 1) / 32.0))
}

fn along(controls: [Point], share: F64) -> Point {
  if controls.size == 1 { return controls[0] }
  (a, b) = (along(controls[..controls.size - 1], share), along(controls[1..], share))
  Point { x: a.x + (b.x - a.x) * share, y: a.y + (b.y - a.y) * share }
}

// Where an outline crosses this level, furthest to the left and to the right.
fn sides_at(outline: [Point], y: F64) -> (F64, F64) {
  var left = 999.0, right = -999.0
  for i in 1..outline.size {
    (a, b) = (outline[i - 1], outline[i])
    if a.y == b.y or y < min(a.y, b.y) or y > max(a.y, b.y) { continue }
    x = a.x + (b.x - a.x) * (y - a.y) / (b.y - a.y)
    left = min(left, x)
    right = max(right, x)
  }

  (left, right)
}

fn width_at(outline: [Point], y: F64) -> F64 {
  (left, right) = sides_at(outline, y)
  right - left
}

test "a path is traced through its lines and curves" {
  outline = trace_path("M -8 0 V 4 Q -8 12 0 12 H 2 C 2 8 10 8 10 4 L 14 0")
  expect [0.0, 2.0, 8.0].map(y => width_at(outline, y).to_fixed(1)) == ["22.0", "20.0", "13.3"]
}

// All in the picture's own units, from the middle of the rim, with y pointing down. `lowest` is the
// end of the tongue, or of the mouth if no tongue is out.
pub data Picture {
  mouth: List<Point>,
  inside: List<Point>,
  face: F64,
  tip: F64,
  lowest: F64,
  surface: F64,
  bottom: F64,
  food: Food,
  is_beak: Bool,
  has_shortfall: Bool,
}

fn is_near(a: F64, b: F64) -> Bool { (a - b).abs() < 0.1 }

// `svg` selects a picture in which the diner has leaned in.
pub fn measure(tab: BrowserTab, svg: Str) -> Picture {
  scale = tab.bounding_box(css("{svg} .cloth")).width / 324.0
  vessel = tab.bounding_box(css("{svg} .inside"))
  [inside, mouth, food] = [".inside", ".mouth", ".portion"].map(
    part => in_units(tab.bounding_box(css("{svg} {part}")), vessel, scale)
  ) else panic("three parts were measured")
  lowest = if tab.count(css("{svg} .tongue")) == 0 {
    mouth
  } else {
    in_units(tab.bounding_box(css("{svg} .tongue")), vessel, scale)
  }

  // A mouth's path runs along x, and the picture turns it to point down.
  wedge = trace_path(attribute(tab, "{svg} .mouth", "d"))
  picture = Picture {
    mouth: wedge.map(it => Point { x: mouth.x + mouth.width / 2.0 - it.y, y: mouth.y + it.x }),
    inside: trace_path(attribute(tab, "{svg} .inside", "d")),
    face: mouth.y,
    tip: mouth.y + mouth.height,
    lowest: lowest.y + lowest.height,
    surface: food.y,
    bottom: inside.height,
    food: Food.from_name(attribute(tab, "{svg} .portion", "class").replace("portion ", ""))
      else panic("that's no food"),
    is_beak: tab.count(css("{svg} .nose")) == 0,
    has_shortfall: tab.count(css("{svg} .shortfall")) == 1,
  }

  // No transform or style has moved or stretched the outlines, and the food lies in its vessel.
  expect fills(picture.mouth, mouth) and fills(picture.inside, inside)
  expect is_near(food.y + food.height, picture.bottom)
  expect is_near(food.x, sides_at(picture.inside, food.y).0) and is_near(food.width, -2.0 * food.x)
  picture
}

fn attribute(tab: BrowserTab, selector: Str, name: Str) -> Text {
  tab.attribute(css(selector), name) else panic("{selector} has no {name}")
}

fn in_units(box: BoundingBox, vessel: BoundingBox, scale: F64) -> BoundingBox {
  BoundingBox {
    x: (box.x - vessel.x - vessel.width / 2.0) / scale,
    y: (box.y - vessel.y) / scale,
    width: box.width / scale,
    height: box.height / scale,
  }
}

fn fills(outline: [Point], box: BoundingBox) -> Bool {
  var low = outline[0], high = outline[0]
  for point in outline {
    low = Point { x: min(low.x, point.x), y: min(low.y, point.y) }
    high = Point { x: max(high.x, point.x), y: max(high.y, point.y) }
  }

  is_near(low.x, box.x)
    and is_near(high.x, box.x + box.width)
    and is_near(low.y, box.y)
    and is_near(high.y, box.y + box.height)
}

// What someone would say who could only see the picture, and had read the manners.
pub fn Picture.fit(self) -> Fit {
  wet = @lowest - @surface
  if wet < 0.1 { return :out_of_reach }
  if @is_beak and @food.is_liquid and wet * 3.0 < @tip - @face - 0.1 { :too_shallow } else { :eats }
}

// Whether the mouth could be this much lower, without passing through the vessel, or taking the
// face below the rim.
fn Picture.has_room(self, drop: F64) -> Bool {
  if @face + drop > 0.1 or @tip + drop > @bottom + 0.1 { return false }

  // A broad muzzle may rest on the rim, and then none of it is inside.
  var depth = 0.0
  while depth < @tip + drop - 0.1 {
    (left, right) = sides_at(@mouth, depth - drop)
    (left_wall, right_wall) = sides_at(@inside, depth)
    if left < left_wall - 0.1 or right > right_wall + 0.1 { return false }
    depth += 0.5
  }

  true
}

// Expects a picture of just this animal at this dish, with its mouth as far in as it will go.
pub fn Picture.expect_of(self, animal: Animal, vessel: Vessel, food: Food) {
  expect @food == food and @has_shortfall == (@fit() != :eats)
  expect is_near(width_at(@inside, 0.0), F64(vessel.opening))
  expect is_near(@surface, F64(vessel.gap)) and is_near(@bottom - @surface, F64(vessel.fill))

  mouth = animal.mouth
  expect is_near(@tip - @face, F64(mouth.length)) and @is_beak == (mouth.tongue == 0)
  expect is_near(@lowest, min(@tip + F64(mouth.tongue), @bottom))

  // The last 7 units are rounded off, which leaves a blunt mouth up to 2 units of play in a rim.
  for back in 7..mouth.length {
    taper = F64(mouth.tip) + F64((mouth.base - mouth.tip) * back) / F64(mouth.length)
    expect is_near(width_at(@mouth, @tip - F64(back)), taper)
  }

  expect @has_room(0.0) and not @has_room(2.0)
}

// Expects a picture of this vessel with food in it, and returns how many pixels it has to a unit.
pub fn scale_of_dish(tab: BrowserTab, svg: Str, vessel: Vessel) -> F64 {
  (inside, food) = (tab.bounding_box(css("{svg} .inside")), tab.bounding_box(css("{svg} .portion")))
  scale = inside.height / F64(vessel.gap + vessel.fill)
  outline = trace_path(attribute(tab, "{svg} .inside", "d"))
  expect fills(outline, in_units(inside, inside, scale))
  expect is_near(width_at(outline, 0.0), F64(vessel.opening))
  expect is_near((food.y - inside.y) / scale, F64(vessel.gap))
  scale
}
