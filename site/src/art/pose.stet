// Where the parts of a diner are, as they lean from sitting up to eating.
import math { tau }
import ../rules/animals { Animal }
import ../rules/eating { entry }
import ../rules/things { Vessel }
import ./dishes { wall }

// Every vessel stands at this point of its picture.
pub const vessel_x = 208
pub const table_y = 274

pub fn rim_y(vessel: Vessel) -> Int { table_y - wall - vessel.depth() }

pub data Point { x: F64, y: F64 }

// `mouth` and `shoulder` are where an animal has them when it sits up, and `skull` is how far
// behind the mouth its neck ends. The shoulder makes the share `follows` of the head's journey, and
// the neck stretches over the rest.
data Build { mouth: Point, tilt: F64, skull: F64, shoulder: Point, follows: F64, arch: F64 = 0.0 }

fn point(x: F64, y: F64) -> Point { Point { x, y } }

table build(animal: Animal) -> Build {
  :fox      => Build { mouth: point(126, 150), tilt: 6, skull: 28, shoulder: point(92, 180), follows: 0.8 }
  :stork    => Build { mouth: point(116, 76), tilt: 30, skull: 19, shoulder: point(100, 186), follows: 0.1, arch: 50 }
  :hare     => Build { mouth: point(128, 158), tilt: 2, skull: 25, shoulder: point(99, 186), follows: 0.8 }
  :bear     => Build { mouth: point(138, 138), tilt: 4, skull: 37, shoulder: point(92, 170), follows: 0.75 }
  :crow     => Build { mouth: point(124, 164), tilt: 6, skull: 23, shoulder: point(98, 186), follows: 0.8 }
  :tortoise => Build { mouth: point(146, 176), tilt: 0, skull: 21, shoulder: point(108, 208), follows: 0.4, arch: 12 }
}

// `head` and `body` are SVG transforms, and `neck` is a path, which ends at `nape`.
pub data Pose { head: Text, body: Text, neck: Text, nape: Point }

// When `lean` is 1, the mouth points straight down, and is as far into the vessel as the rules
// allow.
pub fn pose(animal: Animal, vessel: Vessel, lean: F64) -> Pose {
  sitting = build(animal)
  rise = eased(lean / 0.45)
  turn = eased(lean / 0.65)
  dip = eased((lean - 0.65) / 0.35)

  at_rim = rim_y(vessel) - animal.mouth.length
  above = mix(sitting.mouth.y, F64(at_rim - 14), rise)
  mouth = point(
    mix(sitting.mouth.x, F64(vessel_x), turn),
    mix(above, F64(at_rim + entry(animal.mouth, vessel)), dip),
  )
  tilt = mix(sitting.tilt, 90.0, turn)

  nape = behind(mouth, tilt, sitting.skull)
  start = behind(sitting.mouth, sitting.tilt, sitting.skull)
  shoulder = point(
    sitting.shoulder.x + (nape.x - start.x) * sitting.follows,
    sitting.shoulder.y + (nape.y - start.y - 20.0 * turn) * sitting.follows,
  )

  Pose {
    head: "translate({mouth.x} {mouth.y}) rotate({tilt})",
    body: "translate({shoulder.x} {shoulder.y}) rotate({36.0 * turn * sitting.follows})",
    neck: neck(shoulder, nape, sitting.arch, turn),
    nape,
  }
}

fn neck(from: Point, to: Point, arch: F64, turn: F64) -> Text {
  "M {from.x} {from.y + 6.0} C {from.x + arch * 0.5} {from.y - arch}"
    + " {to.x - arch * 0.6} {to.y + arch * mix(0.8, -1.4, turn)} {to.x} {to.y}"
}

fn behind(mouth: Point, degrees: F64, distance: F64) -> Point {
  angle = degrees * tau / 360.0
  point(mouth.x - distance * angle.cos(), mouth.y - distance * angle.sin())
}

fn mix(from: F64, to: F64, share: F64) -> F64 { from * (1.0 - share) + to * share }

fn eased(progress: F64) -> F64 {
  t = progress.clamp(0.0, 1.0)
  t * t * (3.0 - 2.0 * t)
}
