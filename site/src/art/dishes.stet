// Vessels and food, cut away so that a mouth shows inside. The origin is the middle of the rim.
import ../rules/things { Food, Vessel }

// How far a vessel's outside is from its inside.
pub const wall = 6

// Below its `neck` a vessel swells to its `belly`, and then rounds off to its `foot`. The rim, the
// food's surface and the bottom all come from the rules, and nothing here gets in a mouth's way.
data Curves { neck: Int, belly: Int, foot: Int }

table curves(vessel: Vessel) -> Curves {
  :plate => Curves { neck: 0, belly: 96, foot: 60 }
  :bowl  => Curves { neck: 0, belly: 70, foot: 40 }
  :cup   => Curves { neck: 0, belly: 32, foot: 24 }
  :crock => Curves { neck: 8, belly: 68, foot: 50 }
  :jug   => Curves { neck: 14, belly: 52, foot: 30 }
  :jar   => Curves { neck: 40, belly: 42, foot: 22 }
}

// The part that holds the food, from the left of its surface at `top` round to the right.
fn hollow(vessel: Vessel, top: Int) -> Text {
  (belly, foot) = (curves(vessel).belly / 2, curves(vessel).foot / 2)
  bottom = top + vessel.fill
  "Q {-belly} {bottom} {-foot} {bottom} H {foot} Q {belly} {bottom} {belly} {top}"
}

fn inside(vessel: Vessel) -> Text {
  (rim, neck, belly) = (vessel.opening / 2, curves(vessel).neck, curves(vessel).belly / 2)
  bend = (neck + vessel.gap) / 2
  "M {-rim} 0 V {neck} C {-rim} {bend} {-belly} {bend} {-belly} {vessel.gap} "
    + hollow(vessel, vessel.gap)
    + " C {belly} {bend} {rim} {bend} {rim} {neck} V 0"
}

table handles(vessel: Vessel) -> Str {
  :cup   => "M 19 9 C 40 4 40 34 18 33"
  :crock => "M 32 16 q 15 2 5 16 M -32 16 q -15 2 -5 16"
  :jug   => "M 13 8 C 44 0 48 36 28 46"
  _      => ""
}

pub view Pottery(vessel: Vessel) {
  <g class="pottery {vessel.name}">
    <path class="handle-edge" d={handles(vessel)}/>
    <path class="handle" d={handles(vessel)}/>
    // The inside is painted over half of each stroke, so the walls take none of its room.
    <path class="wall-edge" d={inside(vessel)} stroke-width={wall * 2}/>
    <path class="wall" d={inside(vessel)} stroke-width={wall * 2 - 4}/>
    <path class="inside" d={inside(vessel)}/>
    for side in [-1, 1] {
      <rect class="lip" x={side * (vessel.opening / 2 + 5) - 4} y="1" width="8" height="4" rx="2"/>
    }
  </g>
}

pub view Portion(vessel: Vessel, food: Food) {
  <path
    class="portion {food.name}"
    transform="translate(0 {vessel.gap})"
    d="M {-curves(vessel).belly / 2} 0 {hollow(vessel, 0)} Z"
  />
}

// The patterns that solid food is painted with. Draw this once on the page.
pub view Morsels() {
  <svg class="patterns" aria-hidden="true">
    <pattern id="minnows" width="22" height="14" patternUnits="userSpaceOnUse">
      <rect width="22" height="14" fill="#4f6f86"/>
      <path
        fill="#c9dde8"
        d="M1 3.5 q7 -7 15 0 l5 -3 v6 l-5 -3 q-8 7 -15 0 M21 10.5 q-7 -7 -15 0 l-5 -3 v6 l5 -3 q8 7 15 0"
      />
      <path stroke="#24384a" stroke-width="1.6" stroke-linecap="round" d="M4.5 3 h.1 M17.5 10 h.1"/>
    </pattern>
    <pattern id="grapes" width="9" height="16" patternUnits="userSpaceOnUse">
      <rect width="9" height="16" fill="#47214f"/>
      <path
        stroke="#9a5bb0"
        stroke-width="8"
        stroke-linecap="round"
        d="M4.5 4 h.1 M0 12 h.1 M9 12 h.1"
      />
    </pattern>
    <pattern id="peas" width="7" height="12" patternUnits="userSpaceOnUse">
      <rect width="7" height="12" fill="#3c6a26"/>
      <path
        stroke="#9bcb55"
        stroke-width="6"
        stroke-linecap="round"
        d="M3.5 3 h.1 M0 9 h.1 M7 9 h.1"
      />
    </pattern>
    <pattern id="sweetcorn" width="7" height="7" patternUnits="userSpaceOnUse">
      <rect width="7" height="7" fill="#bf8312"/>
      <rect x=".5" y=".5" width="6" height="6" rx="2" fill="#fbd34d"/>
    </pattern>
  </svg>
}
