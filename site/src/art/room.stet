// The dining room, which is drawn a seat at a time. Three of these side by side make the whole
// room.
import ../rules/animals { Animal }
import ../rules/occasions { Occasion }
import ../rules/things { Seat }

// The walls take their color from the host, and the view from the season.
pub view Room(host: Animal, occasion: Occasion, seat: Seat, children: view()) {
  <svg class="room home-{host.name} {occasion.name}" viewBox="-40 0 320 310" aria-hidden="true">
    <rect class="plaster" x="-42" width="324" height="310"/>
    <rect class="wainscot" x="-42" y="214" width="324" height="60"/>
    <path class="panels" d="M -42 214 H 282 M 0 214 v 60 m 80 0 v -60 m 80 0 v 60 m 80 0 v -60"/>
    match seat {
      :fire => <Fireplace/>
      :lantern => <Lantern/>
      :window => <Casement/>
    }
    <rect class="beam" x="-44" y="-4" width="328" height="18"/>
    children()
  </svg>
}

// The hearth ends at 0, since the longest tails reach almost that far.
view Fireplace() {
  <circle class="glow" cx="-12" cy="232" r="110"/>
  <path class="stone" d="M -44 8 V 274 H 12 V 152 H 0 V 8"/>
  <path
    class="mortar"
    d="M -44 44 H 0 M -44 74 H 0 M -44 104 H 0 M -44 134 H 0 M -26 14 v 30 m 12 0 v 30 m -14 0 v 30 m 14 0 v 30"
  />
  <path class="soot" d="M -44 274 V 196 a 22 22 0 0 1 44 0 V 274"/>
  <rect class="beam" x="-44" y="148" width="63" height="11" rx="2"/>
  <path
    class="flame"
    d="M -35 268 C -43 241 -32 234 -32 214 C -26 221 -25 227 -25 232 C -20 220 -23 207 -18 193 C -15 218 0 234 -8 268"
  />
  <path class="flame inner" d="M -29 268 C -32 249 -22 248 -20 227 C -16 244 -9 251 -13 268"/>
  <path class="fireguard" d="M -44 234 H 0 M -33 234 v 36 m 13 0 v -36 m 13 0 v 36"/>
  <rect class="beam" x="186" y="40" width="64" height="50" rx="3"/>
  <rect class="sky" x="193" y="47" width="50" height="36"/>
  <path class="hill" d="M 193 83 V 72 q 12 -16 24 -2 q 12 -10 26 2 V 83 Z"/>
}

// It hangs low enough to meet the stork's head and the hare's ears, and clears everyone else.
view Lantern() {
  <path class="string" d="M -40 18 Q 30 52 100 14 Q 190 56 280 18"/>
  for (x, y) in [(-18, 27), (16, 34), (50, 31), (138, 28), (176, 35), (214, 34), (250, 28)] key x {
    <path class="pennant" d="M {x - 9} {y} h 18 l -9 19 Z"/>
  }
  <g class="hanging-lantern">
    <circle class="glow" cx="100" cy="58" r="52"/>
    <path class="line" d="M 100 10 V 32"/>
    <path class="lamp" d="M 84 42 H 116 L 112 74 H 88 Z"/>
    <path class="flame" d="M 100 51 q 9 13 0 18 q -9 -5 0 -18"/>
    <path class="beam" d="M 80 43 L 100 30 L 120 43 Z M 85 73 h 30 v 5 h -30 Z"/>
  </g>
}

view Casement() {
  <rect class="sky" x="146" y="36" width="112" height="104"/>
  <circle class="sun" cx="232" cy="60" r="11"/>
  <path class="hill" d="M 146 140 V 116 q 30 -18 56 -2 q 28 -14 56 0 V 140 Z"/>
  <path class="trunk" d="M 176 124 V 92"/>
  <path class="leaves" d="M 164 102 a 11 11 0 0 1 -1 -20 a 13 13 0 0 1 26 0 a 11 11 0 0 1 -1 20 Z"/>
  <path class="frame" d="M 146 36 h 112 v 104 h -112 Z M 202 36 v 104"/>
  <rect class="beam" x="138" y="138" width="128" height="8" rx="2"/>
  <path
    class="curtain"
    d="M 138 30 H 164 C 162 62 150 92 124 112 Q 118 100 104 98 C 128 82 138 60 138 30"
  />
  <path class="line" d="M 132 30 H 270"/>
  <path
    class="draft"
    d="M 128 122 q -30 -10 -56 0 t -50 -4 M 96 78 q -24 -8 -44 0 t -40 -4 M 50 152 q -30 6 -60 -4"
  />
}
