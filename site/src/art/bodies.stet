// Bodies in profile. The origin is the root of the neck, and the table hides the lower part.
import ../rules/animals { Animal }

pub view Body(animal: Animal) {
  match animal {
    :fox => {
      <g class="tail">
        <path class="coat" d="M -24 112 C -84 116 -104 50 -74 -6 C -60 24 -34 36 -26 80"/>
        <path
          class="patch edged"
          d="M -74 -6 C -84 12 -88 28 -87 42 L -77 34 L -71 44 L -64 31 L -54 30 L -58 19 Q -68 8 -74 -6"
        />
      </g>
      <Torso girth={38}/>
    }
    :stork => {
      <path class="legs" d="M -22 44 L -18 150 M -4 44 L 6 150"/>
      <path
        class="coat"
        d="M 12 -2 C 30 30 8 58 -24 56 C -52 54 -70 44 -92 46 C -74 20 -44 -16 12 -2"
      />
      <path class="shade" d="M -46 18 L -96 40 L -80 42 L -92 52 L -70 50 L -74 58 L -36 46"/>
      <path
        class="coat"
        d="M -40 10 Q -52 18 -56 26 L -46 28 L -52 38 L -40 37 L -42 47 C -10 50 4 34 -4 16"
      />
    }
    :hare => {
      <circle class="patch edged" cx="-38" cy="72" r="13"/>
      <Torso girth={33}/>
    }
    :bear => <Torso girth={60}/>
    :crow => {
      <path class="legs" d="M -14 60 V 170 M 4 60 V 170"/>
      <path class="shade" d="M -30 40 L -84 62 L -74 68 L -82 76 L -68 77 L -70 85 L -20 66"/>
      <path class="coat" d="M 16 -6 C 36 24 30 74 -6 76 C -46 78 -52 30 -18 -6"/>
      <path class="shade" d="M 2 18 C 10 44 -12 64 -56 68 L -48 58 L -56 54 C -40 44 -30 4 2 18"/>
    }
    :tortoise => {
      <path class="coat" d="M -46 60 V 150 H -22 V 70 H -14 V 150 H 10 V 40"/>
      <path class="shell" d="M 0 -14 C -56 -36 -92 14 -78 76 L 4 80 Z"/>
      <path
        class="line thin"
        d="M -24 -4 L -46 4 L -52 28 L -34 42 L -14 32 V 8 Z M -24 -4 L -22 -18 M -46 4 L -58 -6 M -52 28 L -78 32 M -34 42 L -38 76"
      />
      <path class="patch edged" d="M -2 -16 C 24 4 28 50 16 82 H -4 Q -12 30 -2 -16"/>
    }
  }
}

view Torso(girth: Int) {
  live neck = girth / 2

  <path
    class="coat"
    d="M {-@neck} -8 C {-girth} 20 {-girth - 8} 90 {-girth} 130 V 220 H {girth - 4} V 130 C {girth + 8} 90 {girth} 20 {@neck} -8"
  />
  <ellipse class="patch" cx={girth / 2 - 2} cy="76" rx={girth / 2} ry="58"/>
  <g transform="translate({-girth / 4} 26) scale({0.55 + F64(girth) / 90.0})">
    <path class="coat" d="M -11 0 C -12 26 4 44 30 44 C 42 44 42 28 30 27 C 18 26 11 16 10 2"/>
  </g>
}
