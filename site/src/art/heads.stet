// Heads in profile. The origin is where the mouth meets the face, and the mouth points along x.
import ../rules/animals { Animal, Mouth }

pub type Mood = calm | happy | troubled | cross

pub view Head(animal: Animal, mood: Mood, tongue_out: Int = 0) {
  <g class="head {animal.name} {mood.name}">
    if tongue_out > 0 {
      <rect
        class="tongue"
        x={animal.mouth.length - 4}
        y="-3"
        width={tongue_out + 4}
        height="7"
        rx="3.5"
      />
    }
    <Skull animal={animal}/>
    <Jaws mouth={animal.mouth} mood={mood}/>
    <g transform={eye_position(animal)}><Eye mood={mood}/></g>
  </g>
}

// This is the wedge that the rules measure, with the corners of its tip rounded off.
fn outline(mouth: Mouth) -> Text {
  (length, tip, base) = (F64(mouth.length), F64(mouth.tip) / 2.0, F64(mouth.base) / 2.0)
  corner = min(tip, 7.0)
  side = tip + (base - tip) * corner / length
  "M 0 {-base} L {length - corner} {-side} Q {length} {-tip} {length} {corner - tip} V {tip - corner}"
    + " Q {length} {tip} {length - corner} {side} L 0 {base}"
}

table smile(mood: Mood) -> Int {
  :calm     => 3
  :happy    => 7
  :troubled => -4
  :cross    => -6
}

view Jaws(mouth: Mouth, mood: Mood) {
  <path class="mouth" d={outline(mouth)}/>
  <path class="line" d={outline(mouth)}/>
  <path
    class="line thin"
    d="M {mouth.length - 1} {mouth.tip / 5} L 2 {mouth.base / 5} q -6 0 -10 {-smile(mood)}"
  />
  if not mouth.is_beak() {
    size = mouth.tip / 8 + 3
    <ellipse
      class="nose"
      cx={mouth.length - size}
      cy={size - 1 - mouth.tip / 2}
      rx={size + 1}
      ry={size}
    />
  }
}

table eye_position(animal: Animal) -> Str {
  :fox      => "translate(-14 -9)"
  :stork    => "translate(-13 -4) scale(.85)"
  :hare     => "translate(-15 -8) scale(1.1)"
  :bear     => "translate(-16 -14)"
  :crow     => "translate(-15 -6)"
  :tortoise => "translate(-12 -7) scale(.9)"
}

table brow(mood: Mood) -> Str {
  :calm     => "M -6 -10 q 5 -3 10 -1"
  :happy    => "M -6 -9 q 5 -4 10 -1"
  :troubled => "M -8 -8 q 7 0 12 -6"
  :cross    => "M -8 -11 L 7 -3"
}

view Eye(mood: Mood) {
  if mood == :happy {
    <path class="line brow" d="M -5 2 q 5 -8 10 0"/>
  } else {
    <g class="eye">
      <ellipse class="white" rx="5.5" ry="6.5"/>
      <circle class="pupil" cx="1.6" cy=".6" r={if mood == :troubled { 2.2 } else { 3.2 }}/>
    </g>
  }
  <path class="line brow" d={brow(mood)}/>
}

// Each skull starts and ends at the corners of its mouth's base.
view Skull(animal: Animal) {
  match animal {
    :fox => {
      <path class="shade" d="M -12 -24 Q -12 -46 -20 -58 Q -34 -44 -34 -26"/>
      <path
        class="coat"
        d="M 1 -18 C -8 -26 -18 -30 -26 -29 Q -28 -48 -40 -60 Q -52 -42 -48 -19 C -56 -10 -56 2 -54 10 L -62 21 L -48 22 L -50 30 C -30 33 -12 26 1 18"
      />
      <path
        class="patch"
        d="M 1 5 C -16 2 -34 6 -53 12 L -59 20 L -46 21 L -48 29 C -30 31 -12 25 1 17"
      />
      <path class="ear" d="M -32 -28 Q -33 -41 -39 -50 Q -45 -39 -43 -24 Z"/>
    }
    :stork => {
      <path
        class="coat"
        d="M 1 -8 C -6 -19 -22 -20 -31 -13 L -41 -15 L -36 -7 L -43 -4 L -36 0 C -34 18 -10 19 1 8"
      />
      <circle class="blush" cx="-19" cy="7" r="4"/>
    }
    :hare => {
      <g class="long-ears">
        <path class="shade" d="M -26 -14 C -30 -50 -24 -84 -12 -94 C -2 -78 -4 -44 -14 -14"/>
        <path class="coat" d="M -25 -14 C -22 -52 -28 -84 -42 -94 C -52 -76 -48 -44 -37 -12"/>
        <path class="ear" d="M -32 -28 C -30 -50 -33 -70 -41 -82 C -45 -68 -41 -46 -32 -28"/>
      </g>
      <path
        class="coat"
        d="M 1 -14 C -8 -26 -28 -28 -39 -19 C -52 -8 -51 14 -38 22 C -26 28 -8 24 1 14"
      />
      <circle class="blush" cx="-22" cy="9" r="6"/>
    }
    :bear => {
      <circle class="shade" cx="-24" cy="-39" r="11"/>
      <path
        class="coat"
        d="M 1 -25 C -10 -40 -40 -46 -58 -32 C -78 -16 -76 20 -56 33 C -38 44 -12 38 1 25"
      />
      <circle class="coat" cx="-52" cy="-34" r="13"/>
      <circle class="ear" cx="-51" cy="-33" r="6.5"/>
      <path class="patch" d="M 1 -24 C -8 -10 -22 14 -8 30 L 1 24"/>
    }
    :crow => {
      <path
        class="coat"
        d="M 1 -10 C -4 -21 -14 -25 -24 -24 L -30 -33 L -32 -24 L -42 -29 L -39 -19 C -52 -6 -46 20 -26 22 C -14 23 -4 18 1 10"
      />
    }
    :tortoise => {
      <path
        class="coat"
        d="M 1 -13 C -6 -23 -24 -24 -33 -14 C -42 -4 -38 14 -24 18 C -14 20 -5 17 1 13"
      />
      <path class="freckles" d="M -27 -10 h .1 M -31 -2 h .1 M -24 3 h .1"/>
    }
  }
}
