// The little marks over a diner's head, for what a pose can't show.
import ../rules/troubles { Place }

pub type Sign = heart | storm | queasy | sweat | bump | frost

pub fn signs_of_trouble(place: Place) -> List<Sign> {
  place.troubles().filter_map(trouble => match trouble {
    :distaste(_) => some(Sign.queasy)
    :discomfort(:fire) => some(Sign.sweat)
    :discomfort(:lantern) => some(Sign.bump)
    :discomfort(:window) => some(Sign.frost)
    else => none
  })
}

// They run leftward from the origin.
pub view Signs(signs: [Sign]) {
  for i, sign in signs key sign {
    <g transform="translate({-40 * i} {6 * i})">
      <g class="sign {sign.name}">
        <circle class="bubble" r="18"/>
        <path class="symbol" d={symbol(sign)}/>
      </g>
    </g>
  }
}

table symbol(sign: Sign) -> Str {
  :heart  => "M 0 11 C -20 -2 -7 -16 0 -5 C 7 -16 20 -2 0 11 Z"
  :storm  => "M -8 2 a 5 5 0 0 1 0 -10 a 8 8 0 0 1 15 -1 a 5.5 5.5 0 0 1 1 11 H 4 L 2 6 h 4 L -3 15 L -1 8 h -4 l 2 -6 Z"
  :queasy => "M -9 -8 l 5 3 l -5 3 M 9 -8 l -5 3 l 5 3 M -10 7 q 2.5 -5 5 0 t 5 0 t 5 0 t 5 0"
  :sweat  => "M -4 -12 C -16 6 -8 11 -4 11 S 8 6 -4 -12 Z M 8 -10 C 2 -1 6 2 8 2 S 14 -1 8 -10 Z"
  :bump   => "M 1 -14 L 4 -6 L 12 -9 L 8 -1 L 14 4 L 6 5 L 6 13 L 0 8 L -7 12 L -6 4 L -14 1 L -7 -3 L -10 -11 L -3 -7 Z"
  :frost  => "M 0 -13 V 13 M -11 -6.5 L 11 6.5 M -11 6.5 L 11 -6.5 M -4 -11 L 0 -7 L 4 -11 M -4 11 L 0 7 L 4 11"
}
