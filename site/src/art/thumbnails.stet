// Small pictures for buttons and cards. Each has words beside it, so screen readers skip them.
import ../rules/animals { Animal }
import ../rules/things { Food, Vessel }
import ./dishes { Portion, Pottery }
import ./heads { Head, Mood }

table framing(animal: Animal) -> Str {
  :fox      => "translate(3 12) scale(.8)"
  :stork    => "translate(-12 -16) rotate(38) scale(.72)"
  :hare     => "translate(16 26) scale(.74)"
  :bear     => "translate(18 4) scale(.82)"
  :crow     => "translate(-3 2) rotate(8) scale(.88)"
  :tortoise => "translate(16 2) scale(1.35)"
}

pub view Portrait(animal: Animal, mood: Mood = :calm) {
  <svg class="portrait" viewBox="-54 -54 108 108" aria-hidden="true">
    <g transform={framing(animal)}><Head animal={animal} mood={mood}/></g>
  </svg>
}

// All the vessels are drawn to one scale, so that they can be compared.
pub view VesselThumbnail(vessel: Vessel, food: Food? = none) {
  <svg class="thumbnail" viewBox="-58 -104 116 112" aria-hidden="true">
    <g transform="translate(0 {-vessel.depth()})">
      <Pottery vessel={vessel}/>
      if food is some(served) { <Portion vessel={vessel} food={served}/> }
    </g>
  </svg>
}

pub view FoodThumbnail(food: Food) {
  <svg class="thumbnail" viewBox="0 0 80 50" aria-hidden="true">
    if food.is_liquid {
      <path class="steam" d="M 28 12 q -5 -4 0 -9 M 40 11 q -5 -4 0 -9 M 52 12 q -5 -4 0 -9"/>
      <path
        class="saucepan edged"
        d="M 12 23 H 5 M 68 23 H 75 M 12 22 C 10 42 20 48 40 48 C 60 48 70 42 68 22"
      />
      <ellipse class="edged {food.name}" cx="40" cy="22" rx="28" ry="8"/>
    } else {
      <path class="edged {food.name}" d="M 12 42 C 18 4 62 4 68 42 Z"/>
      <rect class="beam" x="5" y="41" width="70" height="6" rx="3"/>
    }
  </svg>
}

pub view Envelope() {
  <svg viewBox="0 0 64 44" aria-hidden="true">
    <rect class="white" x="2" y="2" width="60" height="40" rx="3"/>
    <path class="line thin" d="M 3 3 L 32 26 L 61 3 M 3 41 L 24 20 M 61 41 L 40 20"/>
    <circle class="wax" cx="32" cy="25" r="7"/>
  </svg>
}
