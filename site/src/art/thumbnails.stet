// Small pictures for buttons and cards. Each has words beside it, so screen readers skip them.
import ../rules/animals { Animal }
import ../rules/things { Food, Vessel }
import ./dishes { Portion, Pottery }
import ./heads { Head, Mood }

table framing(animal: Animal) -> Str {
  :fox      => "translate(3 12) scale(.8)"
  :stork    => "translate(-12 -16) rotate(38) scale(.72)"
  :hare     => "translate(16 26) scale(.74)"
  :bear     => "translate(18 4) scale(.82)"
  :crow     => "translate(-3 2) rotate(8) scale(.88)"
  :tortoise => "translate(16 2) scale(1.35)"
}

pub view Portrait(animal: Animal, mood: Mood = :calm) {
  <svg class="portrait" viewBox="-54 -54 108 108" aria-hidden="true">
    <g transform={framing(animal)}><Head animal={animal} mood={mood}/></g>
  </svg>
}

// All the vessels are drawn to one scale, so that they can be compared.
pub view VesselThumbnail(vessel: Vessel, food: Food? = none) {
  <svg class="thumbnail" viewBox="-58 -104 116 112" aria-hidden="true">
    <g transform="translate(0 {-vessel.depth()})">
      <Pottery vessel={vessel}/>
      if food is some(served) { <Portion vessel={vessel} food={served}/> }
    </g>
  </svg>
}
