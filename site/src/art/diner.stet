// An animal at the table, with its dish. It's drawn inside an <svg>.
import ../rules/animals { Animal, Mouth }
import ../rules/eating { entry, fit, reach, sip_depth }
import ../rules/things { Food, Vessel }
import ./bodies { Body }
import ./dishes { Portion, Pottery }
import ./heads { Head, Mood }
import ./pose { pose, rim_y, vessel_x }
import ./signs { Sign, Signs }

pub const lean_time = 1100ms

// An animal that's eating keeps its `mood` and `signs` to itself until it has tried the dish.
pub view Diner(
  animal: Animal,
  vessel: Vessel?,
  food: Food?,
  mood: Mood,
  is_eating: Bool,
  signs: [Sign] = [],
) {
  var lean = 0.0
  live parts = pose(animal, vessel else :plate, @lean)
  live has_tried = is_eating and @lean == 1.0

  task lean_in_or_out {
    restart on is_eating

    target = if is_eating { 1.0 } else { 0.0 }
    if Window.matches_media("(prefers-reduced-motion: reduce)") { @lean = target }
    if @lean == target { return }
    var last_frame = await Window.next_frame()
    while @lean != target {
      now = await Window.next_frame()
      step = (now - last_frame) / F64(lean_time.ms())
      @lean = (if is_eating { @lean + step } else { @lean - step }).clamp(0.0, 1.0)
      last_frame = now
    }
  }

  <g class="figure {animal.name}">
    <path class="neck-edge" d={@parts.neck}/>
    <g transform={@parts.body}><Body animal={animal}/></g>
    <path class="neck" d={@parts.neck}/>
  </g>
  <Tablecloth/>
  if vessel is some(dish) {
    <g transform="translate({vessel_x} {rim_y(dish)})"><Pottery vessel={dish}/></g>
  }
  <g class="face" class.leaning={@lean > 0.0} class.trying={@has_tried} transform={@parts.head}>
    <Head
      animal={animal}
      mood={if is_eating and not @has_tried { :calm } else { mood }}
      tongue_out={
        if @has_tried and vessel is some(dish) {
          reach(animal.mouth, dish) - entry(animal.mouth, dish)
        } else {
          0
        }
      }
    />
  </g>
  if vessel is some(dish) and food is some(served) {
    <g transform="translate({vessel_x} {rim_y(dish)})">
      <Portion vessel={dish} food={served}/>
      if @has_tried {
        <Shortfall mouth={animal.mouth} vessel={dish} food={served}/>
      }
    </g>
  }
  if @has_tried {
    <g transform="translate({@parts.nape.x - 62.0} {@parts.nape.y - 66.0})">
      <Signs signs={signs}/>
    </g>
  }
}

// Marks what's missing: the way still to go to the food, or the depth that a beak still needs.
view Shortfall(mouth: Mouth, vessel: Vessel, food: Food) {
  tip = reach(mouth, vessel)
  (x, top) = match fit(mouth, vessel, food) {
    :eats => return
    :out_of_reach => (0, tip)
    :too_shallow => (14, tip - sip_depth(mouth))
  }

  <path class="shortfall" d="M {x - 6} {top} h 12 m -6 0 V {vessel.gap} m -6 0 h 12"/>
}

view Tablecloth() {
  <rect class="cloth" x="-42" y="266" width="324" height="50"/>
  <path class="hem" d="M -42 296 H 282"/>
  <path class="line" d="M -42 266 H 282"/>
}
