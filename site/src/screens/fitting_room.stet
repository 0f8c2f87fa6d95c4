// A place to try any animal with any vessel, where nobody takes offense.
import ../art/diner { Diner }
import ../rules/animals { Animal }
import ../rules/eating { fit }
import ../rules/things { Food, Vessel }
import ./pickers { AnimalPicker, VesselPicker }

pub view FittingRoom() {
  var animal = Animal.fox
  var vessel = Vessel.jar
  var is_soup = true
  live food: Food = if @is_soup { :pea_soup } else { :peas }
  live outcome = fit(@animal.mouth, @vessel, @food)
  live caption = match @outcome {
    :eats => "{@animal.title} can eat from the {@vessel.name}."
    :out_of_reach => "{@animal.title} can’t reach into the {@vessel.name}."
    :too_shallow => "{@animal.title} can’t drink from the {@vessel.name}. The soup is too shallow."
  }

  <div class="fitting-room">
    <figure>
      <svg viewBox="-40 30 320 280" aria-hidden="true">
        <Diner
          key={(@animal, @vessel)}
          animal={@animal}
          vessel={@vessel}
          food={@food}
          mood={if @outcome == :eats { :happy } else { :troubled }}
          is_eating={true}
        />
      </svg>
      <figcaption role="status">{@caption}</figcaption>
    </figure>
    <div class="stack">
      <AnimalPicker label="Diner" chosen={@animal} on.choose={@animal = value}/>
      <VesselPicker
        diner={@animal}
        vessels={Vessel.all}
        food={@food}
        chosen={@vessel}
        on.choose={@vessel = value}
      />
      <div class="segmented" role="group" aria-label="Food">
        <button aria-pressed={@is_soup} on.click={@is_soup = true}>"Soup"</button>
        <button aria-pressed={not @is_soup} on.click={@is_soup = false}>"Morsels"</button>
      </div>
    </div>
  </div>
}
