import ../art/thumbnails { Portrait, VesselThumbnail }
import ../rules/animals { Animal }
import ../rules/things { Food, Vessel }

pub view AnimalPicker(label: Str, chosen: Animal, on.choose: Animal) {
  <div class="picker animals" role="group" aria-label={label}>
    for animal in Animal.all {
      <button class="plain" aria-pressed={animal == chosen} on.click={on.choose(animal)}>
        <Portrait animal={animal} mood={if animal == chosen { :happy } else { :calm }}/>
        {animal.title}
      </button>
    }
  </div>
}

pub view VesselPicker(
  diner: Animal,
  vessels: [Vessel],
  food: Food?,
  chosen: Vessel?,
  on.choose: Vessel,
) {
  <div class="picker vessels" role="group" aria-label="Vessel for {diner.title}">
    for vessel in vessels {
      <button
        class="plain"
        aria-label="{vessel.name} for {diner.title}"
        aria-pressed={chosen == vessel}
        on.click={on.choose(vessel)}
      >
        <VesselThumbnail vessel={vessel} food={food}/>
        {vessel.name}
      </button>
    }
  </div>
}
