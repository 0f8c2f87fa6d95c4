import icons { Icon }
import ../art/thumbnails { FoodThumbnail, Portrait, VesselThumbnail }
import ../rules/animals { Animal }
import ../rules/things { Food, Seat, Vessel }
import ../rules/troubles { Topic }

pub view AnimalPicker(label: Str, chosen: Animal, on.choose: Animal) {
  <div class="picker animals" role="group" aria-label={label}>
    for animal in Animal.all {
      <button class="plain" aria-pressed={animal == chosen} on.click={on.choose(animal)}>
        <Portrait animal={animal} mood={if animal == chosen { :happy } else { :calm }}/>
        {animal.title}
      </button>
    }
  </div>
}

pub view VesselPicker(
  diner: Animal,
  vessels: [Vessel],
  food: Food?,
  chosen: Vessel?,
  on.choose: Vessel,
) {
  <div class="picker vessels" role="group" aria-label="Vessel for {diner.title}">
    for vessel in vessels {
      <button
        class="plain"
        aria-label="{vessel.name} for {diner.title}"
        aria-pressed={chosen == vessel}
        on.click={on.choose(vessel)}
      >
        <VesselThumbnail vessel={vessel} food={food}/>
        {vessel.name}
      </button>
    }
  </div>
}

pub view FoodPicker(foods: [Food], chosen: Food?, on.choose: Food) {
  <div class="picker foods" role="group" aria-label="Food">
    for food in foods {
      <button class="plain" aria-pressed={chosen == food} on.click={on.choose(food)}>
        <FoodThumbnail food={food}/>
        {food.label}
      </button>
    }
  </div>
}

pub view SeatPicker(diner: Animal, chosen: Seat, on.choose: Seat) {
  <div class="picker seats" role="group" aria-label="Seat for {diner.title}">
    for seat in Seat.all {
      label = "Seat {diner.title} {seat.label}"
      <button
        class="plain"
        aria-label={label}
        data-tip={label}
        aria-pressed={chosen == seat}
        on.click={on.choose(seat)}
      >
        match seat {
          :fire => <Icon name={icons.flame}/>
          :lantern => <Icon name={icons.lamp_ceiling}/>
          :window => <Icon name={icons.wind}/>
        }
      </button>
    }
  </div>
}

// Each button finishes the sentence that `lead` begins.
pub view TopicPicker(lead: Str, on.choose: Topic) {
  <div class="topics" role="group" aria-label={lead}>
    <span>{lead}</span>
    <div>
      for topic in Topic.all {
        <button class="small" aria-label="{lead} {topic.name}" on.click={on.choose(topic)}>
          {topic.name}
        </button>
      }
    </div>
  </div>
}
