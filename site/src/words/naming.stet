// What a trouble or a dish is called in the middle of a sentence.
import ../rules/things { Vessel }
import ../rules/troubles { Place, Trouble }

// A trouble has three names, which differ only for a hated food. This one is "the corn".
pub fn plain_name(trouble: Trouble) -> Text {
  match trouble {
    :out_of_reach(vessel) => "the {vessel.name}"
    :too_shallow(vessel) => "the shallow soup {served_in(vessel)}"
    :distaste(flavor) => "the {flavor.name}"
    :discomfort(seat) => "the {seat.name}"
  }
}

// "my dislike of corn", for a guest who speaks of their own trouble.
pub fn first_person_name(trouble: Trouble) -> Text {
  if trouble is :distaste(flavor) { "my dislike of {flavor.name}" } else { plain_name(trouble) }
}

// "corn", for the evidence, which speaks of a flavor and not of one dish.
pub fn bare_flavor_name(trouble: Trouble) -> Text {
  if trouble is :distaste(flavor) { flavor.name } else { plain_name(trouble) }
}

// "pea soup on the plate", or "pea soup in the jar".
pub fn dish(place: Place) -> Text { "{place.food.label} {served_in(place.vessel)}" }

pub fn served_in(vessel: Vessel) -> Text {
  "{if vessel == :plate { "on" } else { "in" }} the {vessel.name}"
}
