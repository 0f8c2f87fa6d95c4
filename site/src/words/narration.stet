// What the storyteller says.
import ../rules/occasions { Occasion }

// "Stork", "Stork and Hare", or "Stork, Hare and Bear".
pub fn listed(names: [Text]) -> Text {
  last = names.last() else return ""
  if names.size == 1 { last } else { "{names[..names.size - 1].join(", ")} and {last}" }
}

expect listed(["a"]) == "a" and listed(["a", "b", "c"]) == "a, b and c"

pub table opening(occasion: Occasion) -> Str {
  :housewarming => "You have never met your guests. Look hard at their mouths, and make your best guess."
  :may_day      => "The blossom is out, and a wren has nested in your bowl."
  :midsummer    => "The ants have carried off your plate, and the jug went with it."
  :harvest      => "Your bowl is full of windfalls, and your jar is full of jam."
  :midwinter    => "The frost has cracked your plate and your jar. It’s the last dinner of the year."
}
