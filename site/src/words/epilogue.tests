import ../rules/moral { regard }
import ../rules/occasions { Occasion, neighbors }
import ../years/generated { Evening, finished_tale }

const regards: List<Regard> = Occasion.all.map(it => Regard.aggrieved(it))
  + [:wronged, :reconciled, :word_kept, :trusting, :even, :deceived, :fond]

test "no two animals ever have the same last words" {
  words = Animal.all.flat_map(animal => regards.map(it => last_word(animal, it)))
  expect Set.of(words).size == words.size
}

test "last words that speak of getting even, or of an apology, are true of the latest grievance" (
  hero: Animal,
  evenings: [Evening; 5],
) {
  // A host who was wrongly accused would speak of that instead.
  tale = finished_tale(hero, evenings.map(it => Evening { ..it, accuses: false }))
  for animal in neighbors(hero) {
    words = last_word(animal, regard(tale, animal))
    theirs = tale.helpings.filter(it => it.place.animal == animal)
    latest = theirs.last_where(it => it.is_grievance())
    since = theirs.filter(it => latest is some(last) and Int(it.occasion) > Int(last.occasion))
    said_sorry = tale.apologies.any(it => it.guest == animal and it.occasion == latest?.occasion)
    was_repaid = latest is not none and tale.visits.any(it => it.repays == latest)
    is_settled = not words.contains("haven’t forgotten")
    expect words.contains(" even")
      == (is_settled and was_repaid and not since.any(it => it.reaction is :delighted))
    expect words.contains("your word") == (is_settled and said_sorry and not since.is_empty())
    expect words.contains("trust") == (is_settled and said_sorry and since.is_empty())
  }
}
