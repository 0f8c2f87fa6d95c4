import ../rules/animals { Animal }
import ../rules/judging { Memory, Source }
import ../rules/notebook { known_troubles, sealed_letters }
import ../rules/troubles { Trouble }
import ../years/generated { Evening, steps }

table key_word(trouble: Trouble) -> Str {
  :out_of_reach(vessel) => vessel.name
  :too_shallow(vessel)  => vessel.name
  :distaste(flavor)     => flavor.name
  :discomfort(seat)     => seat.name
}

// The troubles that a listener would take the sentence with this opening to be about. One that
// doesn't say is about them all.
pub fn said_of(words: Str, opening: Str, troubles: [Trouble]) -> List<Trouble> {
  (_, some(rest)) = words.cut_text(opening) else return []
  (sentence, _) = rest.cut('.')
  troubles.filter(it => not sentence.starts_with(" about") or sentence.contains(key_word(it)))
}

fn expect_the_truth(helping: Helping, notes: [Memory], sealed: [Memory]) {
  (words, troubles) = (aside(helping) else "", helping.place.troubles())
  known = troubles.filter(trouble => notes.any(it => it.trouble.warns_of(trouble)))
  accused = said_of(words, "did know", troubles)
  excused = said_of(words, "didn’t know", troubles)
  expect accused.all(it => known.has(it)) and excused.all(it => not known.has(it))

  match helping.reaction {
    :offended(blamed, warning) if not known.has(blamed) => {
      expect excused.has(blamed) and sealed.has(warning)
      expect accused.is_empty() == known.is_empty()
    }
    :forgiving(_) => {
      rumors = notes.filter(it => it.source == :gossip)
      expect accused == known
        and known.all(trouble => rumors.any(it => it.trouble.warns_of(trouble)))
    }
    else => expect words == ""
  }
}

test "what the storyteller says that the player knew is what their notes said as they served" (
  hero: Animal,
  evenings: [Evening; 5],
) {
  for step in steps(hero, evenings.map(it => it.careless().silent())) {
    if step.move is not :serve(_) { continue }
    for helping in step.after.dinner(step.after.occasion) {
      guest = helping.place.animal
      expect_the_truth(
        helping,
        known_troubles(step.before, guest),
        sealed_letters(step.before, guest),
      )
    }
  }
}

test "a check names the trouble, and the warning even if that was of a milder one" {
  (source, how) = each(
    (Source.watched, "you watched Stork struggle with at your May Day Supper"),
    (Source.confided, "Stork told you of at their own table"),
    (Source.letter, "Stork wrote of in their May Day letter"),
    (Source.asked, "Stork told you of when you asked"),
  )
  (seen, link) = each(
    (Trouble.too_shallow(:plate), "which"),
    (Trouble.too_shallow(:bowl), "which is no better than the shallow soup in the bowl that"),
  )
  offense = Offense {
    guest: :stork,
    trouble: :too_shallow(:plate),
    warning: Memory { animal: :stork, trouble: seen, source, occasion: :may_day },
    is_unread: false,
    breaks_word: false,
  }

  expect forewarning(offense)
    == "Stork will take offense at the shallow soup on the plate, {link} {how}."
}
