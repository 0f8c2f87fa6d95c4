import ../years/generated { Evening, attempts }
import ./notebook { fate_of_apology, known_troubles }

// Opens the letters that the check cites, as the page does.
fn check(edit tale: Tale, setting: Setting) -> List<Offense> {
  found = offenses(tale, setting)
  for offense in found {
    if offense.is_unread { expect tale.play(:open_letter(offense.warning.occasion)) }
  }

  found
}

fn check_and_serve(edit tale: Tale, setting: Setting) {
  found = check(edit tale, setting)
  expect check(edit tale, setting) == found.map(it => Offense { ..it, is_unread: false })
  for offense in found {
    expect known_troubles(tale, offense.guest).any(it => it.trouble == offense.warning.trouble)
  }

  expect tale.play(:serve(setting))
  insulted = tale.dinner(tale.occasion).filter(it => it.is_grievance())
  expect found.map(it => it.guest) == insulted.map(it => it.place.animal)
  for i, offense in found {
    expect insulted[i].reaction == :offended(offense.trouble, offense.warning)
    expect insulted[i].known.has(offense.trouble)
    expect offense.breaks_word == tale.helpings.any(
      it => it.place.animal == offense.guest
        and fate_of_apology(tale, it) == some(:broken(tale.occasion))
    )
  }
}

test "a check foretells the dinner, and tells of nothing that isn't then in the notes" (
  hero: Animal,
  evenings: [Evening; 5],
) {
  var tale = Tale(hero)
  for move in attempts(hero, evenings.map(it => it.careless())) {
    match move {
      :serve(setting) => check_and_serve(edit tale, setting)
      :ask(_, _) => expect tale.play(move)
      else => _ = tale.play(move)
    }
  }

  expect tale.stage == :over
}
