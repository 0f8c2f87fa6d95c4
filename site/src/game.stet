// The tale that's being played. Only the moves are saved, and everything else is replayed from
// them, so no saved text can produce a tale that breaks the rules.
import json { Json }
import storage
import ./rules/animals { Animal }
import ./rules/tale { Move, Tale }

data Saved { hero: Animal? = none, moves: List<Move> = [] }
Saved is Json

fn Saved.tale(self) -> Tale? { Tale.replay(try @hero, @moves) }

live saved = storage.slot("tale", Saved {})
pub live tale = @saved.value.tale()

pub fn begin(hero: Animal) { @saved.set(Saved { hero }) }

pub fn start_over() { @saved.set(Saved {}) }

// A move that doesn't fit is dropped, as when a button is pressed twice or another tab has moved
// on.
pub fn play(move: Move) {
  @saved.change(it => if it.tale() is some(latest) and latest.allows(move) { it.moves.push(move) })
}
