// What guests remember, and how they judge a difficulty by it.
import ./animals { Animal }
import ./occasions { Occasion }
import ./troubles { Place, Trouble }

// How word of a trouble came the player's way. A guest goes by `guest_remembers`, which isn't
// always the truth: a letter may lie unopened, and the Magpie gossips behind their back.
pub table Source | guest_remembers: Bool {
  watched        | true
  confided       | true
  letter         | true
  gossip         | false
  asked          | true
}

pub data Memory { animal: Animal, trouble: Trouble, source: Source, occasion: Occasion }

pub fn Memory.foretells(self, animal: Animal, trouble: Trouble) -> Bool {
  @animal == animal and @trouble.warns_of(trouble)
}

// An offended guest can always point to the memory that should have warned their host.
pub type Reaction =
  | delighted
  | content
  | forgiving(trouble: Trouble)
  | offended(trouble: Trouble, warning: Memory)

// Whether this memory makes the guest believe that the host knew about this difficulty.
pub spec fn is_grounds(memory: Memory, place: Place, trouble: Trouble) -> Bool {
  place.suffers(trouble)
    and memory.animal == place.animal
    and memory.source is :watched | :confided | :letter | :asked
    and memory.trouble.warns_of(trouble)
}

pub fn judge(place: Place, memories: [Memory]) -> Reaction {
  claim match result {
    :offended(trouble, warning) => memories.has(warning) and is_grounds(warning, place, trouble)
    :forgiving(trouble) => place.suffers(trouble)
    :delighted | :content => every trouble: Trouble { not place.suffers(trouble) }
  }

  claim if result is :delighted | :content {
    (result is :delighted) == (place.food.flavor == place.animal.loves)
  }

  // Apparent spite is never overlooked.
  claim result is :offended(_, _) or every trouble: Trouble {
    every memory in memories { not is_grounds(memory, place, trouble) }
  }

  troubles = place.troubles()
  for trouble in troubles {
    found =
      memories.first_where(it => it.source.guest_remembers and it.foretells(place.animal, trouble))
    if found is some(warning) { return :offended(trouble, warning) }
  }

  if troubles.first() is some(worst) { return :forgiving(worst) }
  if place.food.flavor == place.animal.loves { :delighted } else { :content }
}

// A host isn't blamed for what happened to someone else, or for what was whispered in secret.
pub proof fn ignorance_is_forgiven(place: Place, memories: [Memory]) {
  require memories.all(it => it.animal != place.animal or it.source == :gossip)
  claim judge(place, memories) is not :offended(_, _)
}

// How one guest fared at one of the player's dinners. `known` is the truth of the matter:
// those of its troubles that the player really had learned of.
pub data Helping { occasion: Occasion, place: Place, reaction: Reaction, known: List<Trouble> }

pub fn Helping.host_knew(self) -> Bool { not @known.is_empty() }

pub fn Helping.is_grievance(self) -> Bool { @reaction is :offended(_, _) }

// Whether the guest forgave a trouble that the host secretly knew about.
pub fn Helping.is_sly(self) -> Bool { @reaction is :forgiving(_) and @host_knew() }

// The letter that an offended guest throws in the host's face, which gives away what it said.
pub fn Helping.quoted_letter(self) -> Occasion? {
  :offended(_, warning) = @reaction else return none
  if warning.source == :letter { warning.occasion } else { none }
}
