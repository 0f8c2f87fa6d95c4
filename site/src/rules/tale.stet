// The whole tale so far, and the moves that carry it on. No move can break a claim on `Tale`.
//
// Those claims are in groups. The first two are the brief's rules on offense and on repayment, and
// the others fill them out. The brief's other rule, on who can eat, is claimed in eating.stet.
import ./animals { Animal }
import ./apologies { Apology, is_behind }
import ./judging { Helping, Memory, Source, is_grounds, judge }
import ./news { fresh_news, news_before }
import ./occasions { Occasion }
import ./setting { Setting }
import ./troubles { Place, Topic, Trouble, is_about, is_true_of, need }
import ./visits { Telling, Visit, ignores_a_telling, is_in_kind, next_visit, repeats_a_mistake }

// Each occasion goes through the first four of these.
pub type Stage = laying | dining | visiting | parting | over

// What the player says at a neighbor's table. Thanks are for when nothing was wrong.
pub type Answer = accident | insult | thanks

pub type Move =
  | open_letter(Occasion)
  | serve(Setting)
  | go_visiting
  | answer(Answer)
  | go_home
  | ask(guest: Animal, topic: Topic)
  | apologize(guest: Animal)
  | tell(Topic)

pub type Tale {
  pub readonly hero: Animal,
  pub readonly occasion: Occasion = :housewarming,
  pub readonly stage: Stage = :laying,
  pub readonly memories: List<Memory> = [],
  pub readonly opened_letters: List<Occasion> = [],  // One that's been quoted counts as opened.
  pub readonly helpings: List<Helping> = [],
  pub readonly visits: List<Visit> = [],
  pub readonly answers: List<Answer> = [],  // These are in the order of the visits.
  pub readonly apologies: List<Apology> = [],
  pub readonly tellings: List<Telling> = [],
}
  // --- The brief's rule on offense ---
  //
  // A guest takes offense only at a difficulty that they believe you knew about. So it's a real
  // one, and they remember that the player was warned of it before that dinner was served.
  claim every helping in @helpings {
    if helping.reaction is :offended(trouble, warning) {
      @memories.has(warning)
        and is_grounds(warning, helping.place, trouble)
        and came_before(warning, helping.occasion)
    }
  }

  // A guest who has such grounds always takes offense.
  claim every helping in @helpings {
    every memory in @memories {
      if gave_notice(memory, helping) and memory.source != :gossip {
        helping.reaction is :offended(_, _)
      }
    }
  }

  // --- The brief's rule on repayment ---
  //
  // Each grievance is repaid at most once, so no guest gets even twice for the same dinner.
  claim every later in 0..@visits.size {
    every earlier in 0..later {
      if (@visits[earlier].repays, @visits[later].repays) is (some(first), some(second)) {
        first.occasion != second.occasion or first.place.animal != second.place.animal
      }
    }
  }

  // Each repayment names the dinner behind it, at which that very host really took offense.
  claim every visit in @visits {
    if visit.repays is some(grievance) {
      @helpings.has(grievance)
        and grievance.reaction is :offended(_, _)
        and grievance.place.animal == visit.host
    }
  }

  // --- What guests feel and remember ---
  //
  // A guest is pleased just if nothing is wrong, and delighted just if it's their favorite too.
  claim every helping in @helpings {
    match helping.reaction {
      :forgiving(trouble) | :offended(trouble, _) => helping.place.suffers(trouble)
      :content | :delighted => every trouble: Trouble { not helping.place.suffers(trouble) }
        and (helping.reaction is :delighted)
          == (helping.place.food.flavor == helping.place.animal.loves)
    }
  }

  // A guest remembers being watched only in a struggle that really happened at that dinner.
  claim every memory in @memories {
    if memory.source == :watched { @helpings.any(it => was_seen_at(memory, it)) }
  }

  // No struggle is forgotten.
  claim every helping in @helpings {
    every trouble: Trouble {
      if helping.place.suffers(trouble) {
        @memories.has(Memory {
          animal: helping.place.animal,
          trouble,
          source: :watched,
          occasion: helping.occasion,
        })
      }
    }
  }

  // Whatever the player is told about an animal is true, even by the Magpie.
  claim every memory in @memories {
    memory.source == :watched or is_true_of(memory.trouble, memory.animal)
  }

  // A guest remembers confiding only at their own table, as a host who meant well and wasn't
  // accused.
  claim every memory in @memories {
    if memory.source == :confided {
      spec at = Int(memory.occasion)
      at < @answers.size
        and at < @visits.size
        and @visits[at].host == memory.animal
        and @visits[at].repays is none
        and @answers[at] != :insult
    }
  }

  // An occasion has at most one letter, one rumor, one question and one confidence.
  claim every later in 0..@memories.size {
    every earlier in 0..later {
      @memories[later].source == :watched
        or @memories[earlier].source != @memories[later].source
        or @memories[earlier].occasion != @memories[later].occasion
    }
  }

  // --- What the player really knew, which the moral goes by ---
  //
  // The player is held to have known only what had reached them before that dinner.
  claim every helping in @helpings {
    if helping.host_knew() {
      @memories.any(it => gave_notice(it, helping) and not is_sealed(it, @opened_letters))
    }
  }

  // However long ago they saw or heard it, they still knew. Only a letter can have been missed.
  claim every helping in @helpings {
    every memory in @memories {
      if gave_notice(memory, helping) and memory.source != :letter { helping.host_knew() }
    }
  }

  // A guest blames the player for what they didn't know only over a letter.
  claim every helping in @helpings {
    if helping.reaction is :offended(trouble, warning) {
      helping.known.has(trouble) or warning.source == :letter
    }
  }

  // An offended guest tells the player the warning that they missed, so from then on it's known.
  claim every scolding in @helpings {
    if scolding.reaction is :offended(_, warning) {
      not is_sealed(warning, @opened_letters) and every later in @helpings {
        if Int(scolding.occasion) < Int(later.occasion) and warns_against(warning, later.place) {
          later.host_knew()
        }
      }
    }
  }

  // --- The line of grievances, and apologies ---
  //
  // A grievance that's repaid was still owed, and it's repaid in kind.
  claim every i, visit in @visits {
    if visit.repays is some(grievance) {
      was_owed(grievance, i, @helpings, @visits, @apologies)
        and grievance.reaction is :offended(trouble, _)
        and is_in_kind(visit.place, trouble)
    }
  }

  // While anything is owed, every visit is a repayment, and none passes over a grievance that's
  // ahead in the line.
  claim every i, visit in @visits {
    every helping in @helpings {
      if was_owed(helping, i, @helpings, @visits, @apologies) {
        visit.repays is some(grievance) and not is_behind(grievance, helping, @apologies)
      }
    }
  }

  // An apology is for offense that was really taken, and waits for that guest's next dinner.
  claim every apology in @apologies {
    @helpings.any(it => apology.covers(it) and it.reaction is :offended(_, _))
      and apology.due == apology.occasion.next_with(apology.guest, @hero)
  }

  // There's at most one apology after each dinner, and each neighbor hears at most one.
  claim every later in 0..@apologies.size {
    every earlier in 0..later {
      @apologies[earlier].occasion != @apologies[later].occasion
        and @apologies[earlier].guest != @apologies[later].guest
    }
  }

  // Nobody is repaid for what they've said sorry for, unless they had broken their word by then.
  claim every visit in @visits {
    every apology in @apologies {
      if visit.repays is some(grievance)
          and (grievance.place.animal, grievance.occasion) == (apology.guest, apology.occasion) {
        was_broken_by(apology, Int(visit.occasion), @helpings)
      }
    }
  }

  // --- Hosts who mean well, and what they're told ---
  //
  // A host with nothing to repay never causes a trouble that they could have foreseen.
  claim every later in 0..@visits.size {
    every earlier in 0..later {
      @visits[later].repays is not none or not repeats_a_mistake(@visits[earlier], @visits[later])
    }
  }

  // Nor one that they were told of, as the host or the witness of an earlier visit.
  claim every later in 0..@visits.size {
    every earlier in 0..later {
      every telling in @tellings {
        @visits[later].repays is not none
          or not ignores_a_telling(telling, @visits[earlier], @visits[later])
      }
    }
  }

  // The player tells only the truth, after answering, and at any visit but the last.
  claim every telling in @tellings {
    is_true_of(telling.need, @hero)
      and Int(telling.occasion) < @answers.size
      and telling.occasion != :midwinter
  }

  // The player tells of at most one need at each visit.
  claim every later in 0..@tellings.size {
    every earlier in 0..later { @tellings[earlier].occasion != @tellings[later].occasion }
  }

  // --- The order of events, which the proofs of the other claims lean on ---
  //
  // Each dinner is followed by one visit and one answer, so its position in the year finds them.
  claim @visits.size == Int(@occasion) + (if @stage is :laying | :dining { 0 } else { 1 })
  claim @answers.size == Int(@occasion) + (if @stage is :parting | :over { 1 } else { 0 })
  claim every i, visit in @visits { Int(visit.occasion) == i and visit.place.animal == @hero }
  claim @stage != :over or @occasion == :midwinter

  // The helpings are in the order of their dinners, and nobody has two at one dinner.
  claim every later in 0..@helpings.size {
    every earlier in 0..later {
      Int(@helpings[earlier].occasion) < Int(@helpings[later].occasion)
        or (@helpings[earlier].occasion == @helpings[later].occasion
          and @helpings[earlier].place.animal != @helpings[later].place.animal)
    }
  }

  // Nobody remembers the future, or has dined in it.
  claim every helping in @helpings {
    Int(helping.occasion) < Int(@occasion) or (helping.occasion == @occasion and @stage != :laying)
  }
  claim every memory in @memories {
    Int(memory.occasion) <= Int(@occasion) and (@stage != :laying or came_before(memory, @occasion))
  }

  // What has happened is never rewritten.
  claim every method {
    @hero == old @hero
      and extends(@memories, old @memories)
      and extends(@helpings, old @helpings)
      and extends(@visits, old @visits)
      and extends(@answers, old @answers)
      and extends(@apologies, old @apologies)
      and extends(@tellings, old @tellings)
  }

spec fn extends<T: Equal>(now: [T], before: [T]) -> Bool {
  before.size <= now.size and now[..before.size] == before
}

// Letters, gossip and questions come ahead of their occasion's dinner, and the rest comes during or
// after it.
spec fn came_before(memory: Memory, dinner: Occasion) -> Bool {
  Int(memory.occasion) < Int(dinner)
    or (memory.occasion == dinner and memory.source is :letter | :gossip | :asked)
}

spec fn warns_against(memory: Memory, place: Place) -> Bool {
  memory.animal == place.animal
    and any trouble: Trouble { place.suffers(trouble) and memory.trouble.warns_of(trouble) }
}

// Whether this memory is from before the helping was served, and warns of something wrong with it.
pub spec fn gave_notice(memory: Memory, helping: Helping) -> Bool {
  came_before(memory, helping.occasion) and warns_against(memory, helping.place)
}

pub spec fn is_sealed(memory: Memory, opened_letters: [Occasion]) -> Bool {
  memory.source == :letter and not opened_letters.has(memory.occasion)
}

// Whether this is wrong with the place, and the player has learned something that warns of it.
spec fn was_warned(place: Place, trouble: Trouble, memories: [Memory], opened: [Occasion]) -> Bool {
  place.suffers(trouble)
    and memories.any(
      it => it.animal == place.animal and it.trouble.warns_of(trouble) and not is_sealed(it, opened)
    )
}

// Whether a guest had taken offense by the time of this visit, and had neither got even nor been
// delighted since, nor had an apology that still stood.
spec fn was_owed(
  helping: Helping,
  visit: Int,
  helpings: [Helping],
  visits: [Visit],
  apologies: [Apology],
) -> Bool {
  helping.reaction is :offended(_, _)
    and Int(helping.occasion) <= visit
    and every i, earlier in visits { i >= visit or earlier.repays != helping }
    and every treat in helpings {
      if treat.place.animal == helping.place.animal and treat.reaction is :delighted {
        not (Int(helping.occasion) < Int(treat.occasion) <= visit)
      }
    }
    and every apology in apologies {
      if apology.covers(helping) { was_broken_by(apology, visit, helpings) }
    }
}

// Whether the guest had come to the dinner that they were waiting for, and taken offense again.
spec fn was_broken_by(apology: Apology, visit: Int, helpings: [Helping]) -> Bool {
  any again in helpings {
    again.place.animal == apology.guest
      and apology.due == again.occasion
      and Int(again.occasion) <= visit
      and again.reaction is :offended(_, _)
  }
}

spec fn was_seen_at(memory: Memory, helping: Helping) -> Bool {
  helping.occasion == memory.occasion
    and helping.place.animal == memory.animal
    and helping.place.suffers(memory.trouble)
}

pub fn Tale.new(hero: Animal) -> Tale { Tale { hero } }

pub fn Tale.replay(hero: Animal, moves: [Move]) -> Tale {
  var tale = Tale(hero)
  for move in moves { _ = tale.play(move) }
  tale
}

// Returns false for a move that's out of turn or against the rules.
pub fn Tale.play(edit self, move: Move) -> Bool {
  claim result == (old self).allows(move)
  claim result or identical(self, old self)

  // Guests are served what the player laid, and only the player gives an answer.
  claim @helpings[(old @helpings.size)..].map(it => it.place)
    == if result and move is :serve(setting) { setting.places() } else { [] }
  claim @answers
    == if result and move is :answer(answer) { old @answers + [answer] } else { old @answers }

  // Each guest is judged by what they remembered as they sat down, which a check relies on.
  claim every i in (old @helpings.size)..@helpings.size {
    @helpings[i].reaction == judge(@helpings[i].place, old @memories)
  }

  // Only the player says sorry, and it's for the dinner that's just been served.
  claim @apologies[(old @apologies.size)..].map(it => (it.guest, it.occasion))
    == if result and move is :apologize(guest) { [(guest, @occasion)] } else { [] }

  // The table is told just what the player chose to tell it.
  claim @tellings[(old @tellings.size)..].map(it => (it.occasion, it.need))
    == if result and move is :tell(topic) { [(@occasion, need(@hero, topic))] } else { [] }

  // A guest remembers answering just when they're asked, and the answer is to that question.
  claim if result and move is :ask(guest, topic) {
    @memories.size == (old @memories).size + 1
      and @memories.last() is some(heard)
      and (heard.animal, heard.source, heard.occasion) == (guest, Source.asked, @occasion)
      and is_about(heard.trouble, topic)
  } else {
    @memories[(old @memories.size)..].all(it => it.source != :asked)
  }

  // A letter stays sealed until the player opens it, by hand or by a check that cites it, or an
  // offended guest quotes it.
  claim every letter: Occasion {
    @opened_letters.has(letter)
      == ((old @opened_letters).has(letter)
        or (result and move == :open_letter(letter))
        or @helpings[(old @helpings.size)..].any(
          it => it.reaction is :offended(_, warning)
            and warning.source == :letter
            and warning.occasion == letter
        ))
  }

  // A letter counts as known just if it was open when dinner was served.
  claim every i in (old @helpings.size)..@helpings.size {
    @helpings[i].host_knew() == (old @memories).any(
      it => gave_notice(it, @helpings[i]) and not is_sealed(it, old @opened_letters)
    )
  }

  // The same goes for each trouble by itself, which is what the storyteller tells of.
  claim every i in (old @helpings.size)..@helpings.size {
    every trouble: Trouble {
      @helpings[i].known.has(trouble)
        == was_warned(@helpings[i].place, trouble, old @memories, old @opened_letters)
    }
  }

  if not @allows(move) { return false }
  match move {
    :open_letter(occasion) => @opened_letters.push(occasion)
    :serve(setting) => @serve(setting.places())
    :go_visiting => @go_visiting()
    :answer(answer) => @answer(answer)
    :go_home => @go_home()
    :ask(guest, topic) => @memories.push(Memory {
      animal: guest,
      trouble: need(guest, topic),
      source: :asked,
      occasion: @occasion,
    })
    :apologize(guest) => @apologize(guest)
    :tell(topic) => @tellings.push(Telling { occasion: @occasion, need: need(@hero, topic) })
  }

  true
}

pub fn Tale.allows(self, move: Move) -> Bool {
  match move {
    :open_letter(occasion) => @memories.any(it => it.occasion == occasion and not @has_learned(it))
    :serve(setting) => @stage == :laying and setting.is_allowed(@hero, @occasion)
    :go_visiting => @stage == :dining
    :answer(answer) => {
      visit = @visits.last() else return false
      @stage == :visiting and (answer == :thanks) == visit.place.troubles().is_empty()
    }
    :go_home => @stage == :parting
    :ask(guest, _) =>
      @stage == :laying and @occasion.guests(@hero).has(guest) and @heard(:asked) is none
    :apologize(guest) => @stage == :dining
      and @dinner(@occasion).any(it => it.place.animal == guest and it.is_grievance())
      and not @apologies.any(it => it.guest == guest or it.occasion == @occasion)
    :tell(_) => @stage == :parting and @occasion != :midwinter and @told() is none
  }
}

// The player has learned all that they've seen or heard, but not what's in a sealed letter.
pub fn Tale.has_learned(self, memory: Memory) -> Bool {
  claim result == not is_sealed(memory, @opened_letters)

  memory.source != :letter or @opened_letters.has(memory.occasion)
}

// What has come the player's way like this on the present occasion.
pub fn Tale.heard(self, source: Source) -> Memory? {
  @memories.first_where(it => it.source == source and it.occasion == @occasion)
}

// What the player has told the table at the present visit.
pub fn Tale.told(self) -> Trouble? { @tellings.first_where(it => it.occasion == @occasion)?.need }

// The one apology that this neighbor has heard.
pub fn Tale.apology_to(self, animal: Animal) -> Apology? {
  @apologies.first_where(it => it.guest == animal)
}

// Until the player has answered a host, they don't know whether that visit repaid anything.
pub fn Tale.answered_visits(self) -> [Visit] { @visits[..@answers.size] }

// All that a host can go by. What they see or are told at their own visit comes too late for it.
pub fn Tale.visits_before(self, visit: Visit) -> List<Visit> {
  @visits.filter(it => Int(it.occasion) < Int(visit.occasion))
}

pub fn Tale.dinner(self, occasion: Occasion) -> List<Helping> {
  @helpings.filter(it => it.occasion == occasion)
}

fn Tale.serve(edit self, places: [Place]) {
  proved require @stage == :laying
  proved require every later in 0..places.size {
    every earlier in 0..later { places[earlier].animal != places[later].animal }
  }

  // Every guest is judged by what they remembered as they sat down, and every struggle is
  // remembered. `play` and `Tale` say so too, but their proofs are much slower without these.
  claim every place in places {
    @helpings.any(
      it => it.occasion == @occasion
        and it.place == place
        and it.reaction == judge(place, old @memories)
    )
  }

  claim every place in places {
    every trouble in place.troubles() {
      @memories.has(Memory { animal: place.animal, trouble, source: :watched, occasion: @occasion })
    }
  }

  served = places.map(place => Helping {
    occasion: @occasion,
    place,
    reaction: judge(place, @memories),
    known: @foreseen(place),
  })

  // The two `prove` steps add no rule. The proofs of the claims on `Tale` need them.
  prove every helping in served {
    if helping.reaction is :offended(trouble, warning) {
      helping.known.has(trouble) or is_sealed(warning, @opened_letters)
    }
  }

  struggles = places.flat_map(place => struggles_at(place, @occasion))
  prove every struggle in struggles { served.any(it => was_seen_at(struggle, it)) }
  @opened_letters.append(served.filter_map(it => it.quoted_letter()))
  @helpings.append(served)
  @memories.append(struggles)
  @stage = :dining
}

// What the player has learned is wrong with this place.
fn Tale.foreseen(self, place: Place) -> List<Trouble> {
  // The first claim follows from the second, but the proof of `serve` needs it spelled out.
  claim result.is_empty()
    != @memories.any(it => warns_against(it, place) and not is_sealed(it, @opened_letters))
  claim every trouble: Trouble {
    result.has(trouble) == was_warned(place, trouble, @memories, @opened_letters)
  }

  place.troubles().filter(
    trouble => @memories.any(it => @has_learned(it) and it.foretells(place.animal, trouble))
  )
}

fn struggles_at(place: Place, occasion: Occasion) -> List<Memory> {
  place.troubles()
    .map(trouble => Memory { animal: place.animal, trouble, source: :watched, occasion })
}

fn Tale.apologize(edit self, guest: Animal) {
  proved require @allows(:apologize(guest))

  @apologies.push(Apology { guest, occasion: @occasion, due: @occasion.next_with(guest, @hero) })
}

fn Tale.go_visiting(edit self) {
  proved require @stage == :dining

  @visits.push(next_visit(@hero, @occasion, @helpings, @visits, @apologies, @tellings))
  @stage = :visiting
}

// A host who meant well, and wasn't accused, tells the player something about themselves.
fn Tale.answer(edit self, answer: Answer) {
  proved require @stage == :visiting

  @answers.push(answer)
  @stage = :parting
  visit = @visits.last() else return
  if visit.repays is not none or answer == :insult { return }
  if fresh_news([visit.host], :confided, @occasion, @memories) is some(news) {
    @memories.push(news)
  }
}

fn Tale.go_home(edit self) {
  proved require @stage == :parting

  next = Occasion.all.get(Int(@occasion) + 1) else {
    @stage = :over
    return
  }

  @memories.append(news_before(@hero, next, @memories))
  @occasion = next
  @stage = :laying
}
