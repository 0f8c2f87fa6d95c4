// Plays whole years on the page, as a player who writes down all that they're shown. The diary is a
// plain model of the rules, which knows nothing but the words on the screen and the guest lists.
// Its `read_` steps take words off the screen, its `compare_` steps check them, and its `note_`
// steps write them down.
import random
import test_tabs { BrowserTab, css, open_blank_tab }
import ./evidence { reminder }
import ./playing { at_seat, check_table, go_on, lay_setting }
import ./rules/animals { Animal }
import ./rules/judging { Source }
import ./rules/occasions { Occasion }
import ./rules/setting { Setting }
import ./rules/things { Vessel }
import ./rules/troubles { Topic, Trouble }
import ./words/narration { said_of }
import ./words/speeches { dinner_names, trouble_in }
import ./years/generated { Evening, draw_table_choice }

with test_tabs

// A letter that's still sealed has no trouble.
data Heard { guest: Text, trouble: Trouble?, source: Source, dinner: Int }

// A grievance is `excused` while it waits on an apology, and once it's been let go for one.
type Mood = happy | forgiving | owed | repaid | made_up | excused
type Word = trusted | waiting(dinner: Int) | kept(dinner: Int) | broken(dinner: Int)

data Parting {
  guest: Text,
  dinner: Int,
  mood: Mood,
  host_knew: Bool,
  is_delighted: Bool,
  word: Word? = none,
}

// One of the player's own troubles, as a neighbor learned of it at `host`'s table.
data Lesson { neighbor: Text, trouble: Trouble, how: Text, host: Text }

data Diary {
  hero: Animal,
  dinner: Int = 0,
  heard: List<Heard> = [],
  partings: List<Parting> = [],
  has_wronged_a_host: Bool = false,
  lessons: List<Lesson> = [],
}

fn Diary.hear(edit self, guest: Str, trouble: Trouble?, source: Source) {
  @heard.push(Heard { guest, trouble, source, dinner: @dinner })
}

fn Diary.take_post(edit self, tab: BrowserTab, opens_letter: Bool) {
  envelopes = tab.texts(css(".envelope"))
  for label in envelopes {
    sender = label.replace("Open a letter from ", "")
    if opens_letter { tab.click(label) }
    @hear(sender, tab.texts(css(".letter")).first().map(it => trouble_in(it)), :letter)
  }

  for rumor in tab.texts(css(".gossip p")) {
    guest = Animal.all.first_where(it => rumor.contains("I overheard {it.title} say"))
      else panic("the rumor is about nobody")
    expect tab.has_text(css(".gossip small"), "counts toward the moral")
    @hear(guest.title, trouble_in(rumor), :gossip)
  }
}

fn Diary.ask(edit self, tab: BrowserTab, guest: Str, topic: Topic) {
  tab.click("Ask {guest} about {topic.name}")
  [answer] = tab.texts(css(".question")) else panic("there should be just one answer")
  @hear(guest, trouble_in(answer), :asked)
}

// What a check of the table said that a guest would do.
data Forecast { guest: Text, blamed: Trouble, breaks_word: Bool }

// Each line has to cite a warning that the player was shown, or else say that it opened a letter.
fn Diary.check(edit self, tab: BrowserTab) -> List<Forecast> {
  lines = check_table(tab)
  var forecasts = List<Forecast>()
  if lines == ["Nobody will take offense."] { return forecasts }
  expect not lines.is_empty()
  for line in lines {
    (guest, some(rest)) = line.cut_text(" will take offense at ") else panic("it names no guest")
    (name, some(reason)) = rest.cut(',') else panic("it gives no reason")
    (how, _) = reason.cut('.')
    blamed = trouble_named(name)
    warning = match how.cut_text("no better than ") {
      (_, some(milder)) => trouble_named(milder.cut_text(" that ").0)
      (_, none) => blamed
    }

    at = @heard.find_where(
      it => it.guest == guest and (it.trouble else warning) == warning and check_cites(how, it)
    ) else panic("“{line}” cites no warning")
    expect line.contains("still sealed") == (@heard[at].trouble is none)
    expect warning.warns_of(blamed)
    @heard[at].trouble = warning
    forecasts.push(Forecast { guest, blamed, breaks_word: line.contains("break your word") })
  }

  forecasts
}

fn trouble_named(name: Str) -> Trouble {
  :out_of_reach(Vessel.all.first_where(it => name == "the {it.name}") else return trouble_in(name))
}

fn check_cites(how: Str, warning: Heard) -> Bool {
  match warning.source {
    :watched => how.ends_with("struggle with at your {dinner_names[warning.dinner]}")
    :letter => how.ends_with("{Occasion.all[warning.dinner].short_title} letter")
    :confided => how.ends_with("at their own table")
    :asked => how.ends_with("when you asked")
    :gossip => false
  }
}

// What a check should have said, going by the dinner that's now on the screen.
fn outcome(tab: BrowserTab, guests: [Animal]) -> List<Forecast> {
  [1, 2, 3].filter(seat => at_seat(tab, seat, ".stamp") == ["Insult"]).map(seat => {
    troubles = at_seat(tab, seat, ".complaint").map(it => trouble_in(it))
    verdict = at_seat(tab, seat, ".verdict")[0].replace("!", ".")
    [blamed] = said_of(verdict, "And you knew", troubles) else panic("they should blame just one")
    Forecast {
      guest: guests[seat - 1].title,
      blamed,
      breaks_word: at_seat(tab, seat, ".word").any(it => it.contains("broke your word")),
    }
  })
}

// The positions of the partings that are owed. One that has come back is older than any other that
// joined the line that evening, so the sort leaves it ahead of them.
fn Diary.line(self) -> List<Int> {
  List
    .filled_by(@partings.size, i => i)
    .filter(i => @partings[i].mood == :owed)
    .sorted_by(i => if @partings[i].word is some(:broken(dinner)) {
      dinner
    } else {
      @partings[i].dinner
    })
}

fn Diary.apologize(edit self, tab: BrowserTab, choice: Int) {
  offended = @line().filter(i => @partings[i].dinner == @dinner)
  willing = offended.filter(
    i => not @partings.any(it => it.guest == @partings[i].guest and it.word is not none)
  )
  expect tab.texts(css(".apologies button"))
    == willing.map(i => "Apologize to {@partings[i].guest}")
  expect tab.count(css(".apologies p")) == offended.size - willing.size
  if willing.is_empty() { return }

  at = willing[choice % willing.size]
  guest = copy @partings[at].guest
  due = Occasion.all.find_where(
    it => Int(it) > @dinner and it.guests(@hero).any(animal => animal.title == guest)
  )
  go_on(tab, "Apologize to {guest}")
  expect tab.has_text(css(".apologies q"), due.map(it => Text(dinner_names[it])) else "on trust")
  @partings[at].mood = :excused
  @partings[at].word = if due is some(dinner) { Word.waiting(dinner) } else { Word.trusted }
}

// All that the screen says of one guest at the player's table.
data Scene {
  guest: Text,
  troubles: List<Trouble>,
  stamp: Text,
  verdict: Text,
  aside: Text,
  amends: List<Text>,
  word: Text,
}

fn read_scene(tab: BrowserTab, seat: Int, guest: Str) -> Scene {
  Scene {
    guest,
    troubles: at_seat(tab, seat, ".complaint").map(it => trouble_in(it)),
    stamp: at_seat(tab, seat, ".stamp")[0],
    verdict: at_seat(tab, seat, ".verdict")[0],
    aside: at_seat(tab, seat, ".truth").join(""),
    amends: at_seat(tab, seat, ".amends"),
    word: at_seat(tab, seat, ".word").join(""),
  }
}

fn Scene.mood(self) -> Mood {
  match @stamp[..] {
    "Insult" => :owed
    "Accident" => :forgiving
    else => :happy
  }
}

fn Scene.makes_up_for(self, parting: Parting) -> Bool {
  @stamp == "Delighted" and parting.guest == @guest and parting.mood == :owed
}

fn Heard.warns_of(self, guest: Str, trouble: Trouble) -> Bool {
  @guest == guest and @trouble is some(known) and known.warns_of(trouble)
}

// The guest's troubles that the player had been shown a warning of.
fn Diary.known_of(self, scene: Scene) -> List<Trouble> {
  scene.troubles.filter(trouble => @heard.any(it => it.warns_of(scene.guest, trouble)))
}

// The position of the parting whose apology this guest has come to judge.
fn Diary.apology_awaited_by(self, guest: Str) -> Int? {
  @partings.find_where(it => it.guest == guest and it.word is some(:waiting(_)))
}

fn Diary.watch_dinner(edit self, tab: BrowserTab, setting: Setting) {
  @compare_dishes(tab, setting)
  scenes = List.filled_by(3, i => read_scene(tab, i + 1, setting.guests[i].title))
  @compare_summary(tab, scenes)
  for scene in scenes { @watch_guest(scene) }
}

fn Diary.compare_dishes(self, tab: BrowserTab, setting: Setting) {
  expect tab.texts(css("h1")) == ["Your {dinner_names[@dinner]}"]
  for i, guest in setting.guests {
    card = at_seat(tab, i + 1, "h2")[0]
    expect card.starts_with("{guest.title} {setting.food.label}")
      and card.ends_with(setting.vessels[i].name)
  }
}

// There's a next time only if a guest who forgave is asked again.
fn Diary.compare_summary(self, tab: BrowserTab, scenes: [Scene]) {
  asked_again =
    Occasion.all[@dinner + 1..].flat_map(it => it.guests(@hero)).map(it => Text(it.title))
  expect tab.has_text(css(".summary"), "Next time")
    == (scenes.any(it => it.stamp == "Accident" and asked_again.has(it.guest))
      and not scenes.any(it => it.stamp == "Insult"))
}

fn Diary.watch_guest(edit self, scene: Scene) {
  @compare_verdict(scene)
  @compare_aside(scene)
  @compare_amends(scene)
  @compare_word(scene)
  @note_parting(scene)
  @note_troubles(scene)
}

// Offense rests on something that the player was shown, or on a letter that they left sealed.
fn Diary.compare_verdict(self, scene: Scene) {
  grounds = @heard.filter(
    it => it.source != :gossip and scene.troubles.any(now => it.warns_of(scene.guest, now))
  )
  sealed = @heard.filter(it => it.guest == scene.guest and it.trouble is none)
  expect (scene.mood() == :happy) == scene.troubles.is_empty()
  if scene.mood() == :owed {
    expect (grounds + sealed).any(it => cites(scene.verdict, it))
  } else {
    expect grounds == []
  }
}

// The storyteller speaks up just when the guest is wrong about what the player knew.
fn Diary.compare_aside(self, scene: Scene) {
  known = @known_of(scene)
  blamed = said_of(scene.verdict.replace("!", "."), "And you knew", scene.troubles)
  is_excused = blamed.any(it => not known.has(it))
  expect scene.aside.starts_with("You did know")
    == (scene.mood() == :forgiving and not known.is_empty())
  expect scene.aside.starts_with("You didn’t know") == is_excused
  expect said_of(scene.aside, "did know", scene.troubles)
    == if scene.mood() == :owed and not is_excused { [] } else { known }
}

// A delighted guest names each grudge that they drop.
fn Diary.compare_amends(self, scene: Scene) {
  expect scene.amends == @partings
    .filter(it => scene.makes_up_for(it))
    .map(it => "After this, let us forget all about your {dinner_names[it.dinner]}.")
}

// A guest who was waiting on an apology says whether the player has kept their word.
fn Diary.compare_word(self, scene: Scene) {
  match @apology_awaited_by(scene.guest) {
    none => expect scene.word == ""
    some(at) => {
      expect scene.word.contains("your {dinner_names[@partings[at].dinner]}")
      expect scene.word.contains(
        if scene.mood() == :owed { "broke your word" } else { "kept your word" }
      )
    }
  }
}

// This comes before `note_troubles`, since it goes by what was known as dinner was served.
fn Diary.note_parting(edit self, scene: Scene) {
  for edit parting in @partings {
    if scene.makes_up_for(parting) { parting.mood = :made_up }
  }

  if @apology_awaited_by(scene.guest) is some(at) {
    is_broken = scene.mood() == :owed
    @partings[at].word = if is_broken { Word.broken(@dinner) } else { Word.kept(@dinner) }
    if is_broken { @partings[at].mood = :owed }
  }

  @partings.push(Parting {
    guest: scene.guest,
    dinner: @dinner,
    mood: scene.mood(),
    host_knew: not @known_of(scene).is_empty(),
    is_delighted: scene.stamp == "Delighted",
  })
}

fn Diary.note_troubles(edit self, scene: Scene) {
  for trouble in scene.troubles { @hear(scene.guest, trouble, :watched) }

  // A guest who cites a sealed letter gives away what's in it.
  for edit heard in @heard {
    if heard.guest == scene.guest and heard.trouble is none and cites(scene.verdict, heard) {
      heard.trouble = written_about(scene.verdict)
    }
  }
}

// A vessel that's named with no word about its soup was out of reach.
fn written_about(verdict: Str) -> Trouble {
  (accusation, some(citation)) = verdict.cut('!') else panic("“{verdict}” has no reminder")
  naming = if citation.contains("about it before") { accusation } else { citation }
  vessel = Vessel.all.first_where(it => naming.contains("about the {it.name}"))
    else return trouble_in(naming)
  :out_of_reach(vessel)
}

fn cites(verdict: Str, warning: Heard) -> Bool {
  dinner = dinner_names[warning.dinner]
  match warning.source {
    :watched => verdict.contains("You watched me") and verdict.contains("at your {dinner}")
    :letter => verdict.contains("I wrote to you") and verdict.contains("before your {dinner}")
    :confided => verdict.contains("I told you") and verdict.contains("at my own table")
    :asked => verdict.contains("when you asked, before your {dinner}")
    :gossip => false
  }
}

// All that the screen says of a neighbor's table, before the player answers.
data Call { host: Text, witness: Text, troubles: List<Trouble>, evidence: List<Text> }

fn read_call(tab: BrowserTab) -> Call {
  Call {
    host: tab.texts(css("h1"))[0].replace("Dinner at ", "").replace("’s", ""),
    witness: tab.texts(css(".places .muted"))[0]
      .replace(" says nothing, and notices everything.", ""),
    troubles: tab.texts(css(".complaint")).map(it => trouble_in(it)),
    evidence: tab.texts(css(".evidence li")),
  }
}

fn Call.is_awkward(self) -> Bool { not @troubles.is_empty() }

fn Call.answer_button(self, accuses: Bool) -> Text {
  if not @is_awkward() { return "Thank {@host}" }
  if accuses { "An insult" } else { "An accident" }
}

// What the screen adds once they've answered.
data Reply { stamp: Text, words: Text, confidences: List<Trouble> }

fn read_reply(tab: BrowserTab) -> Reply {
  [stamp] = tab.texts(css(".stamp")) else panic("there should be just one stamp")
  Reply {
    stamp,
    words: tab.texts(css(".verdict"))[0],
    confidences: tab.texts(css(".confidence")).map(it => trouble_in(it)),
  }
}

fn Diary.pay_visit(edit self, tab: BrowserTab, evening: Evening) {
  call = read_call(tab)
  @compare_evidence(call)
  tab.click("Notebook")
  @compare_grudges(tab, next_visit: @dinner)
  tab.click("Close")

  tab.click(call.answer_button(evening.accuses))
  reply = read_reply(tab)
  @compare_repayment(call, reply)
  @compare_foresight(call, reply)
  @note_visit(call, reply, evening.accuses)
  @tell(tab, call, evening.tells)
}

fn Diary.compare_evidence(self, call: Call) {
  if call.is_awkward() {
    expect call.evidence == @evidence(call.host) + @knowledge(call.host) + [reminder]
  }
}

// The grievance at the head of the line is repaid by its own guest, who names its dinner.
fn Diary.compare_repayment(self, call: Call, reply: Reply) {
  match @line().first() {
    none => expect reply.stamp == if call.is_awkward() { "Accident" } else { "Content" }
    some(at) => {
      expect reply.stamp == "Insult" and call.host == @partings[at].guest and call.is_awkward()
      expect reply.words.contains("That is for your {dinner_names[@partings[at].dinner]},")
    }
  }
}

// Only a host who repays goes against a warning, and one who had none credits the Magpie.
fn Diary.compare_foresight(self, call: Call, reply: Reply) {
  repays = not @line().is_empty()
  was_warned = @lessons.any(
    it => it.neighbor == call.host and call.troubles.any(now => it.trouble.warns_of(now))
  )
  expect repays or not was_warned
  (_, secret) = reply.words.cut_text("The Magpie told me of your trouble with ")
  expect secret.map(it => trouble_named(it.cut('.').0))
    == if repays and not was_warned { call.troubles.first() } else { none }
}

fn Diary.note_visit(edit self, call: Call, reply: Reply, accuses: Bool) {
  if copy @line().first() is some(at) {
    @partings[at].mood = :repaid
  } else if call.is_awkward() and accuses {
    @has_wronged_a_host = true
  }

  for trouble in call.troubles { @teach(call, trouble, "saw") }
  for trouble in reply.confidences { @hear(call.host, trouble, :confided) }
}

fn Diary.tell(edit self, tab: BrowserTab, call: Call, tells: Topic?) {
  expect tab.count(css(".telling button")) == if @dinner < 4 { 3 } else { 0 }
  if @dinner < 4 and tells is some(topic) {
    go_on(tab, "Tell them about {topic.name}")
    @teach(call, trouble_in(tab.texts(css(".telling q"))[0]), "was told of")
  }
}

fn Diary.teach(edit self, call: Call, trouble: Trouble, how: Str) {
  for neighbor in [call.host, call.witness] {
    lesson = Lesson { neighbor, trouble, how, host: call.host }
    if not @lessons.has(lesson) { @lessons.push(lesson) }
  }
}

fn Diary.knowledge(self, host: Str) -> List<Text> {
  lines = @lessons.filter(it => it.neighbor == host).map(lesson => {
    name = match lesson.trouble {
      :out_of_reach(vessel) => "the {vessel.name}"
      :too_shallow(vessel) =>
        "the shallow soup {if vessel == :plate { "on" } else { "in" }} the {vessel.name}"
      :distaste(flavor) => flavor.name
      :discomfort(seat) => "the {seat.name}"
    }

    at = if lesson.host == host { "their own table" } else { "{lesson.host}’s" }
    "{host} {lesson.how} your trouble with {name} at {at}."
  })

  if not lines.is_empty() { return lines }
  ["{host} hadn’t seen any of your troubles, or been told of them by you."]
}

fn Diary.evidence(self, host: Str) -> List<Text> {
  lines = @partings.filter(it => it.guest == host).flat_map(it => @account_of(it))
  expect not lines.is_empty()
  lines
}

fn Diary.account_of(self, parting: Parting) -> List<Text> {
  guest = parting.guest
  was_delighted_since =
    @partings.any(it => it.guest == guest and it.dinner > parting.dinner and it.is_delighted)
  mood: Mood = if parting.mood == :excused and was_delighted_since {
    :made_up
  } else {
    parting.mood
  }

  leaving = "{guest} left your {dinner_names[parting.dinner]} {feeling(mood)}."
  word = parting.word else return [leaving]
  sequel = match word {
    :trusted => "and {guest} took it on trust"
    :waiting(dinner) => "and {guest} is waiting for your {dinner_names[dinner]}"
    :kept(dinner) => "and kept your word at your {dinner_names[dinner]}"
    :broken(dinner) => "but broke your word at your {dinner_names[dinner]}"
  }

  [leaving, "You made an apology for that, {sequel}."]
}

table feeling(mood: Mood) -> Str {
  :happy            => "happy"
  :forgiving        => "having forgiven you"
  :owed or :excused => "offended"
  :repaid           => "offended, and has repaid it"
  :made_up          => "offended, but you made up"
}

// The notebook has all that the player was shown, and nothing that they weren't.
fn Diary.compare_notebook(self, tab: BrowserTab) {
  tab.click("Notebook")
  for guest in tab.texts(css(".notebook-page h3")) {
    page = "dialog [aria-label='Notes on {guest}']"
    theirs = @heard.filter(it => it.guest == guest)
    notes = tab.texts(css("{page} .need"))
    expect notes.size == Set.of(theirs.filter_map(it => it.trouble)).size
    for note in notes {
      (fact, _) = note.cut_text(" That rules out")
      trouble = trouble_in(fact)
      expect theirs.any(it => it.trouble == trouble and fact.ends_with(credit(it.source)))
      expect Vessel.all.filter(it => note.contains(it.name)) == Vessel.all.filter(
        it => trouble == :out_of_reach(it) or trouble.warns_of(:too_shallow(it))
      )
    }

    expect tab.count(css("{page} .sealed")) == theirs.count(it => it.trouble is none)
    expect tab.count(css("{page} .promise"))
      == @partings.count(it => it.guest == guest and it.word is some(:waiting(_)))
  }

  @compare_grudges(tab, next_visit: @dinner + 1)
  tab.click("Close")
}

// `next_visit` is the first that the player has yet to answer.
fn Diary.compare_grudges(self, tab: BrowserTab, next_visit: Int) {
  guests = tab.texts(css(".notebook-page h3"))
  for guest in guests {
    expect tab.texts(css("dialog [aria-label='Notes on {guest}'] .grudge"))
      == @grudges(guest, next_visit)
  }

  expect tab.texts(css(".notebook-page:has(.head.cross) h3"))
    == guests.filter(it => not @grudges(it, next_visit).is_empty())
}

// Each grievance in the line has one more dinner to wait than the one ahead.
fn Diary.grudges(self, guest: Str, next_visit: Int) -> List<Text> {
  var notes = List<Text>(), dines_first = false
  for ahead, parting in @line().map(i => @partings[i]) {
    if Occasion.all.get(next_visit + ahead) is some(dinner) and Int(dinner) > @dinner {
      dines_first = dines_first or dinner.guests(@hero).any(it => it.title == guest)
    }

    if parting.guest != guest { continue }
    hint = if dines_first {
      "a favorite food might mend it"
    } else {
      "it’s too late for a dish to mend it"
    }

    notes.push("Still cross about your {dinner_names[parting.dinner]} {hint}")
  }

  notes
}

table credit(source: Source) -> Str {
  :watched  => "you saw"
  :confided => "told you"
  :letter   => "wrote to you"
  :gossip   => "says Magpie"
  :asked    => "you asked"
}

fn Diary.kept_word_at(self, parting: Parting) -> Bool {
  @partings.any(it => it.guest == parting.guest and it.word == Word.kept(parting.dinner))
}

fn Diary.compare_ending(self, tab: BrowserTab) {
  forgiven = @partings.filter(it => it.mood == :forgiving)
  offended = @partings.filter(it => it.mood is :owed | :repaid | :made_up | :excused)
  counts = [
    "{@partings.count(it => it.mood == :happy)} served just right",
    "{forgiven.count(it => not it.host_knew)} wrong by honest accident",
    "{forgiven.count(it => it.host_knew)} forgiven, though you knew",
    "{offended.count(it => not it.host_knew)} wrong for want of opening a letter",
    "{offended.count(it => it.host_knew)} wrong when you knew better",
  ]
  expect tab.texts(css(".reckoning li")) == counts.filter(it => not it.starts_with("0 "))

  expect tab.texts(css(".entry")).map(it => it.contains("apology"))
    == @partings.map(it => it.word is not none)
  expect Set.of(tab.texts(css(".last-words q"))).size == 5

  title = tab.texts(css("h1"))[0]
  knew_better = @partings.any(it => it.host_knew)
  expect ["Spiteful", "Sly", "Sorry", "Forgetful"].any(it => title.contains(it)) == knew_better
  expect ["Kindly", "Sharp-Eyed"].any(it => title.contains(it))
    == (not knew_better and offended.is_empty() and not @has_wronged_a_host)

  if ["Sorry", "Forgetful"].any(it => title.contains(it)) {
    last_lapse = @partings.last_where(it => it.host_knew) else panic("they never knew better")
    insulted = offended.filter(it => it.host_knew).map(it => it.guest)
    expect title.contains("Sorry") == @partings.any(
      it => (it.is_delighted or @kept_word_at(it))
        and it.dinner > last_lapse.dinner
        and insulted.has(it.guest)
    )
  }
}

// A player lays `care` tables in five to suit everyone. A careful host is confided in, and a
// careless one is repaid. One who checks is never careful, and leaves most letters sealed.
type Player = silent(care: Int) | outspoken(care: Int) | checking

// A year takes seconds in Chromium, so these are seeded and not generated.
fn Player.evenings(self, hero: Animal) -> List<Evening> {
  var rng = random.new(match self {
    :silent(care) | :outspoken(care) => Int(hero) * 5 + care
    :checking => Int(hero)
  })

  List.filled_by(5, _ => @draw_evening(edit rng))
}

fn Player.draw_evening(self, edit rng: random.Rng) -> Evening {
  var evening = Evening { table_choice: draw_table_choice(edit rng) }
  match self {
    :silent(care) | :outspoken(care) => {
      evening.is_careful = rng.below(5) < care
      evening.opens_letter = rng.below(2) == 0
      evening.accuses = rng.below(3) == 0
    }
    :checking => evening.opens_letter = rng.below(4) == 0
  }

  if self is :silent(_) { return evening }
  evening.question = (u8(rng.below(3)), Topic.all[rng.below(3)])
  evening.apology_choice = u8(rng.below(6))
  if self is :outspoken(_) { evening.tells = Topic.all[rng.below(3)] }
  evening
}

fn play_year(hero: Animal, player: Player) {
  tab = open_blank_tab()
  tab.set_reduced_motion(true)
  tab.visit("/")
  tab.click(hero.title)
  tab.click("Begin as {hero.title}")
  var diary = Diary { hero }
  for dinner, evening in player.evenings(hero) {
    setting = evening.setting(hero, Occasion.all[dinner])
    diary.dinner = dinner
    diary.take_post(tab, evening.opens_letter)
    if evening.question is some((seat, topic)) { diary.ask(tab, setting.guests[seat].title, topic) }
    lay_setting(tab, setting)
    forecasts = if player == :checking { some(diary.check(tab)) } else { none }
    tab.click("Serve dinner")
    if forecasts is some(foretold) { expect foretold == outcome(tab, setting.guests) }
    diary.watch_dinner(tab, setting)
    if evening.apology_choice is some(choice) { diary.apologize(tab, choice) }
    go_on(tab, "See who invites you")
    diary.pay_visit(tab, evening)
    diary.compare_notebook(tab)
    tab.click(if dinner < 4 { "Go home" } else { "Hear the moral" })
  }

  diary.compare_ending(tab)
}

test "guests and storyteller hold the player to just what the page has shown them" {
  set_time_limit(120s)
  play_year(each(Animal.all), :silent(care: each(0, 2, 4)))
}

test "guests and storyteller hold the player to what they've asked, said sorry for and told" {
  set_time_limit(120s)
  play_year(each(Animal.all), :outspoken(care: each(1, 3)))
}

test "a check of each table comes true, and the player is held to what it told them" {
  set_time_limit(120s)
  play_year(each(Animal.all), :checking)
}
