// Plays whole years on the page, as a player who writes down all that they're shown. The diary is a
// plain model of the rules, which knows nothing but the words on the screen and the guest lists.
import random
import test_tabs { BrowserTab, css, open_blank_tab }
import ./evidence { reminder }
import ./playing { at_seat, check_table, go_on, lay_setting }
import ./rules/animals { Animal }
import ./rules/judging { Source }
import ./rules/occasions { Occasion }
import ./rules/things { Vessel }
import ./rules/troubles { Topic, Trouble }
import ./words/narration { said_of }
import ./words/speeches { dinner_names, trouble_in }
import ./years/generated { Evening, draw_table_choice }

with test_tabs

// A letter that's still sealed has no trouble.
data Heard { guest: Text, trouble: Trouble?, source: Source, dinner: Int }

// A grievance is `excused` while it waits on an apology, and once it's been let go for one.
type Mood = happy | forgiving | owed | repaid | made_up | excused
type Word = trusted | waiting(dinner: Int) | kept(dinner: Int) | broken(dinner: Int)

data Parting {
  guest: Text,
  dinner: Int,
  mood: Mood,
  host_knew: Bool,
  is_delighted: Bool,
  word: Word? = none,
}

// One of the player's own troubles, as a neighbor learned of it at `host`'s table.
data Lesson { neighbor: Text, trouble: Trouble, how: Text, host: Text }

data Diary {
  hero: Animal,
  dinner: Int = 0,
  heard: List<Heard> = [],
  partings: List<Parting> = [],
  has_wronged_a_host: Bool = false,
  lessons: List<Lesson> = [],
}

fn Diary.hear(edit self, guest: Str, trouble: Trouble?, source: Source) {
  @heard.push(Heard { guest, trouble, source, dinner: @dinner })
}

fn Diary.read_post(edit self, tab: BrowserTab, opens_letter: Bool) {
  envelopes = tab.texts(css(".envelope"))
  for label in envelopes {
    sender = label.replace("Open a letter from ", "")
    if opens_letter { tab.click(label) }
    @hear(sender, tab.texts(css(".letter")).first().map(it => trouble_in(it)), :letter)
  }

  for rumor in tab.texts(css(".gossip p")) {
    guest = Animal.all.first_where(it => rumor.contains("I overheard {it.title} say"))
      else panic("the rumor is about nobody")
    expect tab.has_text(css(".gossip small"), "counts toward the moral")
    @hear(guest.title, trouble_in(rumor), :gossip)
  }
}

fn Diary.ask(edit self, tab: BrowserTab, guest: Str, topic: Topic) {
  tab.click("Ask {guest} about {topic.name}")
  [answer] = tab.texts(css(".question")) else panic("there should be just one answer")
  @hear(guest, trouble_in(answer), :asked)
}

// What a check of the table said that a guest would do.
data Forecast { guest: Text, blamed: Trouble, breaks_word: Bool }

// Each line has to cite a warning that the player was shown, or else say that it opened a letter.
fn Diary.check(edit self, tab: BrowserTab) -> List<Forecast> {
  lines = check_table(tab)
  var forecasts = List<Forecast>()
  if lines == ["Nobody will take offense."] { return forecasts }
  expect not lines.is_empty()
  for line in lines {
    (guest, some(rest)) = line.cut_text(" will take offense at ") else panic("it names no guest")
    (topic, some(reason)) = rest.cut(',') else panic("it gives no reason")
    (how, _) = reason.cut('.')
    blamed = trouble_named(topic)
    warning = match how.cut_text("no better than ") {
      (_, some(milder)) => trouble_named(milder.cut_text(" that ").0)
      (_, none) => blamed
    }

    at = @heard.find_where(
      it => it.guest == guest and (it.trouble else warning) == warning and check_cites(how, it)
    ) else panic("“{line}” cites no warning")
    expect line.contains("still sealed") == (@heard[at].trouble is none)
    expect warning.warns_of(blamed)
    @heard[at].trouble = warning
    forecasts.push(Forecast { guest, blamed, breaks_word: line.contains("break your word") })
  }

  forecasts
}

fn trouble_named(topic: Str) -> Trouble {
  :out_of_reach(
    Vessel.all.first_where(it => topic == "the {it.name}") else return trouble_in(topic)
  )
}

fn check_cites(how: Str, warning: Heard) -> Bool {
  match warning.source {
    :watched => how.ends_with("struggle with at your {dinner_names[warning.dinner]}")
    :letter => how.ends_with("{Occasion.all[warning.dinner].short_title} letter")
    :confided => how.ends_with("at their own table")
    :asked => how.ends_with("when you asked")
    :gossip => false
  }
}

// What a check should have said, going by the dinner that's now on the screen.
fn outcome(tab: BrowserTab, guests: [Animal]) -> List<Forecast> {
  [1, 2, 3].filter(seat => at_seat(tab, seat, ".stamp") == ["Insult"]).map(seat => {
    troubles = at_seat(tab, seat, ".complaint").map(it => trouble_in(it))
    verdict = at_seat(tab, seat, ".verdict")[0].replace("!", ".")
    [blamed] = said_of(verdict, "And you knew", troubles) else panic("they should blame just one")
    Forecast {
      guest: guests[seat - 1].title,
      blamed,
      breaks_word: at_seat(tab, seat, ".word").any(it => it.contains("broke your word")),
    }
  })
}

// The positions of the partings that are owed. One that has come back is older than any other that
// joined the line that evening, so the sort leaves it ahead of them.
fn Diary.line(self) -> List<Int> {
  List
    .filled_by(@partings.size, i => i)
    .filter(i => @partings[i].mood == :owed)
    .sorted_by(i => if @partings[i].word is some(:broken(dinner)) {
      dinner
    } else {
      @partings[i].dinner
    })
}

fn Diary.apologize(edit self, tab: BrowserTab, choice: Int) {
  offended = @line().filter(i => @partings[i].dinner == @dinner)
  willing = offended.filter(
    i => not @partings.any(it => it.guest == @partings[i].guest and it.word is not none)
  )
  expect tab.texts(css(".apologies button"))
    == willing.map(i => "Apologize to {@partings[i].guest}")
  expect tab.count(css(".apologies p")) == offended.size - willing.size
  if willing.is_empty() { return }

  at = willing[choice % willing.size]
  guest = copy @partings[at].guest
  due = Occasion.all.find_where(
    it => Int(it) > @dinner and it.guests(@hero).any(animal => animal.title == guest)
  )
  go_on(tab, "Apologize to {guest}")
  expect tab.has_text(css(".apologies q"), due.map(it => Text(dinner_names[it])) else "on trust")
  @partings[at].mood = :excused
  @partings[at].word = if due is some(dinner) { Word.waiting(dinner) } else { Word.trusted }
}

fn Diary.watch_guest(edit self, tab: BrowserTab, seat: Int, guest: Str) {
  troubles = at_seat(tab, seat, ".complaint").map(it => trouble_in(it))
  (stamp, verdict) = (at_seat(tab, seat, ".stamp")[0], at_seat(tab, seat, ".verdict")[0])
  theirs = @heard.filter(it => it.guest == guest)
  warnings =
    theirs.filter(it => it.trouble is some(known) and troubles.any(now => known.warns_of(now)))
  host_knew = not warnings.is_empty()

  // Offense rests on something that the player was shown, or on a letter that they left sealed.
  grounds = warnings.filter(it => it.source != :gossip)
  mood: Mood = match stamp[..] {
    "Insult" => :owed
    "Accident" => :forgiving
    else => :happy
  }

  expect (mood == :happy) == troubles.is_empty()
  if mood == :owed {
    expect (grounds + theirs.filter(it => it.trouble is none)).any(it => cites(verdict, it))
  } else {
    expect grounds == []
  }

  truth = at_seat(tab, seat, ".truth").join("")
  expect truth.starts_with("You did know") == (mood == :forgiving and host_knew)
  known =
    troubles.filter(now => warnings.any(it => it.trouble is some(seen) and seen.warns_of(now)))
  blamed = said_of(verdict.replace("!", "."), "And you knew", troubles)
  is_excused = blamed.any(it => not known.has(it))
  expect truth.starts_with("You didn’t know") == is_excused
  expect said_of(truth, "did know", troubles)
    == if mood == :owed and not is_excused { [] } else { known }

  var dropped = List<Text>()
  for edit parting in @partings {
    if stamp == "Delighted" and parting.guest == guest and parting.mood == :owed {
      parting.mood = :made_up
      dropped.push("After this, let us forget all about your {dinner_names[parting.dinner]}.")
    }
  }

  expect at_seat(tab, seat, ".amends") == dropped
  word = at_seat(tab, seat, ".word").join("")
  match @partings.find_where(it => it.guest == guest and it.word is some(:waiting(_))) {
    none => expect word == ""
    some(at) => {
      expect word.contains("your {dinner_names[@partings[at].dinner]}")
      expect word.contains(if mood == :owed { "broke your word" } else { "kept your word" })
      @partings[at].word = if mood == :owed { Word.broken(@dinner) } else { Word.kept(@dinner) }
      if mood == :owed { @partings[at].mood = :owed }
    }
  }

  @partings.push(Parting {
    guest,
    dinner: @dinner,
    mood,
    host_knew,
    is_delighted: stamp == "Delighted",
  })

  for trouble in troubles { @hear(guest, trouble, :watched) }

  // A guest who cites a sealed letter gives away what's in it.
  for edit heard in @heard {
    if heard.guest == guest and heard.trouble is none and cites(verdict, heard) {
      heard.trouble = written_about(verdict)
    }
  }
}

// A vessel that's named with no word about its soup was out of reach.
fn written_about(verdict: Str) -> Trouble {
  (accusation, some(citation)) = verdict.cut('!') else panic("“{verdict}” has no reminder")
  topic = if citation.contains("about it before") { accusation } else { citation }
  vessel = Vessel.all.first_where(it => topic.contains("about the {it.name}"))
    else return trouble_in(topic)
  :out_of_reach(vessel)
}

fn cites(verdict: Str, warning: Heard) -> Bool {
  dinner = dinner_names[warning.dinner]
  match warning.source {
    :watched => verdict.contains("You watched me") and verdict.contains("at your {dinner}")
    :letter => verdict.contains("I wrote to you") and verdict.contains("before your {dinner}")
    :confided => verdict.contains("I told you") and verdict.contains("at my own table")
    :asked => verdict.contains("when you asked, before your {dinner}")
    :gossip => false
  }
}

fn Diary.pay_visit(edit self, tab: BrowserTab, accuses: Bool, tells: Topic?) {
  host = tab.texts(css("h1"))[0].replace("Dinner at ", "").replace("’s", "")
  is_awkward = tab.count(css(".complaint")) > 0
  if is_awkward {
    expect tab.texts(css(".evidence li")) == @evidence(host) + @knowledge(host) + [reminder]
  }

  tab.click("Notebook")
  @compare_grudges(tab, next_visit: @dinner)
  tab.click("Close")

  troubles = tab.texts(css(".complaint")).map(it => trouble_in(it))
  witness =
    tab.texts(css(".places .muted"))[0].replace(" says nothing, and notices everything.", "")
  tab.click(
    if not is_awkward { "Thank {host}" } else if accuses { "An insult" } else { "An accident" }
  )

  oldest = copy @line().first()
  expect tab.texts(css(".stamp"))
    == [if oldest is not none { "Insult" } else if is_awkward { "Accident" } else { "Content" }]
  if oldest is some(at) {
    expect host == @partings[at].guest and is_awkward
    expect tab.has_text(css(".verdict"), "That is for your {dinner_names[@partings[at].dinner]},")
    @partings[at].mood = :repaid
  } else if is_awkward and accuses {
    @has_wronged_a_host = true
  }

  // Only a host who repays goes against a warning, and one who had none credits the Magpie.
  was_warned =
    @lessons.any(it => it.neighbor == host and troubles.any(now => it.trouble.warns_of(now)))
  expect oldest is not none or not was_warned
  (_, secret) = tab.texts(css(".verdict"))[0].cut_text("The Magpie told me of your trouble with ")
  expect secret.map(it => trouble_named(it.cut('.').0))
    == if oldest is none or was_warned { none } else { troubles.first() }

  for trouble in troubles { @teach(host, witness, trouble, "saw") }
  for confidence in tab.texts(css(".confidence")) { @hear(host, trouble_in(confidence), :confided) }
  expect tab.count(css(".telling button")) == if @dinner < 4 { 3 } else { 0 }
  if @dinner < 4 and tells is some(topic) {
    go_on(tab, "Tell them about {topic.name}")
    @teach(host, witness, trouble_in(tab.texts(css(".telling q"))[0]), "was told of")
  }
}

fn Diary.teach(edit self, host: Str, witness: Str, trouble: Trouble, how: Str) {
  for neighbor in [host, witness] {
    lesson = Lesson { neighbor, trouble, how, host }
    if not @lessons.has(lesson) { @lessons.push(lesson) }
  }
}

fn Diary.knowledge(self, host: Str) -> List<Text> {
  lines = @lessons.filter(it => it.neighbor == host).map(lesson => {
    cause = match lesson.trouble {
      :out_of_reach(vessel) => "the {vessel.name}"
      :too_shallow(vessel) =>
        "the shallow soup {if vessel == :plate { "on" } else { "in" }} the {vessel.name}"
      :distaste(flavor) => flavor.name
      :discomfort(seat) => "the {seat.name}"
    }

    at = if lesson.host == host { "their own table" } else { "{lesson.host}’s" }
    "{host} {lesson.how} your trouble with {cause} at {at}."
  })

  if not lines.is_empty() { return lines }
  ["{host} hadn’t seen any of your troubles, or been told of them by you."]
}

fn Diary.evidence(self, host: Str) -> List<Text> {
  lines = @partings.filter(it => it.guest == host).flat_map(it => @account_of(it))
  if lines.is_empty() { ["{host} hasn’t dined with you yet."] } else { lines }
}

fn Diary.account_of(self, parting: Parting) -> List<Text> {
  guest = parting.guest
  was_delighted_since =
    @partings.any(it => it.guest == guest and it.dinner > parting.dinner and it.is_delighted)
  mood: Mood = if parting.mood == :excused and was_delighted_since {
    :made_up
  } else {
    parting.mood
  }

  leaving = "{guest} left your {dinner_names[parting.dinner]} {feeling(mood)}."
  word = parting.word else return [leaving]
  sequel = match word {
    :trusted => "and {guest} took it on trust"
    :waiting(dinner) => "and {guest} is waiting for your {dinner_names[dinner]}"
    :kept(dinner) => "and kept your word at your {dinner_names[dinner]}"
    :broken(dinner) => "but broke your word at your {dinner_names[dinner]}"
  }

  [leaving, "You made an apology for that, {sequel}."]
}

table feeling(mood: Mood) -> Str {
  :happy            => "happy"
  :forgiving        => "having forgiven you"
  :owed or :excused => "offended"
  :repaid           => "offended, and has repaid it"
  :made_up          => "offended, but you made up"
}

// The notebook has all that the player was shown, and nothing that they weren't.
fn Diary.compare_notebook(self, tab: BrowserTab) {
  tab.click("Notebook")
  for guest in tab.texts(css(".notebook-page h3")) {
    page = "dialog [aria-label='Notes on {guest}']"
    theirs = @heard.filter(it => it.guest == guest)
    notes = tab.texts(css("{page} .need"))
    expect notes.size == Set.of(theirs.filter_map(it => it.trouble)).size
    for note in notes {
      (fact, _) = note.cut_text(" That rules out")
      trouble = trouble_in(fact)
      expect theirs.any(it => it.trouble == trouble and fact.ends_with(credit(it.source)))
      expect Vessel.all.filter(it => note.contains(it.name)) == Vessel.all.filter(
        it => trouble == :out_of_reach(it) or trouble.warns_of(:too_shallow(it))
      )
    }

    expect tab.count(css("{page} .sealed")) == theirs.count(it => it.trouble is none)
    expect tab.count(css("{page} .promise"))
      == @partings.count(it => it.guest == guest and it.word is some(:waiting(_)))
  }

  @compare_grudges(tab, next_visit: @dinner + 1)
  tab.click("Close")
}

// `next_visit` is the first that the player has yet to answer.
fn Diary.compare_grudges(self, tab: BrowserTab, next_visit: Int) {
  guests = tab.texts(css(".notebook-page h3"))
  for guest in guests {
    expect tab.texts(css("dialog [aria-label='Notes on {guest}'] .grudge"))
      == @grudges(guest, next_visit)
  }

  expect tab.texts(css(".notebook-page:has(.head.cross) h3"))
    == guests.filter(it => not @grudges(it, next_visit).is_empty())
}

// Each grievance in the line has one more dinner to wait than the one ahead.
fn Diary.grudges(self, guest: Str, next_visit: Int) -> List<Text> {
  var notes = List<Text>(), dines_first = false
  for ahead, parting in @line().map(i => @partings[i]) {
    if Occasion.all.get(next_visit + ahead) is some(dinner) and Int(dinner) > @dinner {
      dines_first = dines_first or dinner.guests(@hero).any(it => it.title == guest)
    }

    if parting.guest != guest { continue }
    hint = if dines_first {
      "a favorite food might mend it"
    } else {
      "it’s too late for a dish to mend it"
    }

    notes.push("Still cross about your {dinner_names[parting.dinner]} {hint}")
  }

  notes
}

table credit(source: Source) -> Str {
  :watched  => "you saw"
  :confided => "told you"
  :letter   => "wrote to you"
  :gossip   => "says Magpie"
  :asked    => "you asked"
}

fn Diary.kept_word_at(self, parting: Parting) -> Bool {
  @partings.any(it => it.guest == parting.guest and it.word == Word.kept(parting.dinner))
}

fn Diary.compare_ending(self, tab: BrowserTab) {
  forgiven = @partings.filter(it => it.mood == :forgiving)
  offended = @partings.filter(it => it.mood is :owed | :repaid | :made_up | :excused)
  counts = [
    "{@partings.count(it => it.mood == :happy)} served just right",
    "{forgiven.count(it => not it.host_knew)} wrong by honest accident",
    "{forgiven.count(it => it.host_knew)} forgiven, though you knew",
    "{offended.count(it => not it.host_knew)} wrong for want of opening a letter",
    "{offended.count(it => it.host_knew)} wrong when you knew better",
  ]
  expect tab.texts(css(".reckoning li")) == counts.filter(it => not it.starts_with("0 "))

  expect tab.texts(css(".entry")).map(it => it.contains("apology"))
    == @partings.map(it => it.word is not none)
  expect Set.of(tab.texts(css(".last-words q"))).size == 5

  title = tab.texts(css("h1"))[0]
  knew_better = @partings.any(it => it.host_knew)
  expect ["Spiteful", "Sly", "Sorry", "Forgetful"].any(it => title.contains(it)) == knew_better
  expect ["Kindly", "Sharp-Eyed"].any(it => title.contains(it))
    == (not knew_better and offended.is_empty() and not @has_wronged_a_host)

  if ["Sorry", "Forgetful"].any(it => title.contains(it)) {
    last_lapse = @partings.last_where(it => it.host_knew) else panic("they never knew better")
    insulted = offended.filter(it => it.host_knew).map(it => it.guest)
    expect title.contains("Sorry") == @partings.any(
      it => (it.is_delighted or @kept_word_at(it))
        and it.dinner > last_lapse.dinner
        and insulted.has(it.guest)
    )
  }
}

// A player lays `care` tables in five to suit everyone. A careful host is confided in, and a
// careless one is repaid. One who checks is never careful, and leaves most letters sealed.
type Player = silent(care: Int) | outspoken(care: Int) | checking

// A year takes seconds in Chromium, so these are seeded and not generated.
fn Player.evenings(self, hero: Animal) -> List<Evening> {
  var rng = random.new(match self {
    :silent(care) | :outspoken(care) => Int(hero) * 5 + care
    :checking => Int(hero)
  })

  List.filled_by(5, _ => @draw_evening(edit rng))
}

fn Player.draw_evening(self, edit rng: random.Rng) -> Evening {
  var evening = Evening { table_choice: draw_table_choice(edit rng) }
  match self {
    :silent(care) | :outspoken(care) => {
      evening.is_careful = rng.below(5) < care
      evening.opens_letter = rng.below(2) == 0
      evening.accuses = rng.below(3) == 0
    }
    :checking => evening.opens_letter = rng.below(4) == 0
  }

  if self is :silent(_) { return evening }
  evening.question = (u8(rng.below(3)), Topic.all[rng.below(3)])
  evening.apology_choice = u8(rng.below(6))
  if self is :outspoken(_) { evening.tells = Topic.all[rng.below(3)] }
  evening
}

fn play_year(hero: Animal, player: Player) {
  tab = open_blank_tab()
  tab.set_reduced_motion(true)
  tab.visit("/")
  tab.click(hero.title)
  tab.click("Begin as {hero.title}")
  var diary = Diary { hero }
  for dinner, evening in player.evenings(hero) {
    setting = evening.setting(hero, Occasion.all[dinner])
    diary.dinner = dinner
    diary.read_post(tab, evening.opens_letter)
    if evening.question is some((seat, topic)) { diary.ask(tab, setting.guests[seat].title, topic) }
    lay_setting(tab, setting)
    forecasts = if player == :checking { some(diary.check(tab)) } else { none }
    tab.click("Serve dinner")
    if forecasts is some(foretold) { expect foretold == outcome(tab, setting.guests) }
    expect tab.texts(css("h1")) == ["Your {dinner_names[dinner]}"]
    for i, guest in setting.guests {
      card = at_seat(tab, i + 1, "h2")[0]
      expect card.starts_with("{guest.title} {setting.food.label}")
        and card.ends_with(setting.vessels[i].name)
      diary.watch_guest(tab, i + 1, guest.title)
    }

    stamps = tab.texts(css(".stamp"))
    asked_again = Occasion.all[dinner + 1..].flat_map(it => it.guests(hero))
    expect tab.has_text(css(".summary"), "Next time")
      == ([0, 1, 2].any(i => stamps[i] == "Accident" and asked_again.has(setting.guests[i]))
        and not stamps.has("Insult"))
    if evening.apology_choice is some(choice) { diary.apologize(tab, choice) }
    go_on(tab, "See who invites you")
    diary.pay_visit(tab, evening.accuses, evening.tells)
    diary.compare_notebook(tab)
    tab.click(if dinner < 4 { "Go home" } else { "Hear the moral" })
  }

  diary.compare_ending(tab)
}

test "guests and storyteller hold the player to just what the page has shown them" {
  set_time_limit(120s)
  play_year(each(Animal.all), :silent(care: each(0, 2, 4)))
}

test "guests and storyteller hold the player to what they've asked, said sorry for and told" {
  set_time_limit(120s)
  play_year(each(Animal.all), :outspoken(care: each(1, 3)))
}

test "a check of each table comes true, and the player is held to what it told them" {
  set_time_limit(120s)
  play_year(each(Animal.all), :checking)
}
