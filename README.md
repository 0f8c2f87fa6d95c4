# Accident or Insult

This page is a fable in five dinners, for families to play. You are one of six animals, newly come to the
wood, and you learn what your neighbors need by watching them struggle at your table. They forgive
whatever you couldn't have known, and repay the rest at their own tables. The year ends with a moral
about you.

## Run it

The page is made of HTML and SVG, and is written in Stet. Serving it needs Node 22.15 or later, and most
of its tests need Chromium.

    stet run --watch    # serves it at http://127.0.0.1:8080
    stet test           # takes several minutes
    stet prove
    stet release        # writes the site to site/dist

## Play a first dinner

At each dinner you choose one food for the table, and a seat and a vessel for each of three guests. Click
to choose. To change seats, drag a guest or use the three buttons by their name.

1. Press **Begin as Fox**. Stork, Hare and Bear are coming to your Housewarming.
2. Choose **grape juice**, and press the lantern by Bear's name to seat him under it. Give Stork the
   **plate**, Bear the **bowl** and Hare the **cup**.
3. Press **Serve dinner**. Bear is delighted and Hare is content, but Stork's dish is an Accident.
   > The soup on the plate is too shallow for my bill to drink. Still, you couldn’t have known, my dear.
4. Press **See who invites you**. Stork serves you fish broth in a jar, which you can't reach into. Answer
   **An accident**, and the storyteller agrees.
   > You judged rightly. Stork meant well, and is glad that you saw it.
5. Press **Go home**, and lay May Day with **pea soup**. Give Crow the **cup**, Tortoise the **crock** and
   Stork the **plate** again, and serve. This time Stork's dish is an Insult.
   > And you knew about the shallow soup on the plate! You watched me struggle with it at your Housewarming.

What you've learned is noted under each guest and in the Notebook. Manners gives the rules on the page.

## The rules

A *helping* is what one guest is served at one dinner. A *trouble* is a vessel, food or seat that doesn't
suit them. A guest with no trouble is content, or delighted if the food is their favorite.

### The brief's three

**1. A guest takes offense only at a difficulty that they believe you knew about.** They believe it if they
saw you watch them struggle, told you, answered you or wrote to you, and then they always take offense.
They assume that you've opened their letter, and they don't know what the Magpie has whispered. They also
expect you to see that a narrower, deeper vessel is no better, and likewise shallower soup.

**2. Whether an animal can eat depends on the same mouth and vessel that are drawn.** Each has one row of
measurements, which both the rules and the pictures read. A tongue adds to a snout's reach, and a beak
needs a third of its length in soup. A hated food or a bad seat is a trouble too, but stops nobody eating.

**3. Each grievance is repaid at most once, and names the dinner behind it.** Grievances wait in a line,
oldest first. Whoever is at its head is your next host, and repays a vessel with a vessel, a food with a
food or a seat with a seat. A guest who's delighted before their turn lets it go, and the year can end
with some still owed.

### What you hear

A guest writes before each dinner but the first, and from the third the Magpie gossips about another. A
host who meant well confides in you unless you accuse them. All such news is true, and comes only if
it's something new. A sealed letter counts as opened once an offended guest or a check has quoted it.

The notes have every trouble that you've learned of. A note of shallow soup names the other vessels whose
soup is no deeper, while a note about reach names just its own. A grudge's note says if you can still
apologize. Otherwise it says that a favorite food might mend it, if the guest will dine with you before
their turn in the line, or else that it's too late.

The storyteller says what you really knew whenever a guest is wrong about it, trouble by trouble. The page
speaks of a next time only if a guest who forgave is asked again, and the last host promises none.

### What you may do

- **Ask.** While laying each table, you may ask one guest about vessels, food or seats. Their answer is
  grounds for offense from that dinner on. Asking opens no letter.
- **Check.** Whenever a table can be served, "Check my table" names each guest who would take offense, in
  the order of the seats. It gives the trouble that they'd blame, how you were warned, and whether you'd
  break your word. It leaves out delight and whatever would be forgiven, including the Magpie's gossip. It
  opens any sealed letter that it cites, and says so, but changes nothing else, so check as often as you
  like. Its answer scrolls into view, and goes for good when you change the table or ask a question.
- **Say sorry.** After each dinner, you may apologize to one guest who took offense at it, and each
  neighbor hears one apology a year. That grievance leaves the line until their next dinner. If they take
  no offense there, you've kept your word, and they let it go. If they do, it rejoins the line just ahead
  of that dinner's new ones, older first. With no later dinner, they let it go on trust. An apology mends
  no other grudge, and the insult still counts toward the moral.
- **Tell.** After answering at any visit but the last, you may tell the host and the witness one of your
  own three needs. They remember it as if they'd watched you struggle, and nobody else learns it.

### Judging a host

After each dinner a neighbor has you to theirs, and you say whether an awkward dish was an accident or an
insult. A host with nothing to repay avoids every trouble that they've seen you have or been told of. If
something that you told them changed your place, they say so once you've answered.

The evidence says how the host left your dinners, what became of any apology, and which of your troubles
they had seen or been told of. It always ends by reminding you that a host with a grudge finds out what
won't suit you. A host who repays with a trouble that they had no warning of credits the Magpie
afterward, and no other host does. Until you answer, the host's face gives nothing away, and the Notebook
keeps their grudge and their cross portrait.

### The eight morals

You *knew better* about a helping if, when you served it, you had seen, heard or read a warning of
something wrong with it. The Magpie's gossip counts, as the page says with each whisper, and a sealed
letter doesn't. The first moral that fits is yours.

| Moral | How it's earned |
|-|-|
| Sly | Of the helpings that you knew better about, more were forgiven than gave offense. |
| Spiteful | Three or more that you knew better about gave offense. |
| Sorry | You knew better, and then made amends. |
| Forgetful | You knew better, and made no amends. |
| Hasty | You gave offense over a letter that you hadn't opened. |
| Suspicious | You accused a host who meant well. |
| Kindly | Some helping went wrong by honest accident. |
| Sharp-Eyed | Every helping was just right. |

To make amends, delight a guest whom you knowingly insulted, or keep your word to them, at a later dinner
than any at which you knew better. One such guest is enough, even if they've already got even. An apology
that's taken on trust doesn't count. The ending also tells what became of every helping, and gives each
neighbor's last words, no two of which are alike.

### The page

The tale is saved in the browser after each move, but a half-laid table and a check's answer aren't. The
page fits 320 pixels, where the top bar leaves out your portrait. On a phone, the Housewarming is laid in
under 1,400 pixels. A visit there puts your dish and the question first, and the host's reply before the
way home.

A press works the button that you aimed at, and no other. A click that begins and ends on one button works
it however far it slips, so a guest is dragged by their picture, their handle or any other part that isn't
a button. Once a pressed button has left its spot, a press within a second and 20 pixels works nothing
else. The keyboard, and a press anywhere else, work at once.

## What is proved

These hold for any series of moves.

- **Offense.** A guest takes offense just if they really have a trouble, and remember that you were warned
  of it before that dinner. Gossip never counts, and whatever they expect you to foresee really would go
  wrong.
- **Eating.** A mouth goes in just as far as the rim, the bottom and its own length allow, and that decides
  whether it eats. The stork can't drink from the plate, and the fox can't reach into the jar.
- **Repayment.** No guest gets even twice for the same dinner. A host repays only offense that they took
  themselves, and in kind. While anything is in the line, each visit is a repayment, and no grievance jumps
  ahead. One that was let go is never repaid, and nor is one that you apologized for, unless you've since
  broken your word.
- **Memory.** Guests remember every struggle at your table, and none that didn't happen. They remember
  confiding only at their own table, and answering just when you asked. No move rewrites the past.
- **News.** Letters, gossip, confidences and answers are true, and an answer is on your topic. A guest's
  notes have every trouble that you've learned of, and none from a sealed letter.
- **Speaking.** Each dinner has at most one question, one apology and one telling, and each neighbor hears
  at most one apology. An apology is for offense that was really taken, and what you tell is true.
- **Checking.** If you serve the table that you checked, just the guests that were found take offense, with
  the troubles and warnings that were found. The check is right about a broken word and a sealed letter,
  and opening a letter doesn't change who would take offense, or why.
- **Hosts.** A host with nothing to repay causes no trouble that they could have foreseen. The Magpie is
  credited with a trouble just if it's in a repayment, and no earlier visit warned of it. A grudge that's
  being repaid is listed until you've answered and never after, and can't be mended.
- **Knowing better.** You count as knowing of a trouble just if you'd been warned of it when you served it,
  other than by a sealed letter. A guest who blames you for one that you didn't know of is going by a letter.
- **Morals.** You get one of the first four just if you knew better, and Sorry differs from Forgetful just
  by amends. You get one of the last three just if you never served a dish that you'd been warned of, even
  in a sealed letter, and which of them is as the table says. The ending's counts add up to the number of
  helpings.

The proofs are about site/src/rules, and start from a finished table. They take as given what counts as a
trouble (`Place.suffers`) and what a warning covers (`Trouble.warns_of`). They don't promise that any move
is allowed.

## What is only tested

- **The words and screens.** Nothing that the page says or shows is proved, and nor is it proved that the
  table you chose is the one that's checked and served. diary.tests plays 36 whole years in Chromium, writes
  down only what the screen shows, and compares each check, verdict, repayment, note, piece of evidence and
  final count with that.
- **The pictures.** Tests measure all 36 pairs of mouth and vessel in Chromium, decide from the drawing
  alone who can eat, and compare that with the page's words. They cover the fitting room, every pair that
  can meet at your table, nine neighbors' tables and the cover, and check that every animal is clear of the
  flames. On buttons and a half-laid table, they measure just the vessels.
- **That play goes on.** A year can be played to its end, each thing that you may do is offered when it
  should be, and every dinner has a way to suit all three guests, as every animal.
- **The rest of the rules.** Tests cover when news arrives and that it repeats no answer, which vessels a
  warning rules out, which visits count as earlier, what a kind host heeded, and that nobody else learns
  what you tell. The line is compared with a plain queue, and each hint of mending with a search of the ways
  to play on. When it's Sly or Spiteful, and that each count is right, are only tested too. A checksum
  holds 900 silent years to their verdicts, visits and morals.
- **Presses and layout.** Tests slip across every button of a table that's being laid, and press each kind
  of button twice, at widths from 320 to 1,280 pixels.
- **Saving.** Only moves are saved, and they're replayed by the rules. That a saved table has three guests
  and three vessels is checked as it's read.

## Limits

- Stet's pages are experimental, and this one has been tried only in Chromium.
- A finger's swipe presses nothing, even if it begins and ends on one button.
- At 390 by 800, a visit's two answers may need a short scroll.
- On a short screen, such as 844 by 390, "Tell another tale" opens the cover partway down.
- With very large text, such as a 24-pixel font in a window 390 wide, the page scrolls sideways.
- A mouth's corners are rounded, so it may stop up to 2 units short of where its outline would stick. A
  nibbling mouth bobs up to 3 units above where the rules have it, and nothing is measured while it moves.

## The code

| In site/src | What it has |
|-|-|
| rules/ | This is the game, with no page in it. Start with tale.stet, whose first claims are the brief's rules on offense and repayment. The rule on eating is in eating.stet. |
| art/ | This draws the SVG. pose.stet puts a mouth where the rules say that it stops. |
| words/ | This has what the animals and the storyteller say. |
| screens/ | These are the cover, laying the table, dinner, a visit and the ending. |
| game.stet | This saves the moves, and replays them. |
| presses.stet | This keeps every press to the button that it was aimed at. |
| years/ | These are the years that tests play. scripted.tests has those written by hand, and generated.tests makes the rest. |
| game.tests, playing.tests, measuring.tests | These open the page at a moment of a year, play on it, and measure its pictures. |
| diary.tests | This is a plain model of the rules, which knows only the screen. |

The other tests at the top of site/src each follow one feature, such as asking, from its button to the
moral. A page test usually changes one table of a shared year, and opens the page partway through it.

    year = sharp_eyed_year.serving(:harvest, :sweetcorn, [:stork, :hare, :tortoise], [:jug, :cup, :plate])
    tab = open_at(year, :harvest, :visiting)
    expect tab.texts(css("h1")) == ["Dinner at Stork’s"]

The page uses Stet's look, icons, dialogs, tooltips and extra/sortable. It's always light, like a picture
book. It leaves out widgets/tabs, since the notebook's five pages fit on one sheet.
