# Accident or Insult

A fable in five dinners, for families. You are one of six animals, newly come to the wood. At each
dinner you choose one food for the table, and a seat and a vessel for each of three guests. Then you
watch them try it. They forgive whatever you couldn't have known, and repay the rest at their own
tables, where it's your turn to say whether a dish was an accident or an insult. The year ends with a
moral about you.

Click to choose, and drag a guest or use the three buttons by their name to change seats. What
you've learned is noted under each guest. The tale is saved in the browser after each move, but a
half-laid table isn't. On a phone, the Housewarming is laid in under 1,400 pixels, and a visit has your
own dish first and then the question, ahead of the other diners. Once you've answered, the host's reply
comes before the way home. The page fits 320 pixels, where the top bar leaves out your portrait.

It has two known limits. On a short screen, such as 844 by 390, "Tell another tale" opens the cover
partway down. With very large text, such as a 24-pixel browser font in a window 390 wide, the page scrolls
sideways.

It's a page of HTML and SVG, written in Stet. Stet's pages are experimental, and this one has been
tried only in Chromium.

    stet run --watch    # serves it, with Node 22.15 or later
    stet test           # most of the page tests need Chromium
    stet prove
    stet release        # writes the site to site/dist

Below, a *helping* is what one guest is served at one dinner. A *trouble*, or difficulty, is a vessel,
food or seat that doesn't suit them. A guest who takes offense has a *grievance*, which waits in a *line*
to be repaid.

## Speaking up

There are three things that you can say. All are optional, and Manners explains them.

**Ask.** While laying each table, you may ask one guest about vessels, food or seats. They name that
need as their letter would, and remember answering, so it's grounds for offense from that dinner on.
Later news doesn't repeat it, and asking opens no letter.

**Say sorry.** After each dinner, you may apologize to one guest who took offense at it. Each neighbor
hears one apology a year, and it covers that dinner's grievance alone. An insult still counts as one.

- The grievance leaves the line, and waits for the next dinner that they're asked to.
- If they take no offense there, you've kept your word, and they let it go. For Sorry, that counts as
  delighting them. It mends no other grudge.
- If they take offense, you've broken it. The grievance rejoins the line at the back, just ahead of that
  dinner's new ones. If two come back at one dinner, the older goes first.
- If they have no later dinner, they let it go on trust, which doesn't count toward Sorry.

**Tell.** After answering at any visit but the last, you may tell the host and the witness one of your
own three needs. They remember it as if they'd watched you struggle. A host who takes care over it says
so once you've answered, even if they'd seen it too, or got something else wrong. The evidence at a
visit says which of your troubles the host had seen or been told of, and what became of any apology.

- Proved: there's at most one question, one apology and one telling for each dinner, and each neighbor
  hears at most one apology. An apology is for offense that was really taken, and what you tell is true.
- Only tested: that each is offered whenever it should be, and that later news repeats no answer. Also
  that 900 years in which you say nothing have the verdicts, visits and morals that they had before you
  could speak.

## Judging a host

**Whatever the page says that a host had seen, been told or found out is true.** The evidence speaks only
of what the host had seen, or been told by you. It always ends with the same reminder, that a host with a
grudge finds out what won't suit you, and Manners says so too. Once you've answered, a host who repaid
you names the trouble that they had from the Magpie, unless what they'd seen or been told at an earlier
visit warned of it. A host who meant well never mentions the Magpie.

- Proved: a trouble that's credited to the Magpie is really wrong with your place, and that host is
  repaying you. The Magpie is credited just if no earlier visit had warned them of it.
- Only tested: which visits count as earlier, and the words of the evidence and the reply. They're compared
  with a model in generated years.

**Until you answer, nothing on the page treats that visit's grievance as repaid.** The host's page in the
Notebook keeps the grudge and the cross portrait, and says that it's too late for a dish to mend it. The
host's face at the table gives nothing away.

- Proved: a grudge that's being repaid is among the host's grudges until you've answered, and never after.
- Only tested: that the Notebook shows those grudges, with their words and portraits, and the host's face.

## Checking the table

"Check my table" can be pressed whenever "Serve dinner" can, as often as you like, and Manners explains
it. The storyteller names each guest who would take offense, in the order of the seats, with the one
trouble that they'd blame you for and how you were warned. It adds if you'd break your word to them.
Otherwise it says "Nobody will take offense." It never speaks of what would be forgiven, or of delight.

- The answer is scrolled into view. It goes when you change the food, a seat or a vessel, or ask a
  question, and doesn't come back if you undo the change. It isn't saved.
- A guest takes offense over a sealed letter too, so the check has to name that trouble. That tells you
  what the letter said, so **the check opens any sealed letter that it cites,** and says so. If you serve
  anyway, you knew better. It opens no other letter, and changes nothing else.
- Proved: if you serve the table that you checked, the guests that the check found take offense, and
  nobody else does. It has them in the order of the seats, each with the trouble that they then blame
  and the warning that they cite.
- Proved: the check is right about whether you'd break your word, and about whether a warning is in a
  sealed letter. Opening a letter doesn't change who would take offense, or why.
- Only tested: the words, the button, that the answer comes into view and goes when it should, and that
  the page opens just the letters that were cited.

## The rules that it keeps

**A guest takes offense only at a difficulty that they believe you knew about.** They believe it if
they saw you watch them struggle, told you, answered you, or wrote to you. Belief isn't truth: they assume
that you've opened their letter, and they don't know what the Magpie has whispered.

- Proved: a guest takes offense just if they really have a difficulty, and remember that you were
  warned of it before that dinner. The Magpie's gossip never counts.
- Proved: guests remember every struggle at your table, and none that didn't happen. They remember
  confiding only at their own table, and answering just when you asked. No move rewrites the past.
- Proved: letters, gossip, confidences and answers are true, and an answer is on the topic that you
  asked about.
- Guests expect you to reason that a narrower, deeper vessel is no better, and likewise shallower
  soup. It's proved that whatever they expect you to foresee really would go wrong. That they expect
  all of it is only tested, for every pair of vessels.
- Only tested: a note of shallow soup names every other vessel whose soup is no deeper, however you
  learned of it. A note about reach names just its own vessel.
- Proved: a guest's notes have every trouble of theirs that you've learned of, and none from a sealed
  letter.
- Only tested: when news arrives, that the page shows you all that a guest remembers telling you, that
  it gives away no trouble that the rules don't count as learned, and that an offended guest's words
  cite the right warning and dinner.

**Whether an animal can eat depends on the same mouth and vessel that are drawn.** Each has one row
of measurements, which both the rules and the pictures read. A tongue adds to a snout's reach, and a
beak needs a third of its length in soup. A hated food or a bad seat is a difficulty too, but doesn't
stop anyone eating.

- Proved: a mouth goes in just as far as the rim, the bottom and its own length allow, and that
  decides whether it eats. The stork can't drink from the plate, and the fox can't reach into the jar.
- Only tested: the pictures. Tests measure them in Chromium, decide from the drawing alone who can
  eat, and compare that with what the page says. They check the rim, the food's level, the tongue and
  the mouth's taper, and that the mouth passes through no wall. A mouth's corners are rounded, so it
  may stop up to 2 units short of where its outline would stick.
- They measure all 36 pairs of mouth and vessel in the fitting room, with soup and with morsels, every
  pair that can meet at your own table, nine neighbors' tables and the cover. On the buttons and on a
  half-laid table, they measure just the vessels. Nothing is measured while it moves, and a nibbling
  mouth bobs up to 3 units above where the rules have it.
- They also check that every animal is clear of the flames, sitting up and leaning to each vessel.

**Each grievance is repaid at most once, and names the dinner behind it.** Whoever is at the head of the
line is your next host, and repays in kind. A guest who's delighted before their turn lets it go, and
the year can end with some still owed.

- Proved: no guest gets even twice for the same dinner. A host repays only offense that they took
  themselves, with a vessel for a vessel, a food for a food or a seat for a seat.
- Proved: while anything is in the line, each visit is a repayment, and no grievance jumps ahead of one
  that joined at an earlier dinner. Of those that joined at the same dinner, an older one goes first.
  One that was let go is never repaid.
- Proved: a grievance that you've apologized for is repaid only if you've since broken your word, by
  offending that guest at their next dinner.
- Proved: a host with nothing to repay causes no trouble that they could have foreseen from watching
  you, or from what you told a table that they were at.
- Only tested: that the line is that of a plain queue after every move, that nobody else learns what
  you tell, the words that name the dinner, the evidence, and the grudges and apologies that the notes
  and the chronicle show. No two neighbors have the same last words, which is tested for every pair.

**The page promises only what can happen.** The notes say that a favorite food might mend a grudge just
if the guest is asked to a dinner that's yet to be served, and that comes before their turn to repay it.
Otherwise they say that it's too late. Both go by the line as it stands, and while you can still
apologize for a grudge, its note says that instead. The storyteller speaks of a next time only if a guest
who forgave is asked again, and the year's last host promises none.

- Only tested: after every move of generated years, a search plays on from each grudge with no more
  apologies, and finds a way to mend it just when the line says that there is one.

**The moral goes by what you really knew,** which includes gossip and leaves out a sealed letter. Once
an offended guest or a check of your table has told you what a letter said, it counts as opened. With each
whisper, the storyteller says that it counts toward the moral, and that a check won't mention it. Manners
explains why.

- Proved: you knew better just if, when dinner was served, you had seen, heard or read a warning of
  something wrong with that dish, however long before. That includes any warning that an offended guest
  has reminded you of.
- Proved: you're Sharp-Eyed or Kindly just if you never served a dish that you'd been warned of, even in
  a sealed letter, and never accused a host who meant well.
- Proved: you're Sly, Spiteful, Sorry or Forgetful just if you knew better at least once.
- Only tested: when it's Sly or Spiteful. You're Sly if more of the helpings that you knew were
  wrong were forgiven than gave offense. Failing that, you're Spiteful if three or more gave offense.
- Proved: if you knew better and are neither of those, you're Sorry just if you made amends, and
  otherwise Forgetful. To make amends, delight a guest whom you knowingly insulted, or keep your word to
  them. It must be at a later dinner than any at which you knew better, even about a dish that was
  forgiven. One such guest is enough, and they may already have got even.
- Proved: the ending's counts add up to the number of helpings. That each count is right is only tested.

**Whatever the storyteller says that you knew, or didn't, is true.** If a guest blames you for a trouble
that you didn't know of, and you knew of another in that dish, the storyteller says both, and it counts
as knowing better. A sealed letter is no excuse for what you knew some other way. If the Magpie told you
of only some of a forgiving guest's troubles, the storyteller says which.

- Proved: you count as knowing of a trouble just if you'd been warned of it when the dish was served,
  other than by a sealed letter. A guest who blames you for one that you didn't know of is going by a
  letter.
- Only tested: the storyteller's words, which are checked against the notes in generated years.

**A press works the button that you aimed at, and no other.** A click that begins and ends on the same
button or link of a guest's card works it, however far it slips. A guest is dragged by their picture,
their handle, or any part of their card that isn't a button. A finger that slides far enough for the
browser to call it a swipe presses nothing, on these buttons as on any other.

A press often brings another button under the pointer, as when you answer a host or check your table. So
once the button that you pressed has left that spot, a press that begins within a second and within 20
pixels of it works nothing else. That goes for every button. The keyboard, and a press anywhere else,
work at once.

- Only tested: a slip from corner to corner of every button on a table that's being laid, at two widths.
  Also two presses on each kind of button of an evening, at four widths from 320 to 1,280 pixels.

### Where the proofs stop

The proofs hold for any series of moves. They're about site/src/rules, and say nothing of the words,
the pictures or the saving.

- They start from a finished table. That the food, seats and vessels that you chose on the screen are
  the ones that are checked and served is only tested.
- They take as given what counts as a difficulty (`Place.suffers`), and which troubles a warning covers
  (`Trouble.warns_of`).
- They don't promise that any move is allowed. So it's only tested that a year can be played to its end,
  and that every dinner, as every animal, has a way to suit all three guests.
- That a saved table has three guests and three vessels is checked as it's read.

To join the rules to the page, diary.tests plays 36 whole years in Chromium. It speaks up in 18 of
them, and checks every table in 6. It writes down only what the screen shows, and compares each check,
verdict, repayment, noted trouble, piece of evidence and final count with that.

## The code

| In site/src | |
|-|-|
| rules/ | The game, with no page in it. Start with tale.stet, whose claims are the rules on offense and repayment |
| art/ | The SVG. pose.stet puts a mouth where the rules say that it stops |
| words/ | What the animals and the storyteller say |
| screens/ | The cover, laying the table, dinner, a visit and the ending |
| game.stet | Saves the moves, and replays them |
| presses.stet | Keeps each press to the button that it was aimed at |
| asking.tests, apologizing.tests, telling.tests | Each thing that the player can say, from the button to the moral |
| evidence.tests | What a host is said to have known |
| checking.tests | Checking the table, likewise. Its rule and proofs are in rules/checking.stet |
| measuring.tests | Measures a picture, for the screens' tests |

The page uses Stet's look, icons, dialogs, tooltips and extra/sortable. It's always light, like a
picture book. It leaves widgets/tabs, since the notebook's five pages fit on one sheet.
