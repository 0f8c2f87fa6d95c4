# Accident or Insult

A fable in five dinners, for families. You are one of six animals, newly come to the wood. At each
dinner you choose one food for the table, and a seat and a vessel for each of three guests. Then you
watch them try it. They forgive whatever you couldn't have known, and repay the rest at their own
tables, where it's your turn to say whether a dish was an accident or an insult. The year ends with a
moral about you.

Click to choose, and drag a guest or use the three buttons by their name to change seats. What
you've learned is noted under each guest. The tale is saved in the browser after each move, but a
half-laid table isn't.

It's a page of HTML and SVG, written in Stet. Stet's pages are experimental, and this one has been
tried only in Chromium.

    stet run --watch    # serves it, with Node 22.15 or later
    stet test           # most of the page tests need Chromium
    stet prove
    stet release        # writes the site to site/dist

## The rules that it keeps

**A guest takes offense only at a difficulty that they believe you knew about.** They believe it if
they saw you watch them struggle, told you, or wrote to you. Belief isn't truth: they assume that
you've opened their letter, and they don't know what the Magpie has whispered.

- Proved, for any series of moves: every offense is at a difficulty that the guest really had, and
  rests on that guest's own memory from before the dinner, which is never gossip. A struggle that
  they remember you watching really happened. A guest who has such grounds always takes offense.
- Guests expect you to reason that a narrower, deeper vessel is no better, and likewise a shallower
  one. It's proved that whatever they expect you to foresee really would go wrong.
- Proved: a guest's notes have every trouble of theirs that you've learned of, and none from a sealed
  letter. That the page shows the notes, and that letters and gossip are true, is only tested.

**Whether an animal can eat depends on the same mouth and vessel that are drawn.** Each has one row
of measurements, which both the rules and the pictures read. A tongue adds to a snout's reach, and a
beak needs a third of its length in soup. A hated food or a bad seat is a difficulty too, but doesn't
stop anyone eating.

- Proved: a mouth goes in just as far as the rim, the bottom and its own length allow, and that
  decides whether it eats. The stork can't drink from the plate, and the fox can't reach into the jar.
- Only tested: the pictures. A test measures all 36 pairs of mouth and vessel in Chromium, decides
  from the drawing alone who can drink, and compares that with what the page says.

**Each grievance is repaid at most once, and names the dinner behind it.** Whoever has waited longest
is your next host, and repays in kind. A guest who's delighted before their turn lets it go, and the
year can end with some still owed.

- Proved, for any series of moves: no guest gets even twice for the same dinner. Each repayment
  carries its host's own grievance from a dinner that you really gave, and causes you some trouble.
- Only tested: which grievances are still owed, their order, and the words that name the dinner.

It's also proved that the moral praises you only if the year's counts have no offense, secret
unkindness or false accusation, and calls you unkind only if they have something that you did
knowingly. The counting is only tested. So is the promise that every dinner, as every animal, has a
way to suit all three guests.

## The code

| In site/src | |
|-|-|
| rules/ | The game, with no page in it. Start with tale.stet, whose claims are the rules on offense and repayment |
| art/ | The SVG. pose.stet puts a mouth where the rules say that it stops |
| words/ | What the animals and the storyteller say |
| screens/ | The cover, laying the table, dinner, a visit and the ending |
| game.stet | Saves the moves, and replays them |

The page uses Stet's look, icons, dialogs, tooltips and extra/sortable. It's always light, like a
picture book. It leaves widgets/tabs, since the notebook's five pages fit on one sheet.
