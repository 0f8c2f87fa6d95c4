# Reviews

## 2027-01-09, at b5b4c2a: no bug found

### What was tried

The code was read, and the built page was played in Chromium.

- 126 random years, as all six animals, at five widths from 320 to 1,100 pixels, with questions,
  apologies, tellings, sealed letters and reloads. Whenever a checked table was served, the check had
  named just the right guests, troubles and broken words. No grievance was repaid twice, each moral
  matched one worked out from the screen, nothing ran off the side, and nothing panicked. None of these
  years ended Kindly, Sharp-Eyed or Hasty, though Hasty was reached by hand.
- The check's answer came wholly into view on ten screens, from 568 by 320 to 1,920 by 1,080. At 390
  wide, the Housewarming took at most 1,366 pixels, as any animal and with any question.
- Quick double clicks and taps, a keyboard drag left unfinished, starting over in a second tab, saves that
  were cut short or broke the rules, and full storage. None did harm. Full storage shows a warning.

### For the owner to decide

Each was seen, and none breaks the spec. The cases are played as Fox, and change only what they name in
TICKET.md's Sharp-Eyed year.

1. **A check can worsen the moral.** Leave the May Day letter sealed, and serve Crow crock, Tortoise
   cup, Stork jar. The year ends Hasty. Check that table first and serve anyway, and it ends Forgetful,
   since the check opened the letter. README.md and Manners say that it opens it, but the ticket didn't
   ask for that. Is it wanted?
2. **The evidence can point away from an insult.** After that May Day, Tortoise serves you the jar on
   purpose, and the evidence says both that Tortoise left offended and that "Tortoise knew of none of
   your troubles". A child who has learned that ignorance is forgiven answers "An accident", and is told
   "You judged too kindly". This came up in 66 of the 126 years. Should a host be able to repay with a
   trouble that they're said not to know of?
3. **The Notebook drops a grudge before you've judged its repayment.** At that same visit, before you
   answer, "Still cross about your May Day Supper" has already gone from Tortoise's page. That either
   gives the answer away or suggests that Tortoise means well. Should it stay until you've answered?
4. **A note about reach names just one vessel,** as an earlier ticket asked. At May Day, Tortoise's note
   says only "Can't reach into the cup", and the jug is then an Insult. Manners gives the rule, and a
   check warns of it. Should the note name the jug and the jar, as a note of shallow soup would?
5. **A reload clears a half-laid table,** as README.md says. A question that was asked stays used, and a
   letter that a check opened stays open.
6. **A slow second press can land on another button.** At 1,280 by 800, in the first case, the opened
   letter pushes "Check my table" down. A second click in the same spot, 0.6 seconds later, chose corn
   chowder and cleared the answer. At the first visit, the same on "An insult" pressed "Go home", which
   skips the chance to tell.
