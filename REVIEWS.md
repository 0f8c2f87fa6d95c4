# Reviews

The owner has settled every question in the two reviews of 2027-01-09, by the ticket "Give me fair
evidence, and let my presses do what I meant". README.md says what holds now.

## 2027-01-09, at b5b4c2a: no bug found

### What was tried

The code was read, and the built page was played in Chromium.

- 126 random years, as all six animals, at five widths from 320 to 1,100 pixels, with questions,
  apologies, tellings, sealed letters and reloads. Whenever a checked table was served, the check had
  named just the right guests, troubles and broken words. No grievance was repaid twice, each moral
  matched one worked out from the screen, nothing ran off the side, and nothing panicked. None of these
  years ended Kindly, Sharp-Eyed or Hasty, though Hasty was reached by hand.
- The check's answer came wholly into view on ten screens, from 568 by 320 to 1,920 by 1,080. At 390
  wide, the Housewarming took at most 1,366 pixels, as any animal and with any question.
- Quick double clicks and taps, a keyboard drag left unfinished, starting over in a second tab, saves that
  were cut short or broke the rules, and full storage. None did harm. Full storage shows a warning.

### For the owner to decide

Each was seen, and none breaks the spec. The cases are played as Fox, and change only what they name in
TICKET.md's Sharp-Eyed year.

1. **A check can worsen the moral.** Leave the May Day letter sealed, and serve Crow crock, Tortoise
   cup, Stork jar. The year ends Hasty. Check that table first and serve anyway, and it ends Forgetful,
   since the check opened the letter. README.md and Manners say that it opens it, but the ticket didn't
   ask for that. Is it wanted?
2. **The evidence can point away from an insult.** After that May Day, Tortoise serves you the jar on
   purpose, and the evidence says both that Tortoise left offended and that "Tortoise knew of none of
   your troubles". A child who has learned that ignorance is forgiven answers "An accident", and is told
   "You judged too kindly". This came up in 66 of the 126 years. Should a host be able to repay with a
   trouble that they're said not to know of?
3. **The Notebook drops a grudge before you've judged its repayment.** At that same visit, before you
   answer, "Still cross about your May Day Supper" has already gone from Tortoise's page. That either
   gives the answer away or suggests that Tortoise means well. Should it stay until you've answered?
4. **A note about reach names just one vessel,** as an earlier ticket asked. At May Day, Tortoise's note
   says only "Can't reach into the cup", and the jug is then an Insult. Manners gives the rule, and a
   check warns of it. Should the note name the jug and the jar, as a note of shallow soup would?
5. **A reload clears a half-laid table,** as README.md says. A question that was asked stays used, and a
   letter that a check opened stays open.
6. **A slow second press can land on another button.** At 1,280 by 800, in the first case, the opened
   letter pushes "Check my table" down. A second click in the same spot, 0.6 seconds later, chose corn
   chowder and cleared the answer. At the first visit, the same on "An insult" pressed "Go home", which
   skips the chance to tell.

## 2027-01-09, at 393d29b: no bug found

### What was tried

This review looked where the first didn't. The code was read, and the released page was played in
Chromium.

- The morals that the first review's random years missed, in 42 years as all six animals. Tables that a
  separate model found faultless ended Sharp-Eyed, with the letters open or sealed, or Suspicious if the
  hosts were accused. Random tables, laid again until the check was clear, ended Kindly or Sly, with no
  Insult and just the model's Accidents. The ticket's cases 1 and 3 to 6 came out as written.
- Every move from one seat to another, by dragging and by tapping the handle, with a finger and a mouse,
  at four widths. Also a swipe, a long press, and checking or serving with a guest picked up. Each guest
  landed where they were put.
- A whole year by the keyboard alone, and three by touch with the animations on. Every control that was
  needed could be reached, and each host's reply came into view.
- Every screen of a year full of grudges, at 13 widths from 320 to 1,152 pixels. No words were cut off by
  their card, button or dialog. The table was legible in dark mode and in high contrast.
- The fitting room's 72 captions against the model, and its 36 pictures of soup by eye. All agreed.
- Going Back to the page, and waking a frozen tab, after another tab had played on. Both caught up. A
  question in one tab cleared the other's check. With storage blocked, a year plays out, with a warning.

### For the owner to decide

Each was seen, and none breaks the spec. As above, the cases are played as Fox, and change only what they
name in TICKET.md's Sharp-Eyed year.

1. **A click that slips 5 pixels is lost on a guest's card.** Press "jar" for Stork with a mouse, move 5
   pixels within the button, and let go. No vessel is chosen, since the press counts as dragging Stork.
   The seat and question buttons do the same, while a food button still works after 11 pixels. A young
   player's hand often slips that far. Should a press on a button ever start a drag?
2. **Adding an insult can improve the moral.** Serve Midsummer as Hare crock, Crow cup, Bear bowl, and the
   year ends Sly. Make its food grape juice too, which Crow's letter warned of, and it ends Sorry, with a
   happy portrait, since Midwinter's corn delights Crow. Nothing was put right with Hare. That's
   README.md's rule, but should the worse year get the kinder ending?
3. **A child who trusts the check is often called Sly.** Of the 24 years in which every table was checked
   until "Nobody will take offense", 10 ended Sly, over something that the Magpie had said. The ticket asks
   for that silence (case 4). But Manners says only that a check leaves out "accidents that they'd
   forgive", and never mentions the Magpie. Should it say that gossip counts toward the moral?
4. **The cover can open partway down.** At 844 by 390, "Tell another tale" leaves the page scrolled by 242
   pixels, with the title out of sight. The other screens open with their heading in view.
5. **Very large text scrolls sideways.** With the browser's font size at 24 pixels, in a window 390 wide,
   the Housewarming is 416 wide. At 20 it fits.
