/* An evening has the table on the left, and beside it what the player does next. */
.evening {
  display: grid;
  grid-template: "title title" auto "places aside" auto "places next" 1fr / minmax(0, 1fr) 15.5rem;
  gap: .8rem 1.25rem;
  max-width: 84rem;
  margin: 0 auto;
  padding: .9rem 1.25rem 1.5rem;
}

.evening > hgroup { grid-area: title }
.evening > hgroup p { color: inherit; font-size: 1.05rem; font-style: italic }
.evening h1 { font-size: 1.8rem; outline: none }
.evening h2 { font-size: 1.1rem }
.evening > aside { grid-area: aside; display: grid; gap: .8rem; align-content: start }
.evening > aside h2 { margin-bottom: .3rem }
.evening > footer { grid-area: next; display: grid; gap: .4rem; align-content: start; text-align: center }

.evening .places {
  grid-area: places;
  align-self: start;
  display: grid;
  grid-template-columns: repeat(3, minmax(0, 1fr));
  gap: 0;
  margin: 0;
  padding: 0;
  overflow: hidden;
  border: 2px solid var(--ink);
  border-radius: 16px;
  background: var(--paper);
  list-style: none;
}

.evening .places > li { position: relative; display: grid; margin: 0; padding: 0; border: 0; border-radius: 0; background: var(--paper) }
.evening .sortable-handle { position: absolute; z-index: 1; top: 1.2rem; left: .4rem; padding: 0; border: 1.5px solid var(--ink); border-radius: 50%; background: var(--paper); color: var(--ink); line-height: 1 }
.evening .sortable-handle::after { content: "⇄" }
.laying .room { cursor: grab }
.place { position: relative; display: grid; grid-template-rows: auto 1fr; height: 100% }
.place-card { display: grid; gap: .5rem; align-content: start; padding: .5rem .7rem .9rem; border-top: 2px solid var(--ink) }
.places > li + li .place-card { border-left: 1px solid #e2d3b4 }
.place-card > header { display: flex; gap: .4rem; align-items: center; justify-content: space-between }
.place-card h2 { line-height: 1.1 }
.place-card h2 small { display: block; letter-spacing: 0; color: var(--muted-foreground); font-size: .9rem; font-style: italic; font-weight: 400; white-space: nowrap }

@media (width < 66rem) {
  .evening { grid-template: "title" "aside" "places" "next" / minmax(0, 1fr); padding-inline: .75rem }
}

@media (width < 46rem) {
  .evening .places { grid-template-columns: minmax(0, 1fr); justify-self: center; width: 100%; max-width: 27rem }
  .places > li + li .place-card { border-left: 0 }

  /* While the table is laid, each guest's picture has their name and the question beside it. */
  .laying .place { grid-template: "room name" auto "room question" 1fr "vessels vessels" "notes notes" / minmax(0, 1fr) 10rem; padding-bottom: .5rem }
  .laying .places > li + li { border-top: 2px solid var(--ink) }
  .laying .place-card { display: contents }
  .laying .place > .room { grid-area: room; border: solid var(--ink); border-width: 0 2px 2px 0; border-bottom-right-radius: 12px }
  .laying .sortable-handle { top: .5rem; left: .2rem }
  .laying .place-card > header { grid-area: name; flex-direction: column; gap: .3rem; align-items: start; padding: .5rem }
  .laying .question { grid-area: question; padding-inline: .5rem .2rem }
  .laying .vessels { grid-area: vessels; padding: .2rem .5rem }
  .laying .notes { grid-area: notes; margin-inline: .7rem }
  .laying .foods { grid-template-columns: repeat(4, auto) }

  /* The buttons that check and serve share a row, with the check's answer below it. */
  .laying > footer { grid-template-columns: 1fr 1fr; row-gap: 0 }
  .laying .check { display: contents }
  .laying > footer button { grid-row: 1; height: auto; padding-inline: .4rem; font-size: 1rem }
  .laying > footer [role=status] { grid-column: span 2 }
  .laying > footer > p { margin-top: .4rem }

  /* A visit has the player's dish, then the host's reply once there is one, then what to do next. */
  .visiting { grid-template: none / minmax(0, 27rem); justify-content: center }
  .visiting .places { display: contents }
  .visiting > :is(hgroup, footer) { grid-area: auto }
  .visiting .places > li { order: 4; overflow: hidden; border: 2px solid var(--ink); border-radius: 16px }
  .visiting .places > li.yours { order: 1 }
  .visiting .places > li:has(.verdict) { order: 2 }
  .visiting > footer { order: 3 }
}
