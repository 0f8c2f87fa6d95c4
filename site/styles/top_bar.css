.top-bar { display: flex; gap: .5rem 1rem; align-items: center; justify-content: space-between; padding: .25rem max(1.25rem, 50% - 40.75rem); border-bottom: 1px solid #e2d3b4; background: var(--paper) }
.name { display: flex; gap: .4rem; align-items: center; white-space: nowrap }
.name .portrait { width: 2.4rem }
.name i { color: var(--red); font-weight: 400 }
.tools { display: flex }

.year { display: flex; gap: .9rem; margin: 0; padding: 0; color: var(--muted-foreground); font-size: .9rem; list-style: none }
.year li { display: flex; gap: .3rem; align-items: center; margin: 0; white-space: nowrap }
.year li::before { content: ""; width: .65rem; height: .65rem; border: 1.5px solid; border-radius: 50% }
.year .past::before, .year [aria-current]::before { background: currentColor }
.year [aria-current] { color: var(--red); font-weight: 700 }

dialog.reference { width: min(36rem, 100vw - 1.5rem); max-width: none; background: var(--paper); color: var(--ink) }
.reference > header { display: flex; align-items: center; justify-content: space-between }
.notebook-page { display: grid; grid-template: auto 1fr / 4rem 1fr; gap: .1rem .8rem }
.notebook-page .portrait { grid-row: span 2 }
.manners { display: grid; gap: .7rem; margin: 0; padding: 0; list-style: none }

/* On a small screen these words are only read aloud. */
@media (width < 72rem) {
  .year li:not([aria-current]) span { position: absolute; width: 1px; overflow: hidden; clip-path: inset(50%) }
  .year { gap: .35rem }
}

@media (width < 48rem) {
  .name b, .tools span { position: absolute; width: 1px; overflow: hidden; clip-path: inset(50%) }
  .top-bar { gap: .3rem; padding-inline: .5rem }
  .tools button { padding-inline: .55rem }
}

/* The narrowest phones have no room for the player's portrait beside "Housewarming". */
@media (width < 22.5rem) {
  .name .portrait { display: none }
}
