.delighted, .content { --tone: var(--green) }
.accident { --tone: var(--blue) }
.insult { --tone: var(--red) }

.place > .room { grid-area: 1 / 1 }

.stamp {
  grid-area: 1 / 1;
  place-self: end start;
  margin: 0 0 .3rem .8rem;
  padding: .05rem .6rem;
  rotate: -4deg;
  border: 4px double var(--tone);
  border-radius: 8px;
  background: var(--paper);
  color: var(--tone);
  font-size: 1.15rem;
  letter-spacing: .08em;
  text-transform: uppercase;
}

.place-card .portrait { display: block; width: 3.4rem; margin: -.3rem 0 }
.speech { display: grid; gap: .35rem; line-height: 1.35 }
.speech .verdict { font-weight: 700 }
.speech .truth { padding: .35rem .55rem; border-radius: 8px; background: #efe6f3; font-size: .92rem; font-style: italic }
.summary { padding: .2rem 0 .5rem; font-size: 1.1rem; font-style: italic }
.speech .verdict { outline: none }
.apologies, .telling { display: grid; gap: .4rem; margin-bottom: .4rem; outline: none; line-height: 1.3 }
.apologies button { border: 1.5px solid; background: var(--paper); color: var(--blue); font-size: 1rem }
.apologies button:hover { background: #ffe9ad }
:is(.apologies, .telling) q { font-weight: 700 }
.telling:empty { display: none }
.telling .topics { justify-content: center }
.telling .topics span { flex-basis: 100% }
.check { display: grid }
.check button { border: 1.5px solid; background: var(--paper); color: var(--blue); font-size: 1rem }
.check button:enabled:hover { background: #ffe9ad }
.check [role=status] { scroll-margin: .5rem }
.check p { margin-top: .4rem; padding: .35rem .55rem; border-inline-start: 4px solid var(--tone); border-radius: 8px; background: var(--paper); font-style: italic; line-height: 1.3; text-align: start }
.evidence { display: grid; gap: .3rem; margin: .2rem 0 .5rem; padding: 0; list-style: none; font-style: italic; line-height: 1.3 }
.answers { display: grid; grid-template-columns: repeat(auto-fit, minmax(9rem, 1fr)); gap: .5rem }
.answers button { border-color: var(--tone); background: var(--tone) }
.answers button:hover { filter: brightness(1.15) }

.bubble { fill: var(--paper); stroke: var(--ink); stroke-width: 1.8 }
.symbol { stroke-width: 2; stroke-linecap: round; stroke-linejoin: round }
.heart .symbol { fill: #dc4a5e }
.storm .bubble { fill: #f8d5cb }
.storm .symbol { fill: #463f52 }
.queasy .bubble { fill: #c5dc8a }
.queasy .symbol { fill: none; stroke: var(--ink) }
.sweat .symbol { fill: #3f96d2 }
.bump .symbol { fill: #ffd75e; stroke: #d0201a; stroke-width: 1.6 }
.frost .symbol { fill: none; stroke: #3f86c2 }

/* The words wait for the diners to lean in, and the stamps come down one after another. */
@media (prefers-reduced-motion: no-preference) {
  .later { animation: appear .5s 1.1s backwards }
  .arriving { animation: appear .5s }
  .stamp { animation: thump .3s 1.5s cubic-bezier(.5, 0, .9, .6) backwards }
  .visiting .stamp { animation-delay: 0s }
  .dining .lantern-seat .stamp { animation-delay: 1.9s }
  .dining .window-seat .stamp { animation-delay: 2.3s }
  .sign { animation: appear .4s, bob 1.6s ease-in-out infinite alternate }
  .room:has(.bump) .hanging-lantern { animation: swing .8s ease-in-out infinite alternate }
  .room:has(.frost) .figure { animation: shiver .14s linear infinite alternate }
}

@keyframes appear { from { opacity: 0 } }
@keyframes thump { from { opacity: 0; scale: 2.2 } }
@keyframes bob { to { transform: translateY(-5px) } }
@keyframes swing { from { transform: rotate(-13deg) } to { transform: rotate(13deg) } }
@keyframes shiver { to { transform: translateX(1.6px) } }
