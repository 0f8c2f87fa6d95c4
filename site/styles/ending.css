.ending { display: grid; gap: 2rem; max-width: 70rem; margin: 0 auto; padding: 1.5rem 1rem 3rem }
.ending > section { display: grid; gap: 1rem }
.ending h2 { font-size: 1.35rem; text-align: center }
.ending > button { justify-self: center }
.ending .fitting-room { justify-self: center; width: 100%; max-width: 56rem }

.moral { display: grid; gap: .5rem; justify-items: center; padding: 1.5rem 1rem 1.8rem; border: 6px double var(--ink); border-radius: 16px; background: var(--paper); text-align: center }
.moral .portrait { width: 8.5rem; border: 2px solid var(--ink); border-radius: 50%; padding: .5rem; background: #ffe9ad }
.moral h1 { font-size: clamp(1.8rem, 5vw, 2.8rem); outline: none }
.moral p { color: var(--red); font-size: clamp(1.2rem, 3vw, 1.6rem) }

.last-words, .reckoning, .chronicle { margin: 0; padding: 0; list-style: none }
.last-words li, .reckoning li, .chronicle li { margin: 0 }

.last-words { display: flex; flex-wrap: wrap; gap: 1.2rem; justify-content: center }
.last-words li { display: grid; flex: 1 1 9rem; max-width: 13rem; align-content: start; justify-items: center; line-height: 1.3; text-align: center }
.last-words .portrait { width: 6rem }
.last-words q { font-style: italic }

.reckoning { display: flex; flex-wrap: wrap; gap: .2rem 1.6rem; justify-content: center }
.reckoning b { font-size: 1.4rem }

.chronicle { display: grid; grid-template-columns: repeat(auto-fit, minmax(10rem, 1fr)); gap: .6rem }
.chronicle > li { display: flex; flex-direction: column; gap: .2rem; padding: .7rem; border: 1px solid #cdb991; border-radius: 12px; background: var(--paper) }
.chronicle h3 { font-size: 1.05rem }
.entry { display: flex; gap: .4rem; align-items: center; font-size: .95rem; line-height: 1.15 }
.entry svg { flex: none; width: 2.6rem }
.entry b { color: var(--tone) }
.entry small { display: block; font-size: .88rem; font-style: italic }
.entry .mishaps { font-style: normal }
.afterward { flex: 1; margin-top: .4rem; padding-top: .4rem; border-top: 1px dashed #cdb991; font-size: .92rem; font-style: italic; line-height: 1.3 }
