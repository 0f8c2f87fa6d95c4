.cover { display: grid; gap: 1.1rem; justify-items: center; max-width: 68rem; margin: 0 auto; padding: 1.5rem 1rem; text-align: center }
.cover h1 { font-size: clamp(2.3rem, 7vw, 3.8rem); line-height: 1.05 }
.cover h1 i { color: var(--red); font-weight: 400 }
.cover hgroup p { font-size: 1.15rem; font-style: italic }
.premise { max-width: 44rem; font-size: 1.1rem }

.frontispiece { display: grid; grid-template-columns: repeat(3, 1fr); width: 100%; overflow: hidden; border: 2px solid var(--ink); border-radius: 16px }

.casting { display: flex; flex-wrap: wrap; gap: 1rem 1.5rem; align-items: center; justify-content: center; width: 100% }
.casting .picker { flex: 0 1 31rem }
.casting .primary { min-width: 12.5rem }

@media (width < 40rem) {
  .frontispiece { grid-template-columns: repeat(2, 1fr) }
  .frontispiece > :nth-child(3) { display: none }
  .picker.animals button { font-size: .8rem }
}
