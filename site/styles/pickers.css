.picker { display: grid; grid-auto-flow: column; grid-auto-columns: minmax(0, 1fr); gap: 3px }

.picker button {
  display: flex;
  flex-direction: column;
  align-items: center;
  justify-content: end;
  gap: 0;
  min-width: 0;
  padding: 4px 1px 2px;
  border: 2px solid transparent;
  border-radius: 10px;
  font-size: .85rem;
  line-height: 1.3;
  text-align: center;
  cursor: pointer;
}

.picker button:hover { background: #f6e8cb }
.picker button[aria-pressed=true] { border-color: var(--ink); background: #ffe9ad; font-weight: 700 }
.picker svg { width: 100%; height: auto; max-width: 4.5rem }
.picker.animals button { font-size: 1rem }

.fitting-room { display: grid; grid-template-columns: repeat(auto-fit, minmax(min(18rem, 100%), 1fr)); gap: 1.5rem; align-items: center }
.fitting-room figure { margin: 0; text-align: center }
.fitting-room figure svg { display: block; width: 100%; border: 2px solid var(--ink); border-radius: 14px; background: #f3dfb4 }
.fitting-room figcaption { min-height: 3em; margin-top: .5rem; color: inherit; font-size: 1.05rem }
.fitting-room .segmented { align-self: center; justify-self: center }

.picker.foods { grid-auto-flow: row; grid-template-columns: repeat(auto-fit, minmax(5.2rem, 1fr)) }
.picker.foods button { font-size: .92rem }
.steam { fill: none; stroke: #b5a48c; stroke-width: 2; stroke-linecap: round }
.saucepan { fill: #6d6a70 }

.picker.seats { grid-auto-columns: 2rem; gap: 0 }
.picker.seats button { justify-content: center; height: 2rem; padding: 0 }
.picker.seats svg { width: 1.1rem }

.topics, .topics div { display: flex; flex-wrap: wrap; gap: .25rem; align-items: center; font-size: .92rem }
.topics span { margin-inline-end: auto; font-style: italic }
.topics button { padding-inline: .45rem; border: 1px solid #cdb991; background: #fff; font-size: .85rem }
.topics button:hover { background: #ffe9ad }
.question { outline: none }
.question q { display: block; font-size: .92rem; font-style: italic; line-height: 1.25 }
