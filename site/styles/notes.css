.notes { display: grid; gap: .15rem; margin: 0; padding: .45rem 0 0; border-top: 1px dashed #cdb991; outline: none; list-style: none; font-size: .92rem; line-height: 1.25 }
.notes li { display: flex; gap: .35rem; margin: 0 }
.notes svg { flex: none; width: 1em; height: 1em; margin-top: .12em }
.notes small { color: var(--muted-foreground); font-size: .78rem; font-style: italic; white-space: nowrap }
.notes button { height: auto; min-height: 0; padding: 0; font: inherit; white-space: normal; text-align: start }
.need svg, .grudge { color: var(--red) }
.ruled-out { display: block }
.promise { color: var(--blue) }
.grudge, .promise { font-weight: 700 }
:is(.grudge, .promise) small { display: inline-block; font-weight: 400; white-space: normal }
.liking svg { color: var(--green) }

.evening > aside { outline: none }
.letter, .gossip { margin: 0; padding: .55rem .7rem; border: 1px solid #cdb991; color: inherit; font-size: .92rem; line-height: 1.3 }
.letter { rotate: -1deg; background: #fff; box-shadow: 2px 3px 0 #e2d3b4; font-style: italic }
.signature { text-align: end }

.gossip { border-radius: 12px; border-color: #cdbfd6; background: #efe6f3 }
.gossip small { display: block; margin-top: .35rem; padding-top: .3rem; border-top: 1px dashed #cdbfd6; color: inherit; font-size: inherit; font-style: italic }
.gossip .portrait { float: left; width: 3.2rem; margin: -.4rem .3rem -.5rem -.3rem }
.gossip .crow { --coat: #27454f; --mouth: #8b919c }

button.envelope { display: flex; gap: .7rem; align-items: center; padding: .55rem .7rem; border: 2px dashed var(--red); border-radius: 12px; font-weight: 700; line-height: 1.25; text-align: start; white-space: normal; cursor: pointer }
button.envelope:hover { background: #ffe9ad }
.envelope svg { flex: none; width: 3.8rem; height: auto; rotate: -6deg }
.wax { fill: var(--red) }
