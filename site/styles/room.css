.room { display: block; width: 100%; height: auto }

.home-fox { --wall: #f3dcae; --panel: #d9b47a }
.home-stork { --wall: #d3e4e6; --panel: #9fbfc4 }
.home-hare { --wall: #e4ebc0; --panel: #b7c58a }
.home-bear { --wall: #f0d0b6; --panel: #cf9f7e }
.home-crow { --wall: #dcd7ea; --panel: #aea6c9 }
.home-tortoise { --wall: #cfe5d0; --panel: #9cbfa2 }

.housewarming { --sky: #c4dfe9; --hill: #a3c47c; --leaves: #b9d876 }
.may_day { --sky: #aedcf2; --hill: #8bc260; --leaves: #f8c4d4 }
.midsummer { --sky: #7cc5f0; --hill: #6fae48; --leaves: #3f8a3c }
.harvest { --sky: #f8c088; --hill: #cfa544; --leaves: #d25a2a }
.midwinter { --sky: #2f3f6e; --hill: #f3f6fb; --leaves: #dfe8f4 }

.beam, .stone, .soot, .lamp, .curtain { stroke: var(--ink); stroke-width: 2; stroke-linejoin: round }
.plaster { fill: var(--wall) }
.wainscot { fill: var(--panel) }
.panels, .mortar, .string { fill: none; stroke: var(--ink); stroke-width: 1.5; opacity: .3 }
.beam { fill: #8a5b38 }
.stone { fill: #c4b8a6 }
.soot { fill: #43302a }
.fireguard { fill: none; stroke: #8d8378; stroke-width: 3 }
.glow { fill: #ffe08a; opacity: .4 }
.flame { fill: #f2812c; transform-box: fill-box; transform-origin: bottom }
.flame.inner { fill: #ffd75e }
.lamp { fill: #fff0b0 }
.pennant { fill: #c8553d; opacity: .75 }
.pennant:nth-of-type(even) { fill: #4f9c93 }
.sky { fill: var(--sky) }
.sun { fill: #fff4bd }
.hill { fill: var(--hill) }
.leaves { fill: var(--leaves) }
.trunk, .frame { fill: none; stroke: #7a4f30; stroke-width: 5 }
.curtain { fill: #d8806a; transform-origin: 150px 30px }
.draft { fill: none; stroke: #5f97b5; stroke-width: 2.5; stroke-linecap: round; stroke-dasharray: 46 34; opacity: .6 }
.hanging-lantern { transform-origin: 100px 10px }

@media (prefers-reduced-motion: no-preference) {
  .flame { animation: flicker 1.1s ease-in-out infinite alternate }
  .flame.inner { animation-duration: .7s }
  .curtain { animation: billow 2.2s ease-in-out infinite alternate }
  .draft { animation: blow 2.4s linear infinite }
}

@keyframes flicker { to { transform: scale(.94, 1.1) skewX(-3deg) } }
@keyframes billow { to { transform: skewX(7deg) } }
@keyframes blow { to { stroke-dashoffset: -80 } }
