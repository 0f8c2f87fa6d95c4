/* The animals. Each sets its own colors, and they all share one ink. */
.fox { --coat: #e57a33; --shade: #b9561f; --patch: #fff4e2; --mouth: #e57a33; --ear: #5b3324; --neck: 34px }
.stork { --coat: #fffdf7; --shade: #3f4048; --mouth: #e8552f; --legs: #e8552f; --neck: 15px }
.hare { --coat: #c9a77c; --shade: #a8845a; --patch: #fbf0dc; --mouth: #f3e2c4; --ear: #eeaaa0; --nose: #c9656a; --neck: 28px }
.bear { --coat: #8a5a3a; --shade: #6c432a; --patch: #d9b285; --mouth: #d9b285; --ear: #d9b285; --neck: 54px }
.crow { --coat: #4d5470; --shade: #363b52; --mouth: #e9b949; --legs: #c9962b; --brow: #eef0fa; --neck: 32px }
.tortoise { --coat: #a5bd6b; --shade: #7d9749; --patch: #ecd590; --mouth: #c9cf85; --neck: 20px }

.coat, .shade, .shell, .edged, .line, .white, .tongue, .lip {
  stroke: var(--ink);
  stroke-width: 2.2;
  stroke-linejoin: round;
  stroke-linecap: round;
}

.coat { fill: var(--coat) }
.shade { fill: var(--shade) }
.patch { fill: var(--patch) }
.ear { fill: var(--ear) }
.mouth { fill: var(--mouth) }
.shell { fill: #96703c }
.nose { fill: var(--nose, var(--ink)) }
.blush { fill: #ee8d80; opacity: .45 }
.tongue { fill: #ee6f84; stroke-width: 1.2 }
.white { fill: #fff; stroke-width: 1.4 }
.pupil { fill: #231812 }
.line { fill: none }
.thin { stroke-width: 1.5 }
.brow { stroke: var(--brow, var(--ink)) }
.freckles { stroke: var(--shade); stroke-width: 4.5; stroke-linecap: round }
.legs { fill: none; stroke: var(--legs); stroke-width: 5 }
.neck { fill: none; stroke: var(--coat); stroke-width: var(--neck); stroke-linecap: round }
.neck-edge { fill: none; stroke: var(--ink); stroke-width: calc(var(--neck) + 4.4px) }

/* The vessels and the food. */
.plate { --glaze: #6f9fcb }
.bowl { --glaze: #a06c3c }
.cup { --glaze: #d9707a }
.crock { --glaze: #9c8a78 }
.jug { --glaze: #4f9c93 }
.jar { --glaze: #cc6a3b }

.wall-edge, .handle-edge { fill: none; stroke: var(--ink); stroke-linejoin: round }
.wall, .handle { fill: none; stroke: var(--glaze); stroke-linejoin: round }
.handle-edge { stroke-width: 8 }
.handle { stroke-width: 4 }
.inside { fill: color-mix(in srgb, var(--glaze) 18%, #fffdf6) }
.lip { fill: var(--glaze); stroke-width: 1.8 }

.patterns { position: absolute; width: 0; height: 0 }
.portion { opacity: .8 }
.fish_broth { fill: #5f97b5 }
.grape_juice { fill: #86399b }
.pea_soup { fill: #6ba32f }
.corn_chowder { fill: #f0b41c }
.minnows { fill: url(#minnows) }
.grapes { fill: url(#grapes) }
.peas { fill: url(#peas) }
.sweetcorn { fill: url(#sweetcorn) }

.cloth { fill: #fffaf0 }
.hem { stroke: #c8553d; stroke-width: 8; stroke-dasharray: 8 8; stroke-dashoffset: -2; opacity: .7 }

.shortfall { fill: none; stroke: #d0201a; stroke-width: 2.4; stroke-linecap: round }
.leaning .long-ears { transform: rotate(-72deg) }
.long-ears { transform-origin: -27px -8px }

@media (prefers-reduced-motion: no-preference) {
  .long-ears { transition: transform .6s }
  .eye { animation: blink 5.3s infinite }
  .hare .eye, .crow .eye { animation-duration: 3.7s }
  .bear .eye, .tortoise .eye { animation-duration: 6.9s }
  .trying .happy, .trying .calm { animation: nibble .7s ease-in-out infinite }
  .trying .troubled, .trying .cross { animation: strain 2.4s ease-in-out infinite }
  .shortfall { animation: pulse 1.2s ease-in-out infinite }
}

@keyframes blink { 0%, 95%, 100% { transform: none } 97.5% { transform: scaleY(.1) } }
@keyframes nibble { 50% { transform: translateX(-3px) } }
@keyframes strain { 0%, 50%, 70%, 90%, 100% { transform: none } 60%, 80% { transform: translateX(-7px) } }
@keyframes pulse { 50% { opacity: .35 } }
