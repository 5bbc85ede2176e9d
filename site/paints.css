/* The paint box. A shape in a drawing is outlined in ink, and filled with the paint in its class. */
.drawing { stroke: var(--ink); stroke-width: 2; stroke-linecap: round; stroke-linejoin: round }
.drawing * { fill: var(--paint, none) }
.drawing .flat { stroke: none }
.drawing .fine { stroke-width: 1.2 }
.drawing .streak { fill: none; stroke: var(--paint, var(--ink)) }
.drawing .shadow { fill: #2f4a2a26; stroke: none }

.ink { --paint: var(--ink) }
.white { --paint: #fffdf7 }
.cream { --paint: #f8e9c8 }
.sand { --paint: #ecd5a0 }
.gold { --paint: #f5c543 }
.orange { --paint: #e8913f }
.red { --paint: #d65a45 }
.wine { --paint: #a23d3a }
.pink { --paint: #f5b1ae }
.plum { --paint: #8a66ad }
.blue { --paint: #477fbb }
.water { --paint: #8fcbdd }
.foam { --paint: #d9f0f3 }
.lime { --paint: #a9cc62 }
.leaf { --paint: #69a657 }
.moss { --paint: #3e7c55 }
.wood { --paint: #c48f58 }
.bark { --paint: #85583c }
.stone { --paint: #d2cdc4 }
.slate { --paint: #858da0 }
.night { --paint: #464866 }

/* Small movements that keep the village alive. */
@media (prefers-reduced-motion: no-preference) {
  .landscape :is(.spins, .bobs, .flickers, .rises) { transform-box: fill-box; transform-origin: center }
  .landscape .spins { animation: spin 14s linear infinite }
  .landscape .bobs { animation: bob 2.4s ease-in-out infinite alternate }
  .landscape .flickers { animation: flicker .7s ease-in-out infinite alternate; transform-origin: bottom }
  .landscape .rises { animation: rise 2s ease-in-out infinite alternate }
}

@keyframes spin { to { rotate: 1turn } }
@keyframes bob { from { translate: 0 -2px; rotate: -2deg } to { translate: 0 2px; rotate: 2deg } }
@keyframes flicker { to { scale: .9 1.12 } }
@keyframes rise { to { translate: 0 -5px; opacity: .65 } }

/* Any drawing becomes a blueprint by losing its paint, and swapping its ink for white. */
.blueprint { --ink: #fff }
.blueprint :is(path, rect, circle, ellipse)[class]:not([class=fine]) { --paint: var(--blueprint) }
.blueprint .shadow { display: none }
.blueprint * { animation: none !important }
