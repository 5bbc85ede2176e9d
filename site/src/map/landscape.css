.grass { fill: #cbe0a0 }
.grass.mown { fill: #c3da96 }
.border { fill: none; stroke: var(--ink); stroke-width: 2.5 }
.axes { fill: #7d7161; font: 600 14px var(--font-typed); text-anchor: middle }

path { fill: none; stroke-linecap: round; stroke-linejoin: round }
.tuft { stroke: #9dbf72; stroke-width: 2 }
.daisies { stroke: #fffdf7; stroke-width: 5 }

.banks { stroke: #5f9fae; stroke-width: 70 }
.channels { stroke: #8fcbdd; stroke-width: 62 }
.pool-bank { fill: #5f9fae }
.lakes, .pool { fill: #8fcbdd; stroke: #8fcbdd }
.ripple { stroke: #d9f0f3; stroke-width: 2.5 }
.islet { fill: #cbe0a0; stroke: #5f9fae; stroke-width: 3 }

.verges { stroke: #bd9f68; stroke-width: 33 }
.lanes { stroke: #ecd5a0; stroke-width: 28 }
.footpaths { stroke: #e4cd98; stroke-width: 10; stroke-dasharray: 2 13 }

@media (prefers-reduced-motion: no-preference) {
  .sprouts { animation: sprout .5s cubic-bezier(.3, 1.7, .5, 1); transform-origin: 0 28px }
}

@keyframes sprout { from { scale: .7 .1 } }
