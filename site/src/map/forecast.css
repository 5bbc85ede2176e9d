.trail, .trail-over-clouds { fill: none; stroke: var(--post-red); stroke-width: 7; stroke-dasharray: 0 14.3; stroke-linecap: round; stroke-linejoin: round }
.paper { fill: #fffaf0; stroke: var(--post-red); stroke-width: 3.5 }

text { font: 700 19px var(--font-typed); text-anchor: middle }
.drop path { stroke: #fff; stroke-width: 2.5 }
.drop text { fill: #fff; font-size: 23px }
.from-west { fill: var(--west-rain) }
.from-east { fill: var(--east-rain) }

.word-tag rect { fill: #fffdf7; stroke: var(--ink); stroke-width: 2 }
.word-tag text { fill: var(--ink) }
