.plan > g { filter: drop-shadow(0 2px 1.5px #37324a55) }
.sheet { fill: var(--blueprint); stroke: #fff; stroke-width: 2 }
.tack { fill: #f5c543; stroke: var(--ink); stroke-width: 1.5 }
text { fill: #fff; font: 700 16px var(--font-typed); text-anchor: middle }
