.carrier { transition: translate var(--step-time) linear }

.washed { font: 700 38px var(--font-typed); text-anchor: middle; stroke: #fff; stroke-width: 5; paint-order: stroke }
.from-west { fill: var(--west-rain) }
.from-east { fill: var(--east-rain) }

@media (prefers-reduced-motion: no-preference) {
  .walking { animation: waddle .16s ease-in-out infinite alternate }
  .building :global(.hammer) { animation: knock .13s ease-in infinite alternate; transform-origin: -7px -7px }
  .washed { animation: tumble .7s ease-in; transform-box: fill-box; transform-origin: center }
}

@keyframes waddle { from { rotate: -5deg } to { rotate: 5deg; translate: 0 -3px } }
@keyframes knock { to { rotate: -55deg } }
@keyframes tumble { from { translate: 20px -92px; rotate: -200deg; scale: .6 } }
