.shower { transition: translate var(--step-time) linear; stroke-linecap: round; stroke-linejoin: round }
.from-west { --rain: var(--west-rain); --cloud: #eaf2fc; --shade: #4d9bff }
.from-east { --rain: var(--east-rain); --cloud: #f2e8fb; --shade: #b565ff }

.shade { fill: var(--shade); opacity: .27 }
.cloud { fill: var(--cloud); fill-opacity: .93; stroke: var(--rain); stroke-width: 2.2 }
.arrow { fill: none; stroke: var(--rain); stroke-width: 2.6 }
.rain { fill: none; stroke: var(--rain); stroke-width: 2; stroke-dasharray: 9 19; opacity: .6 }

@media (prefers-reduced-motion: no-preference) {
  .rain { animation: fall .45s linear infinite }
}

@keyframes fall { to { stroke-dashoffset: -28 } }
