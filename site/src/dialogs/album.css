.intro { margin: 0 0 12px; font: 16.5px/1.3 var(--font-heading) }

ul { margin: 0; padding: 0; list-style: none }
li { display: flex; align-items: center; gap: 3px; margin: 0 }

.families { display: flex; flex-wrap: wrap; gap: 8px; padding-bottom: 12px; container-type: inline-size }
.family { flex: auto; justify-content: center; padding: 6px; border-radius: 4px; background: var(--paper); box-shadow: var(--lift) }
.arrow { display: flex; color: #858585 }
.arrow.from-west { color: var(--west-rain) }
.arrow.from-east { color: var(--east-rain) }
.arrow :global(svg) { width: 14px; height: 14px }

/* A thin line has too little colour to tell blue from purple. */
.arrow:is(.from-west, .from-east) :global(svg) { stroke-width: 4.5 }

/* There are two winds, so a fork has two branches. Their arrows fan out from the word between. */
.forked > :first-child > .arrow { translate: 0 20px; rotate: -35deg }
.forked > :last-child > .arrow { translate: 0 -20px; rotate: 35deg }

/* The longest family is four words across, and has to fit a phone. */
.entry { display: grid; width: min(62px, 25cqw - 18px); justify-items: center; gap: 2px; min-width: 0; padding: 3px; border-radius: 6px; font: 700 12.5px/1.2 var(--font-typed) }
.entry :global(.picture) { width: 100%; border-radius: 4px; background: var(--behind-picture) }
.accident :global(.picture) { background: #cfe3f5 }
.unknown { color: var(--faded-ink) }
.unknown :global(.picture) { background: #ece6d9 }
.unknown :global(.picture > *) { filter: brightness(0) invert(.68) }
.entry[aria-pressed=true] { box-shadow: 0 0 0 2.5px var(--post-red) }

.caption { position: sticky; bottom: -24px; margin: 0; padding: 10px 14px; border-radius: 4px; background: var(--ink); color: var(--paper); font: 17px/1.3 var(--font-heading) }
.caption b { font-family: var(--font-typed) }
.caption i { color: #f5d98a }
