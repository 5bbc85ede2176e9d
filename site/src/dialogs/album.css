.intro { margin: 0 0 12px; font: 16.5px/1.3 var(--font-heading) }

ul { display: flex; flex-wrap: wrap; gap: 8px; margin: 0; padding: 0 0 12px; list-style: none }
li { display: flex; flex: auto; align-items: center; justify-content: center; gap: 3px; min-width: 0; margin: 0; padding: 6px; border-radius: 4px; background: var(--paper); box-shadow: var(--lift) }
.arrow { color: var(--west-rain); font-weight: 700 }

.or { color: var(--faded-ink); font-family: var(--font-heading) }

.entry { display: grid; flex: 0 1 auto; width: 62px; justify-items: center; gap: 2px; min-width: 0; padding: 3px; border-radius: 6px; font: 700 12.5px/1.2 var(--font-typed) }
.entry :global(.picture) { width: 100%; border-radius: 4px; background: #d7e7b2 }
.accident :global(.picture) { background: #cfe3f5 }
.unknown { color: var(--faded-ink) }
.unknown :global(.picture) { background: #ece6d9 }
.unknown :global(.picture > *) { filter: brightness(0) invert(.68) }
.entry[aria-pressed=true] { box-shadow: 0 0 0 2.5px var(--post-red) }

.caption { position: sticky; bottom: -14px; margin: 0; padding: 10px 14px; border-radius: 4px; background: var(--ink); color: var(--paper); font: 17px/1.3 var(--font-heading) }
.caption b { font-family: var(--font-typed) }
.caption i { color: #f5d98a }
