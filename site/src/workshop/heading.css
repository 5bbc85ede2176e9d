.heading { display: grid; grid-template-columns: minmax(0, 1fr); gap: 8px }
.top { display: flex; justify-content: end; align-items: center; gap: 6px }
h2 { flex: 1; min-width: 0; margin: 0; outline: none; font: 700 22px/1.2 var(--font-heading) }
.top :global(button:not(.primary)) { background: var(--paper); box-shadow: var(--lift) }
input { width: 100%; background: var(--paper); font: 700 18px var(--font-heading) }

/* It always has room for two lines, so that a refusal doesn't move the map under a finger. */
.note { display: grid; align-content: center; min-height: 44px; font-size: 14px; line-height: 1.25; color: var(--faded-ink) }
p { margin: 0 }
.refusal:not(:empty) { padding: 4px 8px; border-left: 4px solid var(--post-red); border-radius: 4px; background: #fbe3d9; color: var(--ink) }
