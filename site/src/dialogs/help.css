.help { display: grid; grid-template-columns: repeat(auto-fit, minmax(min(17rem, 100%), 1fr)); gap: 14px }
section { display: grid; align-content: start; gap: 10px; padding: 16px; border-radius: 4px; background: var(--paper); box-shadow: var(--lift) }
h3 { margin: 0; font: 700 20px var(--font-heading) }
p { margin: 0; font: 16.5px/1.35 var(--font-heading) }

.example { display: flex; align-items: center; gap: 10px }
.example :global(.picture) { flex: none; width: 64px; border-radius: 8px; background: var(--behind-picture) }
.example b { display: block; font-family: var(--font-typed) }
.from-west b { color: var(--west-rain) }
.from-east b { color: var(--east-rain) }
