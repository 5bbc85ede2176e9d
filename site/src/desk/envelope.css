/* Its height is fixed, so that Wait stays under the pointer while the forecast changes.
   On a laptop, layouts.css asks for a smaller envelope by setting --shrink to 1. */
.envelope {
  --shrink: 0;
  display: grid;
  grid-template-rows: auto auto 1fr;
  height: calc(13.5rem - 3rem * var(--shrink));
  padding: calc(10px - 6px * var(--shrink)) calc(14px - 4px * var(--shrink));
  border: 7px solid transparent;
  border-radius: 6px;
  background:
    linear-gradient(var(--paper) 0 0) padding-box,
    repeating-linear-gradient(135deg, var(--post-red) 0 14px, var(--paper) 0 24px, var(--west-rain) 0 38px, var(--paper) 0 48px) border-box;
  box-shadow: var(--lift);
}

p { margin: 0 }
.to { font: italic 15px var(--font-heading); color: var(--faded-ink) }
.note { font-size: 14px; line-height: 1.35; color: var(--faded-ink) }
.about { font: 17px/1.3 var(--font-heading) }

.writing {
  padding: calc(4px - 4px * var(--shrink)) 0 calc(6px - 4px * var(--shrink));
  border-bottom: 1.5px dashed #d9ccb2;
  font: 700 calc(44px - 16px * var(--shrink))/1.15 var(--font-typed);
  letter-spacing: .1em;
}

.writing del { position: relative; display: inline-block; text-decoration: none; color: var(--rain); opacity: .55; filter: blur(1.3px); translate: 0 5px; rotate: 9deg; text-shadow: 0 5px 4px, 0 11px 7px }
.from-west { --rain: var(--west-rain) }
.from-east { --rain: var(--east-rain) }

.outcome { display: flex; align-items: center; gap: 12px; padding-top: 6px }
.outcome :global(.picture) { flex: none; width: calc(80px - 16px * var(--shrink)); border-radius: 10px; background: var(--behind-picture) }
.arrives strong { font: 700 22px var(--font-typed) }

.verdict { font-size: 14px; font-weight: 600; color: var(--blueprint) }
.verdict.as-planned { color: #2c7346 }

.controls { display: flex; gap: 8px }
.controls button { min-height: 46px; font-size: 16px; touch-action: manipulation }
.controls button:not(.primary) { background: var(--paper); box-shadow: var(--lift) }
.controls button:not(.primary):hover { background: #fff }
.controls .icon { width: 46px }
.controls button:not(.icon) { flex: 1 }

@media (prefers-reduced-motion: no-preference) { .writing del { animation: run .5s ease-out } }
@keyframes run { from { opacity: 1; filter: none; translate: 0 0; rotate: 0deg } }
