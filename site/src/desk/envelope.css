/* Its height is fixed, so that Wait stays under the pointer while the forecast changes. */
.envelope {
  display: grid;
  grid-template-rows: auto auto 1fr;
  height: 13.5rem;
  padding: 10px 14px;
  border: 7px solid transparent;
  border-radius: 6px;
  background:
    linear-gradient(var(--paper) 0 0) padding-box,
    repeating-linear-gradient(135deg, var(--post-red) 0 14px, var(--paper) 0 24px, var(--west-rain) 0 38px, var(--paper) 0 48px) border-box;
  box-shadow: var(--lift);
}

p { margin: 0 }
.to { font: italic 15px var(--font-heading); color: var(--faded-ink) }
.note { font-size: 14px; line-height: 1.35; color: var(--faded-ink) }
.about { font: 17px/1.3 var(--font-heading) }

.writing { padding: 4px 0 6px; border-bottom: 1.5px dashed #d9ccb2; font: 700 44px/1.15 var(--font-typed); letter-spacing: .1em }
.writing del { position: relative; display: inline-block; text-decoration: none; color: var(--rain); opacity: .55; filter: blur(1.3px); translate: 0 5px; rotate: 9deg; text-shadow: 0 5px 4px, 0 11px 7px }
.from-west { --rain: var(--west-rain) }
.from-east { --rain: var(--east-rain) }

.outcome { display: flex; align-items: center; gap: 12px; padding-top: 6px }
.outcome :global(.picture) { flex: none; width: 80px; border-radius: 10px; background: var(--behind-picture) }
.arrives strong { font: 700 22px var(--font-typed) }

.verdict { font-size: 14px; font-weight: 600; color: var(--blueprint) }
.verdict.as-planned { color: #2c7346 }

.controls { display: flex; gap: 8px }
.controls button { min-height: 46px; font-size: 16px; touch-action: manipulation }
.controls button:not(.primary) { background: var(--paper); box-shadow: var(--lift) }
.controls button:not(.primary):hover { background: #fff }
.controls .icon { width: 46px }
.controls button:not(.icon) { flex: 1 }

@media (prefers-reduced-motion: no-preference) { .writing del { animation: run .5s ease-out } }
@keyframes run { from { opacity: 1; filter: none; translate: 0 0; rotate: 0deg } }

@media (max-width: 820px) {
  .envelope { height: 11rem; padding: 4px 10px }
  .controls { position: sticky; bottom: 0; padding: 6px 0; background: var(--desk) }
  .writing { padding: 0 0 4px; font-size: 32px }
  .outcome :global(.picture) { width: 64px }
}

@media (min-width: 821px) and (min-height: 640px) and (max-height: 880px) {
  :global(.crowded) .envelope { height: 10.5rem; padding: 4px 10px }
  :global(.crowded) .writing { padding: 0 0 2px; font-size: 28px }
  :global(.crowded) .outcome :global(.picture) { width: 64px }
}

/* In a short window, every village has that smaller envelope. */
@media (min-width: 821px) and (min-height: 550px) and (max-height: 640px) {
  .envelope { height: 10.5rem; padding: 4px 10px }
  .writing { padding: 0 0 2px; font-size: 28px }
  .outcome :global(.picture) { width: 64px }
}

@media (max-width: 820px) and (max-height: 820px), (min-width: 560px) and (max-width: 960px) and (max-height: 450px) {
  .envelope { height: 8.5rem; padding: 2px 8px; border-width: 5px }
  .to { font-size: 14px }
  .writing { padding: 0 0 2px; font-size: 22px }
  .outcome { gap: 8px; padding-top: 2px }
  .outcome :global(.picture) { width: 44px; border-radius: 6px }
  .arrives, .note, .verdict { font-size: 13px; line-height: 1.2 }
  .arrives strong { font-size: 18px }
  .about { font-size: 14px; line-height: 1.2 }
  .controls button { min-height: 44px }
}

@media (min-width: 560px) and (max-width: 960px) and (max-height: 450px) { .controls { position: static; padding: 0 } }
