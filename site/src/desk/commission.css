h2, p, ul { margin: 0; padding: 0 }
h2 { font: 700 22px/1.2 var(--font-heading) }

/* It scrolls if it's given too little height. A shadow then shows that there's more below, until
   the end scrolls up to cover it. The padding keeps a focus ring from being cut off. */
.commission {
  display: grid;
  gap: 7px;
  position: relative;
  max-height: 100%;
  margin-inline: -4px;
  padding-inline: 4px;
  overflow-y: auto;
  background:
    linear-gradient(var(--desk) 0 0) bottom / 100% 14px no-repeat local,
    radial-gradient(farthest-side at bottom, #5b432480, transparent) bottom / 100% 14px no-repeat;
}

.commission h2 { white-space: pre-wrap; overflow-wrap: anywhere }
.commission > p { font: 16.5px/1.3 var(--font-heading) }

.own { display: flex; gap: 6px }
.own :global(button) { background: var(--paper); box-shadow: var(--lift) }

ul { display: flex; flex-wrap: wrap; gap: 5px; list-style: none }
.wish { display: flex; align-items: center; gap: 5px; padding: 4px 8px; border-radius: 3px; background: var(--blueprint); color: #fff; font: 14px/1.3 var(--font-typed); text-transform: uppercase }
.wish.met { background: #3e7c55; opacity: 1 }

.tally { font-size: 14px; color: var(--faded-ink) }
details { margin: 0; padding: 0; border: 0; background: none; font-size: 14px; color: var(--faded-ink) }
summary { display: flex; justify-content: space-between; min-height: 0; padding: 0; font-weight: 400; list-style: none; color: inherit }
summary::before, summary::after { display: none }
.hint { color: var(--post-red); text-decoration: underline dotted; text-underline-offset: 3px }
details p { margin: 6px 0 2px; scroll-margin: 2px; padding: 6px 10px; border-radius: 4px; background: #fbf0b8; color: var(--ink) }

.thanks { display: grid; justify-items: center; gap: 10px; padding: 22px 20px 26px; border-radius: 6px; background: var(--paper); box-shadow: var(--lift); text-align: center }
.thanks h2 { font-size: 30px; font-style: italic }
.thanks p { font: 17px/1.3 var(--font-heading); text-wrap: balance }
.thanks .row { justify-content: center; margin-top: 6px }
.thanks button { min-height: 44px; font-size: 15px }
.thanks :global(.wax-seal) { width: 104px }

@media (prefers-reduced-motion: no-preference) {
  .thanks :global(.wax-seal) { animation: press .5s .25s cubic-bezier(.3, 1.4, .5, 1) backwards }
}

@keyframes press { from { opacity: 0; scale: 2.4; rotate: -25deg } }
