@import "stet/look";
@import "./paints.css";

@palette { color: #c2412d; gray: warm }

:root {
  --ink: #37324a;
  --faded-ink: #675e6b;
  --desk: #f0e4cc;
  --paper: #fffcf4;
  --post-red: #c2412d;
  --blueprint: #2b5a96;
  --west-rain: #2f66ad;
  --east-rain: #7d45a8;
  --behind-picture: #d7e7b2;
  --lift: 0 1px 2px #5b432426, 0 6px 16px -6px #5b43244d;
  --font-heading: "Iowan Old Style", "Palatino Linotype", Palatino, Georgia, "Liberation Serif", serif;
  --font-typed: "Courier Prime", "Courier New", "Liberation Mono", monospace;

  /* The carrier's pace, which `step_time` in src/play.stet has to match. */
  --step-time: 320ms;
}

/* News of a find goes over the title, or on a phone over the brief, so that it covers no button. */
.toasts { --toasts-inset: 0 auto auto 12px; width: min(33rem, 100vw - 24px) }
@media (max-width: 820px) { .toasts { --toasts-inset: 42px auto auto 12px } }
.toast { background: var(--paper); font: 16px/1.3 var(--font-heading) }

/* Where the game fits the window, no notice reaches the envelope or its buttons. Stet's own, such as
   that a move couldn't be saved, go over the brief. */
@media (min-height: 550px) {
  .toasts { max-height: 14rem !important; overflow-y: auto }
  #notices { inset: 52px 8px auto auto; width: 16rem }
}

/* Beside a small desk, there's room for news under the map. */
@media (max-width: 820px) and (min-height: 550px) and (orientation: landscape) {
  .game ~ * .toasts { --toasts-inset: auto auto 8px 4px; width: calc(100% - var(--desk-width) - 20px) }
  .toast { gap: 4px; padding-inline: 8px 4px; font-size: 14px }
}

/* On a phone's side the brief is short, and what doesn't fit over it has to scroll. The list
   sets a max-height of its own inline. */
@media (min-width: 560px) and (max-width: 960px) and (max-height: 450px) {
  .toasts { --toasts-inset: 0 0 auto auto; width: calc(var(--desk-width) + 14px); max-height: max(6rem, 100dvh - 16rem) !important; padding: 0 6px 6px; overflow-y: auto }
  .toast { margin: 4px 0 0; gap: 4px; padding: 6px 4px 6px 8px; font-size: 14px; line-height: 1.15 }

  /* Stet's own messages, such as that a move couldn't be saved, would otherwise cover Wait. */
  #notices { inset: 4px 8px auto auto; width: 16rem }
}

html, .page { background: var(--desk); color: var(--ink) }

@media (prefers-reduced-motion: reduce) { :root { --step-time: 0s } }
