@import "stet/look";
@import "./paints.css";
@import "./layouts.css";

@palette { color: #c2412d; gray: warm }

:root {
  --ink: #37324a;
  --faded-ink: #675e6b;
  --desk: #f0e4cc;
  --paper: #fffcf4;
  --post-red: #c2412d;
  --blueprint: #2b5a96;
  --west-rain: #2f66ad;
  --east-rain: #7d45a8;
  --behind-picture: #d7e7b2;
  --lift: 0 1px 2px #5b432426, 0 6px 16px -6px #5b43244d;
  --font-heading: "Iowan Old Style", "Palatino Linotype", Palatino, Georgia, "Liberation Serif", serif;
  --font-typed: "Courier Prime", "Courier New", "Liberation Mono", monospace;

  /* The carrier's pace, which `step_time` in src/play.stet has to match. */
  --step-time: 320ms;
}

/* News of a find goes over the title, so that it covers no button. */
.toasts { --toasts-inset: 0 auto auto 12px; width: min(33rem, 100vw - 24px) }
.toast { background: var(--paper); font: 16px/1.3 var(--font-heading) }

html, .page { background: var(--desk); color: var(--ink) }

@media (prefers-reduced-motion: reduce) { :root { --step-time: 0s } }
