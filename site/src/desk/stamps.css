.stamps { display: flex; flex-wrap: wrap; gap: 8px; --stamp: 80px }
.stamps.many { gap: 5px; --stamp: 48px }

/* The dotted outline is the colour of the desk, and so it bites perforations out of the edge. */
button {
  position: relative;
  display: grid;
  flex: none;
  justify-items: center;
  gap: 1px;
  width: var(--stamp);
  padding: 7px 7px 4px;
  border-radius: 0;
  background: var(--paper);
  color: var(--ink);
  font: 700 14px/1.2 var(--font-typed);
  text-transform: uppercase;
  transition: rotate .15s, translate .15s;
}

button::after { content: ""; position: absolute; inset: -3px; border: 5px dotted var(--desk) }
button :global(.picture) { width: 100%; background: var(--behind-picture) }
button:hover { translate: 0 -2px }
button[aria-pressed=true] { background: var(--post-red); color: #fff; rotate: -3deg }

.many button { width: calc((100% - 30px) / 7); padding: 4px 2px 3px; font-size: 10.5px; letter-spacing: -.04em }
.many button :global(.picture) { width: calc(100% - 5px) }
.many button::after { inset: -2px; border-width: 3px }

/* A short window may not have room for all the rows. */
@media (min-width: 821px) and (min-height: 550px) and (max-height: 640px) {
  .stamps.many { max-height: max(4rem, 100dvh - 27rem); margin: -4px; padding: 4px; overflow-y: auto; scrollbar-width: thin }
}

@media (max-width: 820px) {
  .stamps { flex-wrap: nowrap; overflow: auto hidden; padding: 4px; --stamp: 68px }
  .many button { width: 60px; font-size: 12px }
}

@media (max-width: 820px) and (max-height: 820px), (min-width: 560px) and (max-width: 960px) and (max-height: 450px) {
  .stamps { flex-wrap: nowrap; gap: 5px; overflow-x: auto; padding: 3px 4px; scrollbar-width: thin }
  .stamps button { width: 56px; padding: 4px 2px 3px; gap: 0; font-size: 11px }
  .stamps button :global(.picture) { width: 30px }
  .stamps button::after { inset: -2px; border-width: 3px }
}

/* At this width the last stamp in sight is cut off, which shows that there are more. */
@media (max-width: 559px) and (max-height: 820px) { .stamps button { width: 62px } }
