.stamps { display: flex; flex-wrap: wrap; gap: 8px; --stamp: 80px }
.stamps.many { gap: 5px; --stamp: 48px }

/* The dotted outline is the colour of the desk, and so it bites perforations out of the edge. */
button {
  position: relative;
  display: grid;
  flex: none;
  justify-items: center;
  gap: 1px;
  width: var(--stamp);
  padding: 7px 7px 4px;
  border-radius: 0;
  background: var(--paper);
  color: var(--ink);
  font: 700 14px/1.2 var(--font-typed);
  text-transform: uppercase;
  transition: rotate .15s, translate .15s;
}

button::after { content: ""; position: absolute; inset: -3px; border: 5px dotted var(--desk) }
button :global(.picture) { width: 100%; background: var(--behind-picture) }
button:hover { translate: 0 -2px }
button[aria-pressed=true] { background: var(--post-red); color: #fff; rotate: -3deg }

.many button { width: calc((100% - 30px) / 7); padding: 4px 2px 3px; font-size: 10.5px; letter-spacing: -.04em }
.many button :global(.picture) { width: calc(100% - 5px) }
.many button::after { inset: -2px; border-width: 3px }
