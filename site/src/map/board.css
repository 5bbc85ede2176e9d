.board { position: relative; aspect-ratio: 936 / 640; user-select: none }
.landscape { position: absolute; inset: 0; width: 100%; height: 100%; will-change: transform }

/* The buttons cover the 900 by 600 units of the picture that are inside its margins. */
.plots {
  position: absolute;
  inset: calc(100% * 28 / 640) calc(100% * 12 / 936) calc(100% * 12 / 640) calc(100% * 24 / 936);
  display: grid;
  grid-template: repeat(6, 1fr) / repeat(9, 1fr);
}

.plots button { min-width: 0; min-height: 0; height: auto; padding: 0; border-radius: 14%; background: none; cursor: pointer; touch-action: manipulation }
@media (hover: hover) { .plots button:not([aria-pressed=true]):hover { background: #ffffff38; box-shadow: inset 0 0 0 2px #ffffffb0 } }

/* A dashed outline shows the empty plots that the chosen word can be posted to. */
.plots button { position: relative }
.pegged[aria-pressed=false]::after { content: ""; position: absolute; inset: 30%; border: 2px dashed #5d8a4466; border-radius: 22% }

.plots button.refused { box-shadow: inset 0 0 0 3px var(--ink); background: repeating-linear-gradient(45deg, #37324a30 0 4px, transparent 4px 10px) }
