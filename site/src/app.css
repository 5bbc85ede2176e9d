/* The map is as large as the window's height allows, beside a column for the desk. */
.page {
  --desk-width: 24rem;
  --gap: 22px;
  max-width: max(60rem, (100dvh - 84px) * 936 / 640 + var(--desk-width) + var(--gap) + 40px);
  margin: 0 auto;
  padding: 0 20px 16px;
}

header { display: flex; align-items: center; justify-content: space-between; gap: 8px; min-height: 64px }
h1 { margin: 0 0 0 20px; font: italic 700 30px/1 var(--font-heading); white-space: nowrap }
.tools { display: flex; gap: 2px }

main {
  display: grid;
  grid-template: "map brief" auto "map desk" 1fr / minmax(0, 1fr) var(--desk-width);
  gap: 14px var(--gap);
}

.map { grid-area: map }
.brief { grid-area: brief; padding-top: 14px }
.desk { grid-area: desk; display: grid; grid-template-columns: minmax(0, 1fr); align-content: start; gap: 12px }

@media (max-width: 1140px) { .label { display: none } }

@media (max-width: 820px) {
  .page { padding: 0 10px 16px }
  header { min-height: 48px }
  h1 { margin: 0; font-size: min(20px, 5vw) }
  main { grid-template: "brief" "map" "desk" / minmax(0, 1fr); gap: 6px }
  .map { margin: 0 -6px 0 -10px }
  .brief { padding: 0 }
  .desk { gap: 8px }
  .tools { gap: 0 }
  .tools button { width: min(34px, 8.6vw); min-width: 0; padding: 0 }
}

/* The game fits the window. Its brief gets the height that's left, and scrolls if it needs more. */
@media (min-height: 550px) {
  .game { height: calc(100dvh - 80px); grid-template-rows: minmax(0, max-content) 1fr }
}

/* The map shares the height with the brief. Its size depends only on the window, so that it doesn't
   move under a finger. */
@media (max-width: 820px) and (min-height: 550px) {
  .page:has(.game) { padding-bottom: 0 }
  .game { height: calc(100dvh - 48px); grid-template-rows: minmax(0, max-content) max-content 1fr; gap: 2px }
  .game .desk { gap: 3px }
  .game :global(.board) { max-width: max(230px, (100dvh - 18rem) * .96); margin-inline: auto }
}

/* A small window that's wider than it's high has more room for the map beside the desk. */
@media (max-width: 820px) and (min-height: 550px) and (orientation: landscape) {
  .page { --desk-width: min(18rem, 52vw) }
  .game { grid-template: "map brief" minmax(0, max-content) "map desk" 1fr / minmax(0, 1fr) var(--desk-width); gap: 6px 12px }
  .game :global(.board) { max-width: none }
}

/* A crowded village has several rows of stamps, so on a laptop its brief and desk are smaller. */
@media (min-width: 821px) and (min-height: 550px) and (max-height: 880px) {
  .crowded, .crowded .desk { row-gap: 8px }
}

/* A phone on its side. The page doesn't scroll, and the brief gets the height that the desk leaves. */
@media (min-width: 560px) and (max-width: 960px) and (max-height: 450px) {
  .page {
    --desk-width: max(16rem, 100vw - 16px - (100dvh - 48px) * 936 / 640);
    display: grid;
    grid-template: "header brief" 38px "map brief" minmax(0, 1fr) "map desk" auto / minmax(0, 1fr) var(--desk-width);
    gap: 2px 6px;
    max-width: none;
    height: 100dvh;
    padding: 2px 8px 6px 2px;
  }

  header { grid-area: header; min-height: 0 }
  h1 { margin: 0 0 0 10px; font-size: min(20px, 2.5vw) }
  .tools { gap: 0 }
  .tools button { width: min(40px, 5vw); min-width: 0; height: 38px; min-height: 0; padding: 0 }
  main { display: contents }
  .map { margin: 0; align-self: center }
  .brief { padding: 4px 0 0 }
  .desk { gap: 5px }
}
