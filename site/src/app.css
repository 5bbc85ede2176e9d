/* The map is as large as the window's height allows, beside a column for the desk.
   site/layouts.css has every rule that depends on the window's size. */
.page {
  --desk-width: 24rem;
  --gap: 22px;
  max-width: max(60rem, (100dvh - 84px) * 936 / 640 + var(--desk-width) + var(--gap) + 40px);
  margin: 0 auto;
  padding: 0 20px 16px;
}

header { display: flex; align-items: center; justify-content: space-between; gap: 8px; min-height: 64px }
h1 { margin: 0 0 0 20px; font: italic 700 30px/1 var(--font-heading); white-space: nowrap }
.tools { display: flex; gap: 2px }

main {
  display: grid;
  grid-template: "map brief" auto "map desk" 1fr / minmax(0, 1fr) var(--desk-width);
  gap: 14px var(--gap);
}

.map { grid-area: map }
.brief { grid-area: brief; padding-top: 14px }
.desk { grid-area: desk; display: grid; grid-template-columns: minmax(0, 1fr); align-content: start; gap: 12px }
