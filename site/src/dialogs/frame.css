.folder { width: min(62rem, 100vw - 20px); max-width: none; background: var(--desk); color: var(--ink) }
.title { display: flex; align-items: center; justify-content: space-between; margin-bottom: 8px }
h2 { margin: 0; font: italic 700 28px var(--font-heading) }
