.choices { display: grid; grid-template-columns: repeat(auto-fill, minmax(64px, 1fr)); gap: 5px; padding: 3px }

.choice {
  position: relative;
  display: grid;
  align-content: start;
  justify-items: center;
  gap: 2px;
  min-width: 0;
  margin: 0;
  padding: 4px 1px 3px;
  border-radius: 4px;
  background: var(--paper);
  box-shadow: var(--lift);
  color: var(--ink);
  font: 700 12px/1 var(--font-typed);
  text-align: center;
  text-transform: uppercase;
  cursor: pointer;
  touch-action: manipulation;
}

.choice.chosen { background: var(--post-red); color: #fff }
.choice input { position: absolute; inset: 0; width: 100%; height: 100%; margin: 0; opacity: 0; cursor: pointer }
.choice:has(:focus-visible) { outline: 3px solid var(--ink) }
.choice :global(.picture) { width: 44px; height: 44px; border-radius: 3px; background: #d7e7b2 }
.choice .picture.river { background: #8fcbdd }
