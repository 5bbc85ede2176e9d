/* A tray scrolls by itself, so that the map stays in sight beside or above it. */
.tray { max-height: max(12rem, 100dvh - 18rem); margin: 0; padding: 0; overflow-y: auto }

.choices { display: grid; grid-template-columns: repeat(auto-fill, minmax(64px, 1fr)); gap: 5px; padding: 3px }

.choice {
  position: relative;
  display: flex;
  flex-direction: column;
  align-items: center;
  gap: 2px;
  min-width: 0;
  margin: 0;
  padding: 4px 1px 3px;
  border-radius: 4px;
  background: var(--paper);
  box-shadow: var(--lift);
  color: var(--ink);
  font: 700 12px/1 var(--font-typed);
  text-align: center;
  text-transform: uppercase;
  cursor: pointer;
  touch-action: manipulation;
}

.choice.chosen { background: var(--post-red); color: #fff }
.choice input { position: absolute; inset: 0; width: 100%; height: 100%; margin: 0; opacity: 0; cursor: pointer }
.choice:has(:focus-visible) { outline: 3px solid var(--ink) }
.choice :global(.picture) { width: 40px; height: 40px; border-radius: 3px; background: var(--behind-picture) }
.choice .picture.river { background: #8fcbdd }

ul { margin: 0; padding: 3px; list-style: none }
li { margin: 0 }
.nothing { margin: 8px 3px; font: italic 16px var(--font-heading); color: var(--faded-ink) }

.showers { display: grid; gap: 6px }
.showers li { display: grid; grid-template-columns: 3fr 4.5fr 3fr auto; align-items: end; gap: 6px; padding: 4px 4px 6px 8px; border-left: 5px solid var(--rain); border-radius: 4px; background: var(--paper); box-shadow: var(--lift) }
.showers label { gap: 1px; min-width: 0; margin: 0; font-size: 12px; color: var(--faded-ink) }
.showers select { width: 100%; min-width: 0; color: var(--ink) }
.from-west { --rain: var(--west-rain) }
.from-east { --rain: var(--east-rain) }

.blueprints { display: flex; flex-wrap: wrap; gap: 5px }
.blueprints button { display: flex; align-items: center; gap: 5px; min-height: 34px; padding: 4px 8px; border-radius: 3px; background: var(--blueprint); color: #fff; font: 14px/1.3 var(--font-typed) }
