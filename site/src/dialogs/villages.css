.make { display: flex; align-items: center; gap: 14px; margin-bottom: 16px }
.make button { flex: none; min-height: 44px }
.make p { margin: 0; font-size: 14px; line-height: 1.25; color: var(--faded-ink) }
h3 { margin: 22px 0 12px; font: 700 20px var(--font-heading) }
h3 small { font-weight: 400; color: var(--faded-ink) }

ul { display: grid; grid-template-columns: repeat(auto-fill, minmax(min(13rem, 40vw), 1fr)); gap: 14px; margin: 0; padding: 0; list-style: none }
li { display: grid; grid-template: 1fr auto / minmax(0, 1fr); gap: 2px; margin: 0 }
.kept { outline: none }
.actions { display: flex; flex-wrap: wrap }
.actions button { min-height: 36px; padding: 0 8px }

.postcard { position: relative; display: grid; align-content: start; gap: 5px; width: 100%; height: 100%; padding: 8px; border-radius: 4px; background: var(--paper); box-shadow: var(--lift); font: 700 16px/1.2 var(--font-heading); text-align: left; white-space: normal; transition: rotate .15s }
.postcard > svg { width: 100%; height: auto }
.postcard > span { white-space: pre-wrap; overflow-wrap: anywhere }
.postcard small { font: 13px/1.2 var(--font-sans); color: var(--faded-ink) }
.postcard:hover { rotate: -1.5deg }
.postcard[aria-current=true] { box-shadow: 0 0 0 3px var(--post-red) }
.postcard :global(.wax-seal) { position: absolute; top: -8px; right: -8px; width: 48px; height: 48px }
