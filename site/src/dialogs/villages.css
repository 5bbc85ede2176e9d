.making { display: flex; flex-wrap: wrap; align-items: center; gap: 8px 14px; margin-bottom: 16px }
.making button { min-height: 44px }
.making p { margin: 0 }
h3 { margin: 22px 0 12px; font: 700 20px var(--font-heading) }
h3 small { font-weight: 400; color: var(--faded-ink) }

ul { display: grid; grid-template-columns: repeat(auto-fill, minmax(min(13rem, 40vw), 1fr)); gap: 14px; margin: 0; padding: 0; list-style: none }

.postcard { position: relative; display: grid; align-content: start; gap: 5px; width: 100%; height: 100%; padding: 8px; border-radius: 4px; background: var(--paper); box-shadow: var(--lift); font: 700 16px/1.2 var(--font-heading); text-align: left; white-space: normal; transition: rotate .15s }
.postcard > svg { width: 100%; height: auto }
.postcard > span { white-space: pre-wrap; overflow-wrap: anywhere }
.postcard:hover { rotate: -1.5deg }
.postcard[aria-current=true] { box-shadow: 0 0 0 3px var(--post-red) }
.postcard :global(.wax-seal) { position: absolute; top: -8px; right: -8px; width: 48px; height: 48px }
