/* Every rule that depends on the window's size. The other sheets are for a large window, and each
   layout here changes what it has to.

   A window gets every layout that it matches. Where two set the same thing the later one wins, so
   each special case has to stay below the layouts that it refines. These windows get, in order:

     1920x1080  Fitted
     1280x720   Fitted, Laptop
     1366x625   Fitted, Laptop, Short laptop
     800x900    Icons, Narrow, Fitted, Stacked, Tight workshop
     390x700    Icons, Narrow, Fitted, Stacked, Tight workshop, Compact, Slim
     683x657    Icons, Narrow, Fitted, Stacked, Side by side, Tight workshop, Compact
     844x390    Icons, Tight workshop, Compact, Sideways
     667x375    Icons, Narrow, Tight workshop, Compact, Sideways

   The views' own sheets are loaded after this one, so each selector begins with `body` to outrank
   the same one there. When you move a boundary, move it in src/in_sight.tests too. */

/* Icons: the tools have no room for their labels. */
@media (max-width: 1140px) {
  body .tools .label { display: none }
}

/* Narrow: there's one column, with the desk under the map. */
@media (max-width: 820px) {
  body .page { padding: 0 10px 16px }
  body .page > header { min-height: 48px }
  body h1 { margin: 0; font-size: min(20px, 5vw) }
  body .tools { gap: 0 }
  body .tools button { width: min(34px, 8.6vw); min-width: 0; padding: 0 }
  body main { grid-template: "brief" "map" "desk" / minmax(0, 1fr); gap: 6px }
  body .map { margin: 0 -6px 0 -10px }
  body .brief { padding: 0 }
  body .desk { gap: 8px }

  body .commission { gap: 5px }
  body .commission h2 { font-size: 18px }
  body .commission > p { font-size: 15px }

  body .stamps { flex-wrap: nowrap; overflow: auto hidden; padding: 4px; --stamp: 68px }
  body .many button { width: 60px; font-size: 12px }

  body .envelope { height: 11rem; padding: 4px 10px }
  body .writing { padding: 0 0 4px; font-size: 32px }
  body .outcome .picture { width: 64px }
  body .controls { position: sticky; bottom: 0; padding: 6px 0; background: var(--desk) }

  body .tray { max-height: max(9rem, 100dvh - 17rem - 68.4vw) }

  /* The album's caption sticks to the dialog's edge, beyond its padding. */
  body .folder { padding: 14px }
  body .folder .caption { bottom: -14px }
  @media (hover: none) { body .help .keys { display: none } }

  /* News goes over the brief, since it would cover the tools beside the title. */
  body .toasts { --toasts-inset: 42px auto auto 12px }
}

/* Fitted: the game fits the window. Its brief gets the height that's left, and scrolls if it needs
   more. */
@media (min-height: 550px) {
  body .game { height: calc(100dvh - 80px); grid-template-rows: minmax(0, max-content) 1fr }

  /* No notice reaches the envelope or its buttons. Stet's own, such as that a move couldn't be
     saved, go over the brief. The list of toasts sets a max-height of its own inline. */
  body .toasts { max-height: 14rem !important; overflow-y: auto }
  body #notices { inset: 52px 8px auto auto; width: 16rem }
}

/* Laptop: a crowded village has several rows of stamps, so its brief and envelope are smaller. */
@media (min-width: 821px) and (min-height: 550px) and (max-height: 880px) {
  body .crowded, body .crowded .desk { row-gap: 8px }
  body .crowded .commission { gap: 5px }
  body .crowded .commission h2 { font-size: 18px }
  body .crowded .commission > p { font-size: 15px }
  body .crowded .envelope { --shrink: 1 }
}

/* Short laptop: every village has the smaller envelope, and rows of stamps may have to scroll. */
@media (min-width: 821px) and (min-height: 550px) and (max-height: 640px) {
  body .envelope { --shrink: 1 }
  body .stamps.many { max-height: max(4rem, 100dvh - 27rem); margin: -4px; padding: 4px; overflow-y: auto; scrollbar-width: thin }
}

/* Stacked: Narrow and Fitted at once, so the map shares the height with the brief. Its size depends
   only on the window, so that it doesn't move under a finger. */
@media (max-width: 820px) and (min-height: 550px) {
  body .page:has(.game) { padding-bottom: 0 }
  body .game { height: calc(100dvh - 48px); grid-template-rows: minmax(0, max-content) max-content 1fr; gap: 2px }
  body .game .desk { gap: 3px }
  body .game .board { max-width: max(230px, (100dvh - 18rem) * .96); margin-inline: auto }
}

/* Side by side: such a window that's wider than it's high has more room for the map beside the
   desk, and for news under the map. */
@media (max-width: 820px) and (min-height: 550px) and (orientation: landscape) {
  body .page { --desk-width: min(18rem, 52vw) }
  body .game { grid-template: "map brief" minmax(0, max-content) "map desk" 1fr / minmax(0, 1fr) var(--desk-width); gap: 6px 12px }
  body .game .board { max-width: none }

  body .game ~ * .toasts { --toasts-inset: auto auto 8px 4px; width: calc(100% - var(--desk-width) - 20px) }
  body .toast { gap: 4px; padding-inline: 8px 4px; font-size: 14px }
}

/* Tight workshop: in a narrow or a low window, its heading is smaller. */
@media (max-width: 820px), (max-height: 450px) {
  body .heading { gap: 4px }
  body .heading h2 { font-size: 18px }
}

/* Compact: on a phone, either way up, the brief and all that's on the desk are at their smallest. */
@media (max-width: 820px) and (max-height: 820px), (max-width: 960px) and (max-height: 450px) {
  body .commission { gap: 4px }
  body .commission h2 { font-size: 17px }
  body .commission > p { font-size: 14px; line-height: 1.2 }

  body .stamps { flex-wrap: nowrap; gap: 5px; overflow-x: auto; padding: 3px 4px; scrollbar-width: thin }
  body .stamps button { width: 56px; padding: 4px 2px 3px; gap: 0; font-size: 11px }
  body .stamps button .picture { width: 30px }
  body .stamps button::after { inset: -2px; border-width: 3px }

  body .envelope { height: 8.5rem; padding: 2px 8px; border-width: 5px }
  body .to { font-size: 14px }
  body .writing { padding: 0 0 2px; font-size: 22px }
  body .outcome { gap: 8px; padding-top: 2px }
  body .outcome .picture { width: 44px; border-radius: 6px }
  body .outcome :is(.arrives, .note, .verdict) { font-size: 13px; line-height: 1.2 }
  body .arrives strong { font-size: 18px }
  body .about { font-size: 14px; line-height: 1.2 }
  body .controls button { min-height: 44px }

  body .thanks { gap: 6px; padding: 10px }
  body .thanks h2 { font-size: 22px }
  body .thanks p { font-size: 15px }
  body .thanks .row { margin: 0; --gap: 6px }
  body .thanks .wax-seal { width: 52px }
}

/* Slim: on an upright phone the last stamp in sight is cut off, which shows that there are more. */
@media (max-width: 559px) and (max-height: 820px) {
  body .stamps button { width: 62px }
}

/* Sideways: a phone on its side. The page doesn't scroll, and the brief gets the height that the
   desk leaves. */
@media (min-width: 560px) and (max-width: 960px) and (max-height: 450px) {
  body .page {
    --desk-width: max(16rem, 100vw - 16px - (100dvh - 48px) * 936 / 640);
    display: grid;
    grid-template: "header brief" 38px "map brief" minmax(0, 1fr) "map desk" auto / minmax(0, 1fr) var(--desk-width);
    gap: 2px 6px;
    max-width: none;
    height: 100dvh;
    padding: 2px 8px 6px 2px;
  }

  body .page > header { grid-area: header; min-height: 0 }
  body h1 { margin: 0 0 0 10px; font-size: min(20px, 2.5vw) }
  body .tools { gap: 0 }
  body .tools button { width: min(40px, 5vw); min-width: 0; height: 38px; min-height: 0; padding: 0 }
  body main { display: contents }
  body .map { margin: 0; align-self: center }
  body .brief { padding: 4px 0 0 }
  body .desk { gap: 5px }
  body .controls { position: static; padding: 0 }

  /* The workshop only has room for its buttons, but a screen reader still hears the heading. */
  body .heading h2 { overflow: hidden; opacity: 0 }
  body .parts { gap: 12px }
  body .tray { height: calc(100dvh - 13.5rem); max-height: none }
  body .showers li { grid-template-columns: 3fr 4.6fr 2.6fr auto; gap: 3px; padding-inline: 4px 0 }
  body .showers select { padding-inline: 4px 26px }

  /* The brief is short, and news that doesn't fit over it has to scroll. Stet's own notices would
     otherwise cover Wait. */
  body .toasts { --toasts-inset: 0 0 auto auto; width: calc(var(--desk-width) + 14px); max-height: max(6rem, 100dvh - 16rem) !important; padding: 0 6px 6px; overflow-y: auto }
  body .toast { margin: 4px 0 0; gap: 4px; padding: 6px 4px 6px 8px; font-size: 14px; line-height: 1.15 }
  body #notices { inset: 4px 8px auto auto; width: 16rem }
}
