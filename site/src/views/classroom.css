.pavement {
  display: grid;
  grid-template:
    "court secret notes" auto
    "court words notes" 1fr
    / 216px minmax(0, 1fr) 280px;
  gap: 10px 28px;
  box-sizing: border-box;
  max-width: var(--page-width);
  margin: 0 auto;
  padding: 14px var(--gutter) 28px;
}

.secret { grid-area: secret }

.secret h2 {
  margin: 0;
  color: var(--faint-chalk);
  font-size: 12px;
  letter-spacing: .1em;
  text-transform: uppercase;
}

/* The score has its room from the start, or the heading could wrap and push the words down. */
.best { display: inline-block; width: 16.5em; overflow-x: clip; white-space: nowrap; text-overflow: ellipsis }

.rule { margin: 0; font-size: 18px; line-height: 1.3 }
.goal { margin: 2px 0 0; color: var(--faint-chalk); font-size: 14px }
.secret strong { color: var(--yellow-chalk) }

/* The notes take their height from the words, so a long list scrolls and the page stays as it is. */
aside { grid-area: notes; display: flex; flex-direction: column; gap: 10px; contain: size }
aside > :global(section) { min-height: 0; overflow-y: auto }

@media (max-width: 1100px) {
  .pavement { grid-template: "secret notes" auto "court notes" auto "words notes" 1fr / minmax(0, 1fr) 240px }
}

/* The notes would be far below the word that was just picked, so they wait at the window's foot,
   with the list folded away. The pavement always has room for them at their tallest. If the page
   shrank with them, a window that's scrolled to the end would scroll back, and take the words along.
   The scroll padding keeps the focus out from under them. */
@media (max-width: 760px) {
  :global(html) { --notes-room: min(300px, 100svh - var(--scene-room, 0px) - 56px); --spares-room: 0px; scroll-padding-bottom: calc(80px + var(--spares-room)) }
  :global(html:has(.spares)) { --spares-room: 36px }
  :global(html:has(aside.open, aside.learned)) { scroll-padding-bottom: calc(var(--notes-room) + 4px) }
  :global(.toasts) { --toasts-inset: auto 12px calc(76px + var(--spares-room)) auto }

  .pavement { grid-template: "secret" "court" "words" / minmax(0, 1fr); padding-bottom: calc(var(--notes-room) + 8px) }
  .rule { font-size: 16px }
  .goal { font-size: 13px }

  aside {
    position: fixed;
    inset: auto 0 0;
    z-index: 4;
    contain: none;
    gap: 4px;
    box-sizing: border-box;
    max-height: var(--notes-room);
    padding: 4px var(--gutter);
    background: var(--night);
    box-shadow: 0 -2px 8px rgb(0 0 0 / .4);
  }

  aside:not(.open) :global(.notebook) { display: none }
}

/* A small phone has to show a row of words as a lesson opens. The best score goes beside the button
   that washes the squares, which saves a line. */
@media (max-width: 600px) {
  .pavement { position: relative; row-gap: 4px; padding-top: 6px }
  .secret h2 { font-size: 11px; line-height: 1.3; letter-spacing: .04em }
  .best { position: absolute; grid-area: court; bottom: 5px; left: 0; width: auto }
  .best span { display: none }
  .rule { font-size: 14px; line-height: 1.2 }
  .goal { font-size: 12px; line-height: 1.25 }
}

/* In so short a window the report would leave no room for words, so it comes after them. */
@media (max-width: 760px) and (max-height: 299px) {
  :global(html:has(aside.learned)) { scroll-padding-bottom: calc(80px + var(--spares-room)) }
  .pavement { position: relative; padding-bottom: 320px }
  aside.learned { position: absolute; grid-area: auto; max-height: 316px; padding-bottom: calc(72px + var(--spares-room)) }
  aside.learned :global(.aids) { position: fixed; inset: auto 0 0; padding: 4px var(--gutter); background: inherit }
}
