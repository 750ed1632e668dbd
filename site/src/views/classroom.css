.pavement {
  display: grid;
  grid-template:
    "court secret notes" auto
    "court words notes" 1fr
    / 216px minmax(0, 1fr) 280px;
  gap: 10px 28px;
  box-sizing: border-box;
  max-width: var(--page-width);
  margin: 0 auto;
  padding: 14px var(--gutter) 28px;
}

.secret { grid-area: secret }

.secret h2 {
  margin: 0;
  color: var(--faint-chalk);
  font-size: 12px;
  letter-spacing: .1em;
  text-transform: uppercase;
}

/* The score has its room from the start, or the heading could wrap and push the words down. */
.best { display: inline-block; width: 16.5em; overflow-x: clip; white-space: nowrap; text-overflow: ellipsis }

.rule { margin: 0; font-size: 18px; line-height: 1.3 }
.goal { margin: 2px 0 0; color: var(--faint-chalk); font-size: 14px }
.secret strong { color: var(--yellow-chalk) }

aside { grid-area: notes; display: grid; align-content: start; gap: 12px }

@media (max-width: 1100px) {
  .pavement { grid-template: "secret notes" auto "court notes" auto "words notes" 1fr / minmax(0, 1fr) 240px }
}

/* The last row has room for the tallest notebook. If the page shrank with it, a window that's
   scrolled to the end would scroll back, and take the words along. */
@media (max-width: 760px) {
  .pavement { grid-template: "secret" "court" "words" 1fr "notes" minmax(380px, auto) / minmax(0, 1fr); padding-bottom: 12px }
  .rule { font-size: 16px }
  .goal { font-size: 13px }
  aside.learned { gap: 6px; padding: 8px 0 }
}

/* The report would be far below the word that was just picked, so it waits at the window's foot, if
   that leaves room for some words. The padding keeps the focus out from under it. */
@media (max-width: 760px) and (min-height: 300px) {
  aside.learned { grid-row: 1 / -1; align-self: end; position: sticky; bottom: 0; z-index: 2; background: var(--asphalt) }
  :global(html:has(aside.learned)) { scroll-padding-bottom: 260px }
}
