.court { grid-area: court; display: flex; flex-direction: column; align-items: center; gap: 6px }

ol {
  display: grid;
  grid-template: repeat(8, 47px) / repeat(4, 1fr);
  width: 100%;
  margin: 0;
  padding: 0;
  list-style: none;
  outline: none;
}

li { position: relative; display: grid; grid-area: calc(9 - var(--row)) / var(--side) / auto / span 2; min-width: 0; margin: 0 }
.place-0 { --side: 2 }
.place-1 { --side: 1 }
.place-2 { --side: 3 }

.outline {
  position: absolute;
  inset: -2px;
  width: calc(100% + 4px);
  height: calc(100% + 4px);
  overflow: visible;
  fill: none;
  stroke: var(--chalk);
  stroke-width: 1.8;
  stroke-linecap: round;
  opacity: .6;
  pointer-events: none;
}

.square-number { place-self: center; color: var(--faint-chalk); font-size: 20px; opacity: .7 }

.example {
  display: grid;
  place-content: center;
  justify-items: center;
  gap: 1px;
  padding: 0 8px;
  border-radius: 2px;
  color: var(--tone);
  font-size: 16px;
  background: color-mix(in srgb, var(--tone) 15%, transparent);
  cursor: pointer;
}

.tally { display: flex; align-items: center; gap: 5px; font-size: 11px; line-height: 1.2 }
.sighted { color: var(--chalk); font-size: 12px; line-height: 1.1 }
.sighted :global(.tick-or-cross) { color: var(--tone) }
.example:hover { background: color-mix(in srgb, var(--tone) 5%, transparent) }
.example:hover :global(.chalk) { filter: blur(.7px); opacity: .7 }

/* With less room the court lies on its side, and on a phone it folds into three rows. */
@media (max-width: 1100px) {
  .court { align-items: end; gap: 2px }
  ol { grid-template: repeat(4, 22px) / repeat(8, 1fr) }
  li { grid-area: var(--side) / var(--row) / span 2 }
  .example { padding: 0 4px; font-size: 14px }
}

@media (max-width: 600px) {
  ol { grid-template: repeat(3, 32px) / repeat(4, 1fr) }
  li { grid-area: auto }
  .court > button { height: 24px; min-height: 0 }
  .square-number { font-size: 16px }
}

@media (forced-colors: active) {
  .outline { stroke: CanvasText; opacity: 1 }
  .square-number { opacity: 1 }
  .sighted :global(.tick-or-cross) { color: inherit }
}
