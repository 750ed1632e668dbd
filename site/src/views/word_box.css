.word-box { grid-area: words; position: relative; display: grid; align-content: start; gap: 8px }

h3 {
  display: flex;
  align-items: center;
  gap: 6px;
  margin: 0 0 4px;
  color: var(--tone);
  font-size: 14px;
}

.words { display: grid; grid-template-columns: repeat(auto-fill, minmax(78px, 1fr)); gap: 4px }

.word {
  position: relative;
  display: grid;
  place-items: center;
  height: 35px;
  padding: 0 5px 4px;
  border: 1.5px solid transparent;
  border-radius: 7px;
  color: color-mix(in srgb, var(--tone) 90%, var(--asphalt));
  font-size: 13px;
  background: rgb(0 0 0 / .2);
  cursor: pointer;
  transition: background-color 200ms, color 200ms;
}

.word.mistaken { color: var(--tone); background: color-mix(in srgb, var(--tone) 13%, transparent) }
.word:hover { border-color: var(--tone) }
.word[aria-pressed="true"] { color: var(--ink); background: var(--tone) }
.word.hinted { z-index: 1; box-shadow: 0 0 0 3px var(--yellow-chalk); animation: nudge 300ms 6 alternate }
@keyframes nudge { to { scale: 1.15 } }

/* The room under a word is always there, so the telescope moves none of its letters. */
.sighting { position: absolute; bottom: -1px; color: var(--chalk); font-size: 12px; font-weight: 400; line-height: 1 }
.word[aria-pressed="true"] .sighting { color: inherit }

.dot { display: inline-block; width: 6px; height: 6px; border-radius: 50% }
.dot.mistaken { background: var(--yellow-chalk) }
.word .dot { position: absolute; top: 0; right: 0 }
.word .dot.marked { top: auto; bottom: 0; border-radius: 0; background: var(--blue-chalk); rotate: 45deg }

.key {
  position: absolute;
  top: 0;
  right: 0;
  display: flex;
  align-items: center;
  gap: 6px;
  margin: 0;
  color: var(--faint-chalk);
  font-size: 13px;
}

@media (max-width: 600px) {
  .words { grid-template-columns: repeat(auto-fill, minmax(68px, 1fr)) }
  h3, .key { line-height: 16px }
  .word { height: 40px }
  .sighting { bottom: 1px }
}

/* Each word has a border here, which the dots keep clear of. Mixed with the theme's ink, they stay
   yellow and blue, and are dark enough for a light theme. */
@media (forced-colors: active) {
  .word[aria-pressed="true"] { color: Canvas; background: CanvasText }
  .word.hinted { forced-color-adjust: none; box-shadow: 0 0 0 1px Canvas, 0 0 0 4px Highlight }
  .word.hinted:not([aria-pressed="true"]) { border-color: CanvasText; color: CanvasText; background: Canvas }
  .word .sighting { color: inherit }
  .dot { forced-color-adjust: none; width: 7px; height: 7px }
  .dot.mistaken { background: color-mix(in srgb, gold 55%, CanvasText) }
  .word .dot { top: 1px; right: 1px }
  .word .dot.marked { right: 2px; bottom: 2px; background: color-mix(in srgb, dodgerblue 70%, CanvasText) }
}
