.aids { display: flex; flex-wrap: wrap; align-items: center; gap: 4px 6px }
button { flex: none; border: 1.5px solid rgb(255 255 255 / .3); background: none }
button:enabled:hover { border-color: var(--chalk) }
button[aria-pressed="true"], button[aria-expanded="true"] { border-color: var(--chalk); color: var(--ink); background: var(--chalk) }
.hint { width: 100%; margin: 0; color: var(--yellow-chalk); font-size: 14px; line-height: 1.25 }
.helped { margin: 0; font-size: 12px; line-height: 1.25 }
.helped span { padding: 1px 6px; border-radius: 8px; background: rgb(255 255 255 / .16) }
.count, .unfold { display: none }

/* Each button has a place of its own, so none moves when another comes or goes. There's no room for
   a fourth beside the count, so "Rub out spares" shares the hint's row. */
@media (max-width: 760px) {
  .aids {
    display: grid;
    grid-template: "hint hint hint hint" auto "count unfold ask telescope" 22px "helped unfold ask telescope" 18px / 1fr 46px 46px 74px;
    gap: 0 4px;
  }

  .count { grid-area: count; display: block; margin: 0; font-size: 12px; line-height: 1; white-space: nowrap }
  .count strong { color: var(--yellow-chalk); font-size: 18px }
  .helped { grid-area: helped }
  .hint { grid-area: hint; font-size: 13px }
  .hint:not(:empty) { padding-bottom: 3px }
  button { flex-direction: column; gap: 1px; height: 40px; min-height: 0; padding: 0; font-size: 12px; line-height: 1 }
  .unfold { grid-area: unfold; display: flex }
  .ask { grid-area: ask }
  .telescope { grid-area: telescope }
  .spares { grid-area: 1 / unfold / 2 / telescope; align-self: end; flex-direction: row; gap: 6px; height: 32px; margin-bottom: 4px }
  .aids:has(.spares) .hint { grid-column: count; align-self: center }
}

@media (forced-colors: active) {
  button[aria-pressed="true"], button[aria-expanded="true"] { forced-color-adjust: none; border-color: Highlight; color: HighlightText; background: Highlight }
}
