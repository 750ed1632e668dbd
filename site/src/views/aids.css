.aids { display: flex; flex-wrap: wrap; align-items: center; gap: 4px 6px }
button { flex: none; border: 1.5px solid rgb(255 255 255 / .3); background: none }
button:hover { border-color: var(--chalk) }
button[aria-pressed="true"] { border-color: var(--chalk); color: var(--ink); background: var(--chalk) }
.hint { width: 100%; margin: 0; color: var(--yellow-chalk); font-size: 14px; line-height: 1.25 }
.helped { margin: 0; font-size: 12px; line-height: 1.25 }
.helped span { padding: 1px 6px; border-radius: 8px; background: rgb(255 255 255 / .16) }
