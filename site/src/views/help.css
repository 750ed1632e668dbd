.help { width: min(680px, 100vw - 24px); max-width: none }
header { display: flex; flex-wrap: wrap; align-items: center; justify-content: space-between; gap: 8px }
h2, dd { margin: 0 }
p, ol, dl { margin: 10px 0 0 }
h3 { margin: 20px 0 0 }
h3, dt { color: var(--yellow-chalk) }
ol { display: grid; gap: 4px; padding-left: 1.4em }
dl { display: grid; grid-template-columns: auto 1fr; gap: 6px 14px }
dt { white-space: nowrap }
dd { font: italic 15px / 1.4 var(--font-visitor) }
