.row { flex-wrap: nowrap }
button { flex: none; border: 1.5px solid rgb(255 255 255 / .3); background: none }
button:hover { border-color: var(--chalk) }
.hint { margin: 0; color: var(--yellow-chalk); font-size: 14px; line-height: 1.25 }
