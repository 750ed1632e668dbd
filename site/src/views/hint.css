.row { flex-wrap: nowrap }
button { flex: none }
.hint { margin: 0; color: var(--yellow-chalk); font-size: 14px; line-height: 1.25 }
