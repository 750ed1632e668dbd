form { display: grid; gap: 10px }
h2, p { margin: 0 }
select { width: 100% }
.preview { min-height: 3em; color: var(--faint-chalk) }
