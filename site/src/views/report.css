.report {
  display: grid;
  justify-items: center;
  gap: 10px;
  padding: 16px;
  border: 2px solid var(--yellow-chalk);
  border-radius: 14px 18px 12px 20px;
  background: rgb(255 214 107 / .07);
  text-align: center;
}

h2 { margin: 0; color: var(--yellow-chalk); font-size: 22px }
p { margin: 0; font-size: 14px; line-height: 1.35 }
strong { display: block; font-size: 16px }
.agreement { color: var(--faint-chalk) }

.hats { display: block; width: var(--hats-width, 150px); overflow: visible }
.hats path { fill: var(--faint-chalk); opacity: .25 }
.hats .earned { fill: var(--yellow-chalk); opacity: 1 }
.report .earned { animation: toss 500ms ease-out backwards }
@keyframes toss { from { opacity: 0; translate: 0 -22px; rotate: -50deg } }

.praise { display: flex; flex-wrap: wrap; align-items: center; justify-content: center; gap: 0 6px; color: var(--yellow-chalk) }
.praise small { color: var(--faint-chalk); font-size: 12px }
.rosette { display: block; width: var(--rosette-width, 24px) }
.ribbons { fill: #c93a52 }
.pleats { fill: #f2546b; stroke: #f2546b; stroke-width: 6; stroke-linecap: round; stroke-dasharray: 0 1 }
.boss { fill: var(--yellow-chalk) }

@media (max-width: 760px) {
  .report { grid-template-columns: 1fr fit-content(120px); align-items: center; justify-items: start; gap: 6px; padding: 10px 12px; text-align: left; --hats-width: 96px }
  .report :global(.primary) { height: auto; padding-block: 4px; white-space: normal }
  h2 { font-size: 18px }
  .praise { grid-column: 1 / -1; --rosette-width: 14px }
  .agreement { order: 1; grid-column: 1 / -1; font-size: 12px }
  p { font-size: 13px }
  strong { font-size: 14px }
}

@media (forced-colors: active) {
  .hats path, .hats .earned { fill: currentColor }
}
