.lane { position: relative; display: block; width: 100%; overflow: visible }

.test-square { --tone: var(--chalk); color: var(--tone) }
.passed.outcome-landed, .passed.outcome-missed { --tone: var(--green-chalk) }
.passed.outcome-leapt, .passed.outcome-splashed { --tone: var(--pink-chalk) }

.slab {
  fill: var(--tone);
  fill-opacity: .04;
  stroke: var(--tone);
  stroke-opacity: .7;
  stroke-width: 2;
  stroke-linejoin: round;
}

.passed .slab { fill-opacity: .14 }
.passed.outcome-missed .slab { stroke: var(--yellow-chalk); stroke-dasharray: 7 6 }
.passed.outcome-missed .test-word :global(.lettering) { animation: wave 180ms 6 alternate }
@keyframes wave { to { translate: 0 -9px; rotate: -4deg } }

.test-word { translate: -2px 19px; scale: 1.05 }
.caption { color: var(--faint-chalk); translate: -4px 52px; scale: .8 }
.caption-word:first-child:not(:only-child) { translate: -17.5px }
.caption-word + .caption-word { translate: 40px }
.outcome-splashed .caption, .outcome-missed .caption { color: var(--yellow-chalk) }

.puddle { fill: #2c5c9c; animation: spread 250ms ease-out }
@keyframes spread { from { scale: .2 } }

.drop { fill: var(--blue-chalk); opacity: 0; animation: splash 600ms ease-out }

@keyframes splash {
  0% { opacity: 1 }
  55% { opacity: 1; translate: var(--across) var(--up) }
  100% { translate: calc(var(--across) * 1.4) -10px }
}

.hopper { translate: var(--to); animation: travel var(--time) linear }
@keyframes travel { from { translate: var(--from) } }

.leap { animation: leap var(--time) }

@keyframes leap {
  0% { scale: 1.1 .88; animation-timing-function: cubic-bezier(.33, .66, .66, 1) }
  50% { scale: .96 1.04; translate: 0 var(--height); animation-timing-function: cubic-bezier(.33, 0, .66, .33) }
}

.somersault .spin { transform-origin: 0 -56px; animation: spin var(--time) ease-in-out }
@keyframes spin { to { rotate: 360deg } }

.shadow { fill: black; opacity: .3 }

/* Before each try, his saucer sets him down at the start. */
.beam { fill: #d6ffc2; opacity: 0 }
.arriving .beam { animation: beam 900ms }
.arriving .leap { animation: arrive 450ms ease-out }
@keyframes beam { 0%, 40% { opacity: .35 } }
@keyframes arrive { from { opacity: 0; scale: .3; translate: 0 -110px } }

.dome { fill: #bfe8ff; opacity: .75 }
.hull { fill: #6a6fa8 }
.portholes { stroke: var(--yellow-chalk); stroke-width: 5; stroke-linecap: round }

/* The lane is less than half its size on a phone, so the writing is as large as its squares allow,
   and “missed me” takes two lines. */
@media (max-width: 760px) {
  .test-word { translate: -3px 17px; scale: 1.05 1.35 }
  .caption { translate: -5px 53px; scale: 1.38 1.5 }
  .caption-word:first-child:not(:only-child) { translate: 0 }
  .caption-word + .caption-word { translate: 0 17px }
}

@media (forced-colors: active) {
  .lane :global(.lettering) { stroke-width: 2.4 }
  .puddle { fill: #1d3f70 }
}
