.figure { --skin: #a5e07c; stroke-linecap: round; stroke-linejoin: round }

.skin { fill: var(--skin) }
.limb, .antennae { fill: none; stroke: var(--skin); stroke-width: 4.5 }
.antennae { stroke-width: 2.5 }
.coat { fill: #7b5fd0 }
.shirt, .eye { fill: #fffdf5 }
.bow-tie, .canopy { fill: #f2546b }
.shoe { fill: #f0e6d2 }
.felt { fill: #b9773f }
.band { stroke: #5b3420; stroke-width: 5; stroke-linecap: butt }
.brim { fill: none; stroke: #b9773f; stroke-width: 4.5 }
.handle { fill: none; stroke: #e0b070; stroke-width: 2.2 }
.monocle { fill: none; stroke: #c9931c; stroke-width: 1.4 }
.mouth { fill: none; stroke: var(--ink); stroke-width: 2 }
.pupil { fill: var(--ink); translate: 1.5px 1px; transition: translate 200ms }
.cheek { fill: #ff8fa3; opacity: 0; transition: opacity 300ms }
.bulb { fill: var(--skin); transition: fill 300ms }

.eyes { transform-origin: 0 -71px; animation: blink 5s infinite }
@keyframes blink { 0%, 95%, 100% { scale: 1 } 97.5% { scale: 1 .1 } }

.hat { transform-origin: -18px -88px; transition: rotate 300ms, translate 200ms }
.hopping-leg { transform-origin: 7px -18px; transition: rotate 150ms }
.waving-arm { transform-origin: 13px -39px; transition: rotate 250ms }
.umbrella { transform-origin: -13px -39px; transition: rotate 250ms }

.mood-pondering .pupil { translate: -1px -2.5px }

.mood-confident .hopping-leg, .mood-startled .hopping-leg { rotate: -65deg }
.mood-confident .waving-arm { rotate: -50deg }
.mood-confident .umbrella { rotate: 30deg }

.mood-startled .hat { translate: -3px -22px; rotate: -18deg }
.mood-startled .pupil { translate: 0 3px }
.mood-startled .waving-arm { rotate: -85deg }
.mood-startled .umbrella { rotate: 75deg }
.mood-startled .mouth, .mood-delighted .mouth { fill: var(--ink) }

.mood-sheepish .hat { rotate: 7deg }
.mood-sheepish .pupil { translate: -2.5px 2px }
.mood-sheepish .cheek, .mood-delighted .cheek { opacity: .8 }

.mood-delighted .bulb { fill: var(--yellow-chalk); filter: drop-shadow(0 0 5px #fff3b0) }
.mood-delighted .waving-arm { rotate: -75deg }
.mood-delighted .hat { animation: tip 1.1s 3 }
@keyframes tip { 30%, 60% { rotate: -32deg; translate: 0 -9px } }
