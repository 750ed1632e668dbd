.backdrop { position: absolute; inset: 0 0 var(--ground); overflow: hidden }
.backdrop, .dawn, .day { transition: opacity 1.4s }
.backdrop { background: linear-gradient(var(--night), #2b2c62) }
.dawn, .day, .stars { position: absolute; inset: 0 }

.dawn {
  background: linear-gradient(#1d2359, #6a4a8c 55%, #f59a7c);
  opacity: var(--daylight);
}

.day { background: linear-gradient(#4f9be0, #a9d8f2 55%, #ffe2a8); opacity: 0 }
.day.risen { opacity: 1 }

.day::after {
  content: "";
  position: absolute;
  bottom: 22px;
  left: 30%;
  width: 110px;
  height: 110px;
  border-radius: 50%;
  background: #fff2b8;
  box-shadow: 0 0 60px 30px #ffe08a;
  translate: 0 130px;
  transition: translate 2.2s ease-out;
}

.day.risen::after { translate: 0 }

.town { position: absolute; bottom: -1px; width: 100%; height: 70px }
.roofs { fill: color-mix(in srgb, #59608f calc(var(--daylight) * 75%), #15172f); transition: fill 1.4s }
.windows { fill: var(--yellow-chalk); opacity: .45 }

.stars { width: 100%; overflow: visible; stroke-linecap: round }
.faint-stars { stroke: #dfe6ff; stroke-width: 2.6; opacity: .85 }
.faint-stars.crowded { stroke-width: 1.5; opacity: .7 }
.bright-star { fill: #fff3c4; animation: twinkle 3s ease-in-out infinite }
@keyframes twinkle { 50% { scale: .65 } }

.falling-stars { stroke: var(--yellow-chalk); stroke-width: 3.5; opacity: 0; animation: fall 1.1s ease-in }
@keyframes fall { from { opacity: 1 } to { translate: -10px 34px; stroke-width: 1 } }

@media (max-width: 1100px) {
  .town { width: 140%; scale: .72; transform-origin: 0 100% }
}

@media (max-width: 760px) {
  .town { width: 223%; scale: .45 }
}

/* A star that's thinner than a pixel, as on a phone, would be too faint. */
@media (forced-colors: active) {
  .faint-stars, .faint-stars.crowded { stroke-width: 2; opacity: 1; vector-effect: non-scaling-stroke }
}
