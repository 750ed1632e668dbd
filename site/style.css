@import "stet/look";

@palette { color: #ffd66b; gray: cool }

/* Each file of views has its own sheet beside it. This one has what they share. */
:root {
  --font-sans: ui-rounded, "Avenir Next", "Segoe UI", system-ui, sans-serif;
  --font-visitor: "Iowan Old Style", Georgia, "Liberation Serif", serif;
  --radius: 10px;
  --page-width: 1280px;
  --gutter: clamp(12px, 2.2vw, 28px);

  --night: #12142e;
  --asphalt: #272b3a;
  --paper: #fbf4e2;
  --ink: #2c2a3d;
  --chalk: #f3f1ea;
  --faint-chalk: #aeb2c4;
  --green-chalk: #9cebb4;
  --pink-chalk: #ffa9bd;
  --yellow-chalk: #ffd66b;
  --blue-chalk: #8fd3ff;
}

body { margin: 0 }

.page {
  min-height: 100vh;
  color: var(--chalk);
  background: var(--asphalt) url(./grit.svg);
}

dialog { background: #1c1f3d }
dialog h2 { color: var(--yellow-chalk) }

/* A tooltip lets the pointer through, and gives way as soon as that reaches a control which it doesn't
   describe. A pointer that's only been left on one doesn't hide the keyboard's tooltips. */
.tooltip { pointer-events: none }
.pointing:has(:is(a, button):not([aria-describedby]):hover) .tooltip { visibility: hidden }

.allowed { --tone: var(--green-chalk) }
.forbidden { --tone: var(--pink-chalk) }

.lettering, .tick-or-cross {
  fill: none;
  stroke: currentColor;
  stroke-width: 1.9;
  stroke-linecap: round;
  stroke-linejoin: round;
}

.chalk { display: block; height: 1.1em; width: auto; max-width: 100%; overflow: visible }
.tick-or-cross { width: 1em; height: 1em; stroke-width: 2.6 }

/* A word in a square is written stroke by stroke. */
.example .lettering path { stroke-dasharray: 1 2; animation: write 220ms linear backwards }
@keyframes write { from { stroke-dashoffset: 1.1 } }

@media (min-width: 1640px) and (min-height: 900px) {
  .page > header, .page > main { zoom: 1.25 }

  /* The scene grows too, and the focus has to stay out from under it. */
  :root { scroll-padding-top: 360px }
}

/* A theme leaves a pressed or current control's colors to the page, so each sheet gives it the theme's. */
@media (forced-colors: active) {
  :focus-visible { outline-color: CanvasText }
}

@media (prefers-reduced-motion: reduce) {
  *, ::before, ::after { animation: none !important; transition: none !important }
}
