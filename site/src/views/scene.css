.scene {
  /* The lane scales with the window, and the horizon has to stay just behind it. */
  --ground: min(96px, (100vw - 310px - 2 * var(--gutter)) * .12);
  position: relative;
  overflow: hidden;
  border-bottom: 4px solid #454a60;
  background: #1f2231;
  box-shadow: 0 4px 10px rgb(0 0 0 / .35);
}

/* Its height never depends on the bubble, or the words below would move as they're being picked. */
.stage {
  position: relative;
  display: grid;
  grid-template: 100% / minmax(0, 800px) minmax(290px, 1fr);
  gap: 20px;
  box-sizing: border-box;
  max-width: var(--page-width);
  height: clamp(215px, 25vw, 274px);
  margin: 0 auto;
  padding: 0 var(--gutter);
}

.street { grid-area: 1 / 1; position: relative; align-self: end }

.bubble {
  grid-area: 1 / 2;
  position: relative;
  align-self: center;
  margin: 10px 0;
  padding: 14px 20px 10px;
  border-radius: 22px;
  color: var(--ink);
  background: var(--paper);
  box-shadow: 0 6px 24px rgb(0 0 0 / .3);
  font-family: var(--font-visitor);
  line-height: 1.25;
}

/* The bubble's tail follows him down the street. Its box begins at its tip, beside his mouth. */
.tail {
  grid-area: 1 / 1;
  z-index: 1;
  margin: 0 -21px 0 calc(var(--along) * 100% + 4.5%);
  background: var(--paper);
  clip-path: polygon(0 calc(100% - var(--ground) * 1.3), 100% calc(50% - 8px), 100% calc(50% + 8px));
  transition: margin var(--time) linear;
}

.tail.arriving { transition: none }

.bubble p { margin: 0 }
.greeting { font-size: 17px; font-style: italic }
.bubble .lead-in { margin-top: 8px; color: #66607a; font-size: 15px }
.guess { font-size: 22px; line-height: 1.15; animation: speak 400ms ease-out }
.guess strong { color: #5b3fb8 }
@keyframes speak { from { opacity: 0; translate: 0 6px } }

.bubble .apology {
  margin-top: 10px;
  padding-top: 7px;
  border-top: 1px dashed #c9bfa4;
  color: #66607a;
  font-size: 15px;
}

/* He stays in view while the words scroll, if the window is tall enough for both. */
@media (min-height: 620px) {
  .scene { position: sticky; top: 0; z-index: 3 }
  :global(html) { --scene-room: 310px; scroll-padding-top: var(--scene-room) }
}

/* In a narrower bubble, his longest speeches fit the stage only in smaller type. */
@media (max-width: 1240px) {
  .bubble { margin: 0; padding: 10px 14px 8px }
  .greeting { font-size: 15px }
  .guess { font-size: 17px }
  .bubble .lead-in, .bubble .apology { margin-top: 4px; font-size: 13px }
}

/* In a short window his longest speeches run over their row and hide the sky, so that some words
   are in view. The narrowest have to give them more, or they'd hide his face too. */
:global(html) { --speech-room: 94px }
@media (max-width: 339px) { :global(html) { --speech-room: 112px } }
@media (min-height: 700px) { :global(html) { --speech-room: 132px } }

@media (max-width: 760px) {
  .scene { --ground: calc((min(100vw, 520px) - 2 * var(--gutter)) * .156) }

  /* The room at the street's foot is for a caption's second line. */
  .stage { grid-template: var(--speech-room) auto / 100%; gap: 0; max-width: 520px; height: auto }
  .street { grid-area: 2 / 1; margin-bottom: 3.6% }
  .bubble { grid-area: 1 / 1; align-self: start; z-index: 1; margin-top: 4px; padding: 6px 12px 5px; border-radius: 16px }

  /* Here it hangs from behind the bubble to just above his hat, and leans toward the middle. */
  .tail {
    --lean: calc((.5 - var(--along)) * 90px);
    grid-area: 1 / 1 / 3;
    width: 120px;
    margin: 60px 0 28.5% calc(var(--along) * 100% - 60px);
    clip-path: polygon(50% 100%, calc(50% + var(--lean) - 12px) 0, calc(50% + var(--lean) + 12px) 0);
    transition: margin var(--time) linear, clip-path var(--time) linear;
  }

  .greeting { font-size: 14px; line-height: 1.1 }
  .guess { font-size: 15px; line-height: 1.1 }
  .bubble .lead-in, .bubble .apology { margin-top: 2px; padding-top: 2px; font-size: 12px; line-height: 1.1 }
}

/* This is the scene's height, and a little more. */
@media (max-width: 760px) and (min-height: 620px) {
  :global(html) { --scene-room: calc(var(--speech-room) + 8px + (min(100vw, 520px) - 24px) * .379) }
}

/* The street is a picture, and brings its own night to stand out against. */
@media (forced-colors: active) {
  .scene { forced-color-adjust: none; border-color: CanvasText }
  .bubble { forced-color-adjust: auto; outline: 1px solid }
}
