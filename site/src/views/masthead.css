.masthead {
  display: flex;
  flex-wrap: wrap;
  align-items: center;
  justify-content: space-between;
  gap: 6px 20px;
  padding: 7px max(var(--gutter), (100% - var(--page-width)) / 2 + var(--gutter));
  background: var(--night);
}

h1 { margin: 0; color: var(--yellow-chalk); font-size: 18px }
nav { display: flex; gap: 3px; margin-left: auto }
.tools { display: flex; gap: 2px }
.tools button { color: var(--chalk) }

nav a {
  position: relative;
  display: grid;
  place-content: center;
  justify-items: center;
  box-sizing: border-box;
  width: 35px;
  height: 36px;
  padding: 0;
  border: 1.5px solid rgb(255 255 255 / .16);
  border-radius: 6px 8px 5px 8px;
  color: var(--chalk);
  font-size: 14px;
  line-height: 1.25;
  text-decoration: none;
  --hats-width: 27px;
}

nav :global(.rosette) { position: absolute; top: -6px; right: -4px; --rosette-width: 12px }
nav a:hover { border-color: var(--chalk) }
nav a[aria-current] { border-color: var(--yellow-chalk); color: var(--yellow-chalk); font-weight: 700 }

@media (max-width: 1100px) {
  .masthead { gap: 2px 8px }
  h1 { flex: 1; min-width: 0 }
  nav { order: 1; width: 100% }
  nav a { flex: 1; width: auto; --hats-width: 21px }
}

@media (max-width: 600px) {
  .masthead { padding-block: 2px 4px }
  nav a, .tools button { height: 32px; min-height: 0 }
}

@media (forced-colors: active) {
  nav a[aria-current] { border-color: Highlight; color: HighlightText; background: Highlight }
}
