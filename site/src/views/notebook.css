h2 { margin: 0; font-size: 14px; font-weight: 400; line-height: 1.2 }
h2 strong { display: block; color: var(--yellow-chalk); font-size: 34px; line-height: 1.05 }
h3 { margin: 8px 0 4px; font-size: 14px; line-height: 1.3 }
.lead { margin: 6px 0 0; color: var(--faint-chalk); font: italic 14px / 1.15 var(--font-visitor) }
.note { margin: 4px 0 0; color: var(--faint-chalk); font-size: 13px; line-height: 1.3 }
.note strong { color: var(--blue-chalk); font-weight: 400 }
ul { display: grid; margin: 0; padding: 0; list-style: none }
li { margin: 0 }

.notebook :global([role="tablist"]) { gap: 0; margin: 4px 0 0 }
.notebook :global([role="tab"]) { flex: 1; min-width: 0; height: auto; min-height: 34px; padding: 2px; font-size: 13px; line-height: 1.15; white-space: normal }
.notebook :global([role="tabpanel"]) { margin: 0; padding: 0 }

button {
  display: flex;
  align-items: baseline;
  justify-content: start;
  gap: 8px;
  width: 100%;
  padding: 4px 6px;
  border-radius: 6px;
  font: italic 15px / 1.15 var(--font-visitor);
  text-align: left;
  white-space: normal;
  cursor: pointer;
}

button::before {
  content: "";
  flex: none;
  width: 8px;
  height: 8px;
  border: 1.5px solid var(--blue-chalk);
  rotate: 45deg;
}

small { color: var(--faint-chalk); font: 12px / 1 var(--font-sans); white-space: nowrap }
.notebook :global(:focus-visible) { outline-offset: -2px }
button:hover { background: rgb(255 255 255 / .07) }
button[aria-pressed="true"] { color: var(--blue-chalk); background: rgb(143 211 255 / .12) }
button[aria-pressed="true"]::before { background: var(--blue-chalk) }

/* The bar has the count, and the list has to leave room for some words. */
@media (max-width: 760px) {
  h2, h2 + .note { display: none }
  .notebook :global([role="tablist"]) { margin: 0 }
  button { min-height: 28px; align-items: center; padding-block: 2px; font-size: 14px; line-height: 1.1 }
  .more { position: sticky; bottom: 0; background: var(--night) }
  .note { margin-top: 2px; font-size: 12px; line-height: 1.2 }
}

@media (forced-colors: active) {
  button[aria-pressed="true"] { color: HighlightText; background: Highlight }
  button[aria-pressed="true"]::before { border-color: currentColor; background: currentColor }
  button[aria-pressed="true"] small { color: inherit }
  .notebook :global(:is(button, [role="tab"]):focus-visible) { outline-color: currentColor; outline-offset: -4px }
}
