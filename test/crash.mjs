#!/usr/bin/env node
// Kills Chromium after a win, which it won't yet have written to its local storage on disk.
import assert from "node:assert/strict";
import { setTimeout as sleep } from "node:timers/promises";
import { withTab } from "./chromium.mjs";

// This runs in the page.
function shown() {
  const texts = selector => [...document.querySelectorAll(selector)].map(it => it.textContent);
  return {
    squares: texts(".example .sr-only"),
    best: texts(".best"),
    rosettes: texts("nav .rosette").length,
    notices: texts(".toast"),
  };
}

const win = { squares: ["banana", "acorn"], best: ["· Your best: 2 words"], rosettes: 1, notices: [] };

async function winAndWait({ visit, press }, seconds) {
  await visit("/?lesson=1");
  await press("banana");
  await sleep(7000);
  await press("acorn");
  await sleep(seconds * 1000);
}

async function expectTheWin({ visit, run }) {
  await visit("/?lesson=1");
  await sleep(4000);
  assert.deepEqual(await run(shown), win);
}

// In the second of these, it crashes again soon after the win has come back.
await Promise.all([
  withTab(process.env.SITE, tab => winAndWait(tab, 20), expectTheWin),
  withTab(process.env.SITE, tab => winAndWait(tab, 5), expectTheWin, expectTheWin),
]);
