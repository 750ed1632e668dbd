#!/usr/bin/env node
// Kills Chromium after a win, which it won't yet have written to its local storage on disk.
import assert from "node:assert/strict";
import { setTimeout as sleep } from "node:timers/promises";
import { withBrowser } from "./chromium.mjs";

// This runs in the page.
function shown() {
  const texts = selector => [...document.querySelectorAll(selector)].map(it => it.textContent);
  return {
    squares: texts(".example .sr-only"),
    best: texts(".best"),
    rosettes: texts("nav .rosette").length,
    notices: texts(".toast"),
  };
}

const win = { squares: ["banana", "acorn"], best: ["· Your best: 2 words"], rosettes: 1, notices: [] };

// Chromium writes the first word within seconds, and then holds the second back for up to a minute.
async function winSlowly(browser) {
  const { visit, press } = await browser.openTab();
  await visit("/?lesson=1");
  await press("banana");
  await sleep(7000);
  await press("acorn");
}

// What a crash took comes back a moment after the page opens.
async function expectTheWin(browser) {
  const { visit, run } = await browser.openTab();
  await visit("/?lesson=1");
  await sleep(4000);
  assert.deepEqual(await run(shown), win);
}

async function crashLongAfterAWin(browser) {
  await winSlowly(browser);
  await sleep(20_000);
  await browser.crashAndRestart();
  await expectTheWin(browser);
}

async function crashSoonAfterAWinAndAgain(browser) {
  await winSlowly(browser);
  await sleep(5000);
  await browser.crashAndRestart();
  await expectTheWin(browser);
  await browser.crashAndRestart();
  await expectTheWin(browser);
}

await Promise.all([crashLongAfterAWin, crashSoonAfterAWinAndAgain].map(steps => withBrowser(process.env.SITE, steps)));
