#!/usr/bin/env node
// Looks for the yellow dots and blue marks in a picture of the built page, since a page test can't
// see a color. It goes by the pixels alone, and not by which elements are there.
import assert from "node:assert/strict";
import { withTab } from "./chromium.mjs";
import { addPixelTools } from "./pixels.mjs";

// Lesson 7, after MUFFIN and SOFA: the mistakes of "if I could eat it", and of "if it has a U".
const yellow = `apple attic balloon banana bell cheese eel jam kitten noon onion otter parrot pie
  pizza sausage soup spinach spoon toot turnip`.split(/\s+/);
const blue = `attic balloon bell cactus drum eel egg emu iguana kitten noon octopus otter parrot
  puddle pup sausage soup spoon toot trumpet tuba turnip walrus`.split(/\s+/);

// This runs in the page, and gives the words that have a spot of each color in the picture.
async function spotsIn(png) {
  const colorsIn = await pixels.decode(png);

  // A spot is 16 pixels or more that stand out from the word's background, which is its median color.
  function hasSpot(word, isColored) {
    const colors = colorsIn(word.getBoundingClientRect());
    const background = colors.toSorted((a, b) => pixels.lightness(a) - pixels.lightness(b))[colors.length >> 1];
    return colors.filter(color => isColored(color) && pixels.standOut(color, background)).length >= 16;
  }

  const words = [...document.querySelectorAll(".word")];
  const wordsWith = isColored =>
    words.filter(word => hasSpot(word, isColored)).map(word => word.textContent).sort();
  return {
    yellow: wordsWith(([r, g, b]) => r > b + 60 && g > b + 60),
    blue: wordsWith(([r, g, b]) => b > r + 60 && b > g + 20),
  };
}

assert.deepEqual([yellow.length, blue.length], [21, 24]);
await withTab(process.env.SITE, async ({ send, run, visit, setScreen, press }) => {
  await visit("/?lesson=7");
  await press("muffin", "sofa", "if it has a U");
  await run(addPixelTools);
  for (const theme of ["none", "dark", "light"]) {
    for (const width of [320, 340, 768, 1280]) {
      await setScreen({ width, height: 2000, theme });
      const { data } = await send("Page.captureScreenshot");
      assert.deepEqual({ theme, width, ...(await run(spotsIn, data)) }, { theme, width, yellow, blue });
    }
  }
});
