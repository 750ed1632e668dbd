#!/usr/bin/env node
// Looks for the yellow dots and blue marks in a picture of the built page, since a page test can't
// see a color. It goes by the pixels alone, and not by which elements are there.
import assert from "node:assert/strict";
import { withTab } from "./chromium.mjs";

// Lesson 7, after MUFFIN and SOFA: the mistakes of "if I could eat it", and of "if it has a U".
const yellow = `apple attic balloon banana bell cheese eel jam kitten noon onion otter parrot pie
  pizza sausage soup spinach spoon toot turnip`.split(/\s+/);
const blue = `attic balloon bell cactus drum eel egg emu iguana kitten noon octopus otter parrot
  puddle pup sausage soup spoon toot trumpet tuba turnip walrus`.split(/\s+/);

// This runs in the page, and gives the words that have a spot of each color in the picture.
async function spotsIn(png) {
  const bytes = Uint8Array.from(atob(png), letter => letter.charCodeAt(0));
  const picture = await createImageBitmap(new Blob([bytes]));
  const pen = new OffscreenCanvas(picture.width, picture.height).getContext("2d");
  pen.drawImage(picture, 0, 0);

  const linear = part => (part <= 10 ? part / 3295 : ((part / 255 + 0.055) / 1.055) ** 2.4);
  const light = ([r, g, b]) => 0.2126 * linear(r) + 0.7152 * linear(g) + 0.0722 * linear(b) + 0.05;

  // A spot is 16 pixels or more that have WCAG's contrast of 3 with the word's background.
  function hasSpot(word, isColored) {
    const { x, y, width, height } = word.getBoundingClientRect();
    const { data } = pen.getImageData(x, y, width, height);
    const pixels = Array.from({ length: data.length / 4 }, (_, at) => data.slice(at * 4, at * 4 + 3));
    const background = pixels.map(light).sort((a, b) => a - b)[pixels.length >> 1];
    const contrast = pixel => Math.max(light(pixel) / background, background / light(pixel));
    return pixels.filter(pixel => isColored(pixel) && contrast(pixel) >= 3).length >= 16;
  }

  const words = [...document.querySelectorAll(".word")];
  const wordsWith = isColored =>
    words.filter(word => hasSpot(word, isColored)).map(word => word.textContent).sort();
  return {
    yellow: wordsWith(([r, g, b]) => r > b + 60 && g > b + 60),
    blue: wordsWith(([r, g, b]) => b > r + 60 && b > g + 20),
  };
}

assert.deepEqual([yellow.length, blue.length], [21, 24]);
await withTab(process.env.SITE, async ({ send, run, visit, setScreen, press }) => {
  await visit("/?lesson=7");
  await press("muffin", "sofa", "if it has a U");
  for (const theme of ["none", "dark", "light"]) {
    for (const width of [320, 340, 768, 1280]) {
      await setScreen({ width, height: 2000, theme });
      const { data } = await send("Page.captureScreenshot");
      assert.deepEqual({ theme, width, ...(await run(spotsIn, data)) }, { theme, width, yellow, blue });
    }
  }
});
