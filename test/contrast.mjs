#!/usr/bin/env node
// Whatever the page writes or draws has to stand out, with or without a high-contrast theme. Each
// kind of thing is hidden in turn, and the pixels that change show how well it could be seen.
import assert from "node:assert/strict";
import { setTimeout as sleep } from "node:timers/promises";
import { withTab } from "./chromium.mjs";

// Kinds that overlap have to be hidden apart. The first has all the text, and the last has any
// drawing that isn't named, so what's added to the page later is covered too.
const kinds = [
  { selector: "test-text" },
  { selector: ".lettering, .faint-stars" },
  { selector: ".dot, .tick-or-cross, .outline, .bright-star, .earned" },
  { selector: ".slab, .rosette" },
  { selector: ".hinted", hiding: "box-shadow: none !important" },
  { selector: ":focus-visible", hiding: "outline: none !important" },
  { selector: ".notebook li button", part: "::before" },
  { selector: "svg:not(.lane, .town, .stars, .chalk, .tick-or-cross, .outline, .hats, .rosette), .figure" },
];

// This runs in the page, and takes its measurements from the pictures that it's given.
function addRuler() {
  const linear = part => (part <= 10 ? part / 3295 : ((part / 255 + 0.055) / 1.055) ** 2.4);
  const light = (data, at) =>
    0.2126 * linear(data[at]) + 0.7152 * linear(data[at + 1]) + 0.0722 * linear(data[at + 2]) + 0.05;

  async function penFor(png) {
    const bytes = Uint8Array.from(atob(png), letter => letter.charCodeAt(0));
    const picture = await createImageBitmap(new Blob([bytes]));
    const pen = new OffscreenCanvas(picture.width, picture.height).getContext("2d", { willReadFrequently: true });
    pen.drawImage(picture, 0, 0);
    return pen;
  }

  // Each text gets an element of its own, which has no box, so that it can be hidden alone.
  const walker = document.createTreeWalker(document.querySelector(".page"), NodeFilter.SHOW_TEXT);
  const texts = [];
  while (walker.nextNode()) if (walker.currentNode.data.trim()) texts.push(walker.currentNode);
  for (const text of texts) {
    const wrapper = document.createElement("test-text");
    wrapper.style.display = "contents";
    text.replaceWith(wrapper);
    wrapper.append(text);
  }

  function boxOf(element) {
    if (element.localName !== "test-text") return element.getBoundingClientRect();
    const range = new Range();
    range.selectNodeContents(element);
    return range.getBoundingClientRect();
  }

  const sheet = new CSSStyleSheet();
  document.adoptedStyleSheets.push(sheet);
  window.ruler = {
    setStyles: text => sheet.replaceSync(text),

    // Gives each match's name, and how many of its pixels have WCAG's contrast of 3 with what's
    // behind them.
    async measure(selector, shown, hidden) {
      const pens = await Promise.all([shown, hidden].map(penFor));
      const matches = [...document.querySelectorAll(selector)]
        .filter(it => !it.closest(".sr-only, :disabled") && boxOf(it).width > 0);
      return matches.map(element => {
        const { x, y, width, height } = boxOf(element);
        const [ink, ground] = pens.map(pen => pen.getImageData(x - 3, y - 3, width + 7, height + 7).data);
        let pixels = 0;
        for (let at = 0; at < ink.length; at += 4) {
          const ratio = light(ink, at) / light(ground, at);
          if (Math.max(ratio, 1 / ratio) >= 3) pixels += 1;
        }

        const classes = [element.parentElement, element].map(it => it.getAttribute("class") ?? it.localName);
        return { name: `${classes.join(" > ")} "${element.textContent}"`, pixels };
      });
    },
  };
}

// This runs in the page. The visitor stays wherever he is, so that the pictures can be compared.
function stopTheClock() {
  const newest = setTimeout(() => {});
  for (let timer = 0; timer <= newest; timer++) clearTimeout(timer);
  window.setTimeout = () => 0;
}

const hasHopped = () => !document.querySelector(".apology").textContent.startsWith("Allow me");

await withTab(process.env.SITE, async ({ send, run, visit, setScreen, press }) => {
  const picture = async () => (await send("Page.captureScreenshot", { optimizeForSpeed: true })).data;

  async function measureAll(screen) {
    await setScreen(screen);
    const [shown, all] = [await picture(), []];
    for (const { selector, part = "", hiding = "visibility: hidden !important" } of kinds) {
      await run(text => ruler.setStyles(text), `:is(${selector})${part} { ${hiding} }`);
      all.push(...(await run((...values) => ruler.measure(...values), selector, shown, await picture())));
    }

    await run(() => ruler.setStyles(""));
    return all;
  }

  const faint = [];

  // `names` are some things that have to be there, so that the test can't pass by finding nothing.
  async function check(scene, names) {
    await run(stopTheClock);
    await run(addRuler);
    for (const size of [{ width: 340, height: 1700 }, { width: 1280, height: 860 }]) {
      const usual = await measureAll(size);
      for (const name of names) assert.ok(usual.some(it => it.name.includes(name)), `${scene} lacks ${name}`);
      for (const theme of ["none", "dark", "light"]) {
        const found = theme === "none" ? usual : await measureAll({ ...size, theme });
        assert.deepEqual(found.map(it => it.name), usual.map(it => it.name));

        // A dot, a mark or a figure needs 16 pixels. A theme may thin anything, but not by half.
        found.forEach(({ name, pixels }, at) => {
          const needed = Math.max(/\b(dot|sighting|sighted)\b/.test(name) ? 16 : 0, usual[at].pixels / 2);
          if (pixels < needed) faint.push(`${scene}, ${size.width} px, theme ${theme}: ${name} has ${pixels} of ${needed}`);
        });
      }
    }
  }

  await visit("/?lesson=1");
  await press("banana", "acorn");
  await run(() => document.querySelector(".word[aria-pressed=true]").focus());
  await check("a win", ["earned", "rosette", "Next lesson", `word "acorn"`]);

  await visit("/?lesson=7");
  await press("muffin");
  await run(stopTheClock);
  await press("sofa", "if it has a U");
  assert.equal(await run(() => document.querySelectorAll(".test-square:not(.passed)").length), 5);
  await check("before he hops", ["test-word", "key > dot", "marked", "tally", "faint-stars"]);

  await visit("/?lesson=7&again");
  await press("if it has a U", "Telescope", "List", "Hint");
  while (!(await run(hasHopped))) await sleep(100);
  await check("after he hops", ["caption", "hinted", "if it has a U", `"−119"`, `"+293"`]);

  assert.ok(faint.length === 0, `These are too faint:\n${faint.join("\n")}`);
});
