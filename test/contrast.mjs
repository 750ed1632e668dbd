#!/usr/bin/env node
// Whatever the page writes or draws has to stand out, with or without a high-contrast theme. Each
// kind of thing is hidden in turn, and the pixels that change show how well it could be seen.
import assert from "node:assert/strict";
import { setTimeout as sleep } from "node:timers/promises";
import { withTab } from "./chromium.mjs";
import { addPixelTools } from "./pixels.mjs";

// Kinds that overlap have to be hidden apart. The first has all the text, and the last has any
// drawing that isn't named, so what's added to the page later is covered too.
const kinds = [
  { selector: "test-text" },
  { selector: ".lettering, .faint-stars" },
  { selector: ".dot, .tick-or-cross, .outline, .bright-star, .earned" },
  { selector: ".slab, .rosette" },
  { selector: ".hinted", hiding: "box-shadow: none !important" },
  { selector: ":focus-visible", hiding: "outline: none !important" },
  { selector: ".notebook li button", part: "::before" },
  { selector: "svg:not(.lane, .town, .stars, .chalk, .tick-or-cross, .outline, .hats, .rosette), .figure" },
];

// This runs in the page, and takes its measurements from the pictures that it's given.
function addRuler() {
  // Each text gets an element of its own, which has no box, so that it can be hidden alone.
  const walker = document.createTreeWalker(document.querySelector(".page"), NodeFilter.SHOW_TEXT);
  const texts = [];
  while (walker.nextNode()) if (walker.currentNode.data.trim()) texts.push(walker.currentNode);
  for (const text of texts) {
    const wrapper = document.createElement("test-text");
    wrapper.style.display = "contents";
    text.replaceWith(wrapper);
    wrapper.append(text);
  }

  function boxOf(element) {
    if (element.localName !== "test-text") return element.getBoundingClientRect();
    const range = new Range();
    range.selectNodeContents(element);
    return range.getBoundingClientRect();
  }

  const sheet = new CSSStyleSheet();
  document.adoptedStyleSheets.push(sheet);
  window.ruler = {
    setStyles: text => sheet.replaceSync(text),

    // Gives each match's name, and how many of its pixels stand out from what's behind them.
    async measure(selector, shown, hidden) {
      const pictures = await Promise.all([shown, hidden].map(pixels.decode));
      const matches = [...document.querySelectorAll(selector)]
        .filter(it => !it.closest(".sr-only, :disabled") && boxOf(it).width > 0);
      return matches.map(element => {
        // A ring or an outline lies just outside its element's box.
        const { x, y, width, height } = boxOf(element);
        const box = { x: x - 3, y: y - 3, width: width + 7, height: height + 7 };
        const [ink, ground] = pictures.map(colorsIn => colorsIn(box));
        const count = ink.filter((color, at) => pixels.standOut(color, ground[at])).length;
        const classes = [element.parentElement, element].map(it => it.getAttribute("class") ?? it.localName);
        return { name: `${classes.join(" > ")} "${element.textContent}"`, count };
      });
    },
  };
}

// This runs in the page. The visitor stays wherever he is, so that the pictures can be compared.
function stopTheClock() {
  const newest = setTimeout(() => {});
  for (let timer = 0; timer <= newest; timer++) clearTimeout(timer);
  window.setTimeout = () => 0;
}

const hasHopped = () => !document.querySelector(".apology").textContent.startsWith("Allow me");

await withTab(process.env.SITE, async ({ send, run, visit, setScreen, press }) => {
  const picture = async () => (await send("Page.captureScreenshot", { optimizeForSpeed: true })).data;

  async function measureAll(screen) {
    await setScreen(screen);
    const [shown, all] = [await picture(), []];
    for (const { selector, part = "", hiding = "visibility: hidden !important" } of kinds) {
      await run(text => ruler.setStyles(text), `:is(${selector})${part} { ${hiding} }`);
      all.push(...(await run((...values) => ruler.measure(...values), selector, shown, await picture())));
    }

    await run(() => ruler.setStyles(""));
    return all;
  }

  const faint = [];

  // `names` are some things that have to be there, so that the test can't pass by finding nothing.
  async function check(scene, names) {
    await run(stopTheClock);
    await run(addPixelTools);
    await run(addRuler);
    for (const size of [{ width: 340, height: 1700 }, { width: 1280, height: 860 }]) {
      const usual = await measureAll(size);
      for (const name of names) assert.ok(usual.some(it => it.name.includes(name)), `${scene} lacks ${name}`);
      for (const theme of ["none", "dark", "light"]) {
        const found = theme === "none" ? usual : await measureAll({ ...size, theme });
        assert.deepEqual(found.map(it => it.name), usual.map(it => it.name));

        // A dot, a mark or a figure needs 16 pixels. A theme may thin anything, but not by half.
        found.forEach(({ name, count }, at) => {
          const needed = Math.max(/\b(dot|sighting|sighted)\b/.test(name) ? 16 : 0, usual[at].count / 2);
          if (count < needed) faint.push(`${scene}, ${size.width} px, theme ${theme}: ${name} has ${count} of ${needed}`);
        });
      }
    }
  }

  await visit("/?lesson=1");
  await press("banana", "acorn");
  await run(() => document.querySelector(".word[aria-pressed=true]").focus());
  await check("a win", ["earned", "rosette", "Next lesson", `word "acorn"`]);

  await visit("/?lesson=7");
  await press("muffin");

  // With the clock stopped before the last word, he can't set off.
  await run(stopTheClock);
  await press("sofa", "if it has a U");
  assert.equal(await run(() => document.querySelectorAll(".test-square:not(.passed)").length), 5);
  await check("before he hops", ["test-word", "key > dot", "marked", "tally", "faint-stars"]);

  // Opening the lesson again keeps its squares, and gives the page a clock that runs.
  await visit("/?lesson=7");
  await press("if it has a U", "Telescope", "List", "Hint");
  while (!(await run(hasHopped))) await sleep(100);
  await check("after he hops", ["caption", "hinted", "if it has a U", `"−119"`, `"+293"`]);

  assert.ok(faint.length === 0, `These are too faint:\n${faint.join("\n")}`);
});
