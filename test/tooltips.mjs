#!/usr/bin/env node
// Shows every tooltip, and takes the pointer to each control that it covers. The control has to be
// in view at once, and be what a click would hit.
import assert from "node:assert/strict";
import { setTimeout as sleep } from "node:timers/promises";
import { withTab } from "./chromium.mjs";

// This runs in the page.
function addProbe() {
  const boxOf = element => element.getBoundingClientRect();
  const nameOf = element => element.ariaLabel ?? element.textContent;
  const middle = ({ left, right, top, bottom }) => ({ x: (left + right) / 2, y: (top + bottom) / 2 });
  const controls = () => [...document.querySelectorAll("a, button:enabled")];
  const tooltip = () => [...document.querySelectorAll("[role=tooltip]")]
    .find(it => it.checkVisibility({ opacityProperty: true, visibilityProperty: true }));

  // The middle of what the tooltip hides of a control, if that's more than a sliver, and isn't
  // also behind a phone's bar.
  function hiddenPoint(control) {
    if (!tooltip()) return undefined;
    const [one, other] = [control, tooltip()].map(boxOf);
    const [left, top] = ["left", "top"].map(side => Math.max(one[side], other[side]));
    const [right, bottom] = ["right", "bottom"].map(side => Math.min(one[side], other[side]));
    if (right - left <= 4 || bottom - top <= 4) return undefined;
    const point = middle({ left, right, top, bottom });
    const behind = document.elementsFromPoint(point.x, point.y).find(it => !it.closest("[popover]"));
    return control.contains(behind) ? point : undefined;
  }

  const owners = () => [...document.querySelectorAll("[data-tip]")];
  window.probe = {
    owners: () => owners().map(it => ({ name: nameOf(it), ...middle(boxOf(it)), canFocus: it.tabIndex >= 0 })),
    focus: at => owners()[at].focus(),
    blur: () => document.activeElement.blur(),
    hasTooltip: () => tooltip() !== undefined,
    covered: () => controls().flatMap((it, at) => (hiddenPoint(it) ? [{ at, name: nameOf(it), ...hiddenPoint(it) }] : [])),
    isHit: ({ at, x, y }) => controls()[at].contains(document.elementFromPoint(x, y)),
    async isInView({ at }) {
      for (const _ of [1, 2]) await new Promise(requestAnimationFrame);
      return hiddenPoint(controls()[at]) === undefined;
    },
  };
}

async function checkAt(size, { send, run, visit, setScreen, press }) {
  const ask = (name, ...values) => run((name, values) => probe[name](...values), name, values);
  const moveTo = ({ x, y }) => send("Input.dispatchMouseEvent", { type: "mouseMoved", x, y });

  async function waitFor(hasTooltip, name) {
    for (let tries = 0; (await ask("hasTooltip")) !== hasTooltip; tries++) {
      assert.ok(tries < 500, `the tooltip of ${name} should ${hasTooltip ? "show" : "go"}`);
      await sleep(20);
    }
  }

  async function show(at, owner, way) {
    await ask("blur");
    await moveTo({ x: 1, y: 1 });
    await waitFor(false, owner.name);
    await (way === "pointer" ? moveTo(owner) : ask("focus", at));
    await waitFor(true, owner.name);
    await sleep(50);
  }

  await setScreen(size);
  await visit("/?lesson=7");
  await press("muffin", "sofa", "wig", "ant", "Telescope");
  await run(addProbe);
  const faults = [];
  let tried = 0;
  for (const [at, owner] of (await ask("owners")).entries()) {
    for (const way of owner.canFocus ? ["pointer", "focus"] : ["pointer"]) {
      await show(at, owner, way);
      for (const control of await ask("covered")) {
        await show(at, owner, way);
        await moveTo(control);
        const [isHit, isInView] = [await ask("isHit", control), await ask("isInView", control)];
        if (!isHit || !isInView) faults.push({ width: size.width, of: owner.name, way, over: control.name, isHit, isInView });
        tried += 1;
      }
    }
  }

  assert.ok(tried > 0, "some tooltip should have covered a control");
  return faults;
}

const sizes = [[340, 800], [900, 800], [1280, 800], [1700, 1000]].map(([width, height]) => ({ width, height }));
const faults = [];
await Promise.all(sizes.map(size => withTab(process.env.SITE, async tab => faults.push(...(await checkAt(size, tab))))));
assert.ok(faults.length === 0, `These controls were hidden:\n${faults.map(it => JSON.stringify(it)).join("\n")}`);
