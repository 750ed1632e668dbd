// Serves the built site, and drives Chromium at it through the DevTools protocol.
import { spawn, spawnSync } from "node:child_process";
import { once } from "node:events";
import { mkdtemp, readFile, rm } from "node:fs/promises";
import { createServer } from "node:http";
import { tmpdir } from "node:os";
import { extname, join } from "node:path";

const types = { ".html": "text/html", ".js": "text/javascript", ".svg": "image/svg+xml" };

async function serve(site) {
  const server = createServer(async (request, response) => {
    const path = new URL(request.url, "http://127.0.0.1").pathname.replace(/\/$/, "/index.html");
    const body = await readFile(join(site, path)).catch(() => null);
    response.writeHead(body ? 200 : 404, { "content-type": types[extname(path)] ?? "text/plain" });
    response.end(body);
  });

  await once(server.listen(0, "127.0.0.1"), "listening");
  return server;
}

function findChromium() {
  const { CHROME, CHROME_PATH } = process.env;
  const names = [CHROME, CHROME_PATH, "chromium", "chromium-browser", "google-chrome"];
  const found = names.find(name => name && spawnSync(name, ["--version"]).status === 0);
  if (!found) throw new Error("this needs Chromium, on PATH or in CHROME_PATH");
  return found;
}

// Gives a function that sends one command down Chromium's pipe, and waits for its result.
function connect(chromium, exited) {
  const waiting = new Map();
  let lastId = 0, unread = "";
  chromium.stdio[4].setEncoding("utf8").on("data", text => {
    const messages = (unread + text).split("\0");
    unread = messages.pop();
    for (const reply of messages.map(message => JSON.parse(message))) waiting.get(reply.id)?.(reply);
  });

  // Once Chromium has gone, every command fails with this, and not with a broken pipe.
  const stopped = exited.then(() => ({ error: { message: "Chromium stopped" } }));
  for (const pipe of chromium.stdio.slice(3)) pipe.on("error", () => {});

  return async (method, params, sessionId) => {
    const id = ++lastId;
    chromium.stdio[3].write(JSON.stringify({ id, method, params, sessionId }) + "\0");
    const { result, error } = await Promise.race([new Promise(resolve => waiting.set(id, resolve)), stopped]);
    if (error) throw new Error(`${method}: ${error.message}`);
    return result;
  };
}

// Starts Chromium, which is stopped if it runs for five minutes.
function launch(program, profile) {
  // Its sandbox won't start in a container, and it opens nothing but our own page. It has a group of
  // processes to itself, so that they can all be killed at once.
  const flags = ["--headless", "--no-sandbox", "--remote-debugging-pipe", `--user-data-dir=${profile}`];
  const stdio = ["ignore", "ignore", "ignore", "pipe", "pipe"];
  const chromium = spawn(program, flags, { stdio, detached: true, timeout: 300_000 });
  const exited = once(chromium, "exit");
  const command = connect(chromium, exited);
  return {
    command,
    async kill() {
      process.kill(-chromium.pid, "SIGKILL");
      await exited;
    },
    // It may go before it answers.
    close: () => Promise.allSettled([command("Browser.close"), exited]),
  };
}

// This runs in the page, and waits for the button to appear.
async function pressButton(label) {
  const labelOf = button => (button.querySelector(".word .sr-only") ?? button).textContent;
  for (;;) {
    const button = [...document.querySelectorAll("button")].find(it => labelOf(it) === label);
    if (button) return button.click();
    await new Promise(requestAnimationFrame);
  }
}

async function openTab(command, origin) {
  const { targetId } = await command("Target.createTarget", { url: "about:blank" });
  const { sessionId } = await command("Target.attachToTarget", { targetId, flatten: true });
  const send = (method, params) => command(method, params, sessionId);

  // Runs a function in the page.
  async function run(code, ...values) {
    const expression = `(${code})(...${JSON.stringify(values)})`;
    const reply = await send("Runtime.evaluate", { expression, awaitPromise: true, returnByValue: true });
    if (reply.exceptionDetails) throw new Error(reply.exceptionDetails.exception.description);
    return reply.result.value;
  }

  // The page that's being left is labeled, since it may have the same address as the new one.
  async function visit(path) {
    await run(() => (window.isBeingLeft = true));
    await send("Page.navigate", { url: origin + path });
    while (await run(() => window.isBeingLeft || document.readyState !== "complete"));
  }

  // A theme is "dark" or "light", for high contrast, or else "none".
  async function setScreen({ width, height, theme = "none" }) {
    const features = [
      { name: "forced-colors", value: theme === "none" ? "none" : "active" },
      { name: "prefers-color-scheme", value: theme === "dark" ? "dark" : "light" },
      { name: "prefers-reduced-motion", value: "reduce" },
    ];

    await send("Emulation.setEmulatedMedia", { features });
    await send("Emulation.setDeviceMetricsOverride", { width, height, deviceScaleFactor: 1, mobile: false });
  }

  const press = async (...labels) => {
    for (const label of labels) await run(pressButton, label);
  };

  return { send, run, visit, setScreen, press };
}

// Calls `steps` with a browser that has a new profile, and cleans up afterward.
export async function withBrowser(site, steps) {
  const program = findChromium();
  const [server, profile] = [await serve(site), await mkdtemp(join(tmpdir(), "hopscotch-"))];
  let chromium = launch(program, profile);
  try {
    await steps({
      openTab: () => openTab(chromium.command, `http://127.0.0.1:${server.address().port}`),

      // It comes back with only what it had written to its profile on disk.
      async crashAndRestart() {
        await chromium.kill();
        chromium = launch(program, profile);
      },
    });
  } finally {
    await chromium.close();
    server.close();
    await rm(profile, { recursive: true, force: true, maxRetries: 5 });
  }
}

// The same, for steps that need just one tab.
export const withTab = (site, steps) => withBrowser(site, async browser => steps(await browser.openTab()));
