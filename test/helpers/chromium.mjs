// The scripts in test/ do to a real Chromium what a page test can't, such as killing it. This
// serves the built site to them, and works the browser.
import { spawn, spawnSync } from "node:child_process";
import { createHash } from "node:crypto";
import { once } from "node:events";
import { mkdtempSync, readFileSync, rmSync, writeFileSync } from "node:fs";
import { createServer } from "node:http";
import { tmpdir } from "node:os";
import { extname, join } from "node:path";
import { setTimeout as sleep } from "node:timers/promises";

const { SITE, SKIP_FILE, CHROME_PATH } = process.env;
const program = CHROME_PATH ?? "chromium";
if (spawnSync(program, ["--version"]).error) {
  writeFileSync(SKIP_FILE, "It needs Chromium, on PATH or at CHROME_PATH.");
  process.exit(0);
}

const types = { ".html": "text/html", ".css": "text/css", ".js": "text/javascript" };
const server = createServer((request, response) => {
  const { pathname } = new URL(request.url, "http://127.0.0.1");
  const file = join(SITE, pathname === "/" ? "index.html" : pathname);
  try {
    const body = readFileSync(file);
    response.setHeader("content-type", types[extname(file)] ?? "text/plain").end(body);
  } catch {
    response.writeHead(404).end();
  }
});
await once(server.listen(0, "127.0.0.1").unref(), "listening");
const origin = `http://127.0.0.1:${server.address().port}`;

const profiles = mkdtempSync(join(tmpdir(), "six-photos-"));
const running = new Set();
process.on("SIGINT", () => process.exit(1)).on("SIGTERM", () => process.exit(1));
process.on("exit", () => {
  for (const child of running) process.kill(-child.pid, "SIGKILL");
  rmSync(profiles, { recursive: true, force: true, maxRetries: 10 });
});

// Asks until the answer is the expected one, and fails with the last answer if it never is.
export async function expectSoon(what, ask, expected) {
  const deadline = Date.now() + 30_000;
  for (let answer = await ask(); answer !== expected; answer = await ask()) {
    if (Date.now() > deadline) throw Error(`${what}: expected ${expected}, but found ${answer}`);
    await sleep(100);
  }
}

// A kill mustn't lose what was saved two seconds earlier. That's time enough for the page to write
// to the disk, and far less than a browser takes by itself.
export const waitUntilSafeFromAKill = () => sleep(2000);

// Motion is off, so a screen stops changing soon after it's shown. This takes pictures until two
// that are this many milliseconds apart are the same.
export async function settledPicture(takePicture, pause) {
  const picture = await takePicture();
  await sleep(pause);
  return picture === (await takePicture()) ? picture : settledPicture(takePicture, pause);
}

// Browsers that are given the same profile share what's on disk. Motion is off, as in page tests.
export async function openBrowser(profile) {
  const flags = ["--headless", "--remote-debugging-pipe", "--disable-background-networking"];
  flags.push("--force-prefers-reduced-motion", `--user-data-dir=${join(profiles, profile)}`);
  flags.push("--window-size=1000,1600", "--disable-gpu-process-crash-limit");
  if (process.getuid() === 0) flags.push("--no-sandbox");

  // Otherwise a rounded corner's shading depends on what was redrawn near it, and pictures differ.
  flags.push("--disable-partial-raster");

  const stdio = ["ignore", "ignore", "ignore", "pipe", "pipe"];
  const child = spawn(program, flags, { detached: true, stdio });
  running.add(child);

  const send = connect(child.stdio[3], child.stdio[4]);
  async function exited() {
    await once(child, "exit");
    running.delete(child);
  }

  function kill() {
    process.kill(-child.pid, "SIGKILL");
    return exited();
  }

  // A browser stands for its first tab too. Each way to reopen it returns the new browser.
  return {
    ...(await openTab(send)),
    openTab: () => openTab(send),
    kill,
    async killAndReopen() {
      await waitUntilSafeFromAKill();
      await kill();
      return openBrowser(profile);
    },
    async quitAndReopen() {
      send("Browser.close");
      await exited();
      return openBrowser(profile);
    },
  };
}

// Each has a window of its own, since a hidden tab draws no frames.
async function openTab(send) {
  const { targetId } = await send("Target.createTarget", { url: "about:blank", newWindow: true });
  const { sessionId } = await send("Target.attachToTarget", { targetId, flatten: true });
  const tell = (method, params) => send(method, params, sessionId);
  const run = async (expression) =>
    (await tell("Runtime.evaluate", { expression, returnByValue: true }))?.result.value;

  const hasButton = (label) =>
    `[...document.querySelectorAll("button:not([aria-disabled=true])")]
      .find((it) => it.innerText.trim() === "${label}")`;
  const waitFor = (label) => expectSoon(label, () => run(`!!${hasButton(label)}`), true);
  const visit = (address) => tell("Page.navigate", { url: origin + address });

  return {
    run,
    waitFor,
    visit,
    search: () => run("location.search"),

    // The icon shares the page's storage but runs none of its code. So a script can change what's
    // stored from there, and the page can't hear of that or save anything back.
    async leavePage() {
      await visit("/icon.svg");
      await expectSoon("leaving the page", () => run("location.pathname"), "/icon.svg");
    },
    stored: () => run("JSON.stringify(localStorage)"),
    restore: (stored) => run(`localStorage.clear(); Object.assign(localStorage, ${stored})`),
    texts: (selector) =>
      run(`[...document.querySelectorAll("${selector}")].map((it) => it.innerText).join(", ")`),
    async choose(...labels) {
      for (const label of labels) {
        await waitFor(label);
        await run(`${hasButton(label)}.click()`);
      }
    },
    async type(text) {
      await run(`document.querySelector("input").select()`);
      await tell("Input.insertText", { text });
    },
    // The font's size is the one in the browser's settings.
    async resize(width, height, fontSize) {
      await tell("Page.setFontSizes", { fontSizes: { standard: fontSize } });
      const screen = { width, height, deviceScaleFactor: 1, mobile: false };
      await tell("Emulation.setDeviceMetricsOverride", screen);
    },
    async picture() {
      const { data } = await tell("Page.captureScreenshot");
      return createHash("sha256").update(data).digest("hex");
    },
    // This is what a graphics driver's reset does. It returns once the page has its canvases back.
    async resetGraphics() {
      await run(`isBack = false; addEventListener("contextrestored", () => isBack = true, true)`);
      await send("Browser.crashGpuProcess");
      await expectSoon("the canvases are restored", () => run("isBack"), true);
    },
    // On each later visit, the first database opens this much later, as on a slow disk.
    async slowDown(ms) {
      await tell("Page.enable");
      await tell("Page.addScriptToEvaluateOnNewDocument", {
        source: `indexedDB.open = (...details) => {
          delete indexedDB.open;
          const request = indexedDB.open(...details);
          request.addEventListener("success", (event) => {
            event.stopImmediatePropagation();
            setTimeout(() => request.dispatchEvent(new Event("success")), ${ms});
          }, { once: true });
          return request;
        }`,
      });
    },
    freeze: () => tell("Page.setWebLifecycleState", { state: "frozen" }),
    async wake() {
      await tell("Page.setWebLifecycleState", { state: "active" });
      await tell("Emulation.setFocusEmulationEnabled", { enabled: true });
    },
    deleteBrowsingData: () => tell("Storage.clearDataForOrigin", { origin, storageTypes: "all" }),
  };
}

// Chromium's DevTools protocol has one JSON message after another, each ending in a zero byte.
function connect(requests, replies) {
  const waiting = [];
  let unread = "";
  replies.setEncoding("utf8").on("error", () => {}).on("data", (text) => {
    const messages = (unread + text).split("\0");
    unread = messages.pop();
    for (const { id, result } of messages.map((it) => JSON.parse(it))) waiting[id]?.(result);
  });

  return (method, params, sessionId) =>
    new Promise((resolve) => {
      const id = waiting.push(resolve) - 1;
      requests.write(`${JSON.stringify({ id, method, params, sessionId })}\0`);
    });
}
