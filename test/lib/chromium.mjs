// Drives the built page in Chromium, for what a page test can't bring about.
import { spawn } from "node:child_process";
import { once } from "node:events";
import { mkdtemp, readFile, rm } from "node:fs/promises";
import { createServer } from "node:http";
import { tmpdir } from "node:os";
import { extname, join } from "node:path";
import { setTimeout as sleep } from "node:timers/promises";

const types = { ".html": "text/html", ".js": "text/javascript", ".svg": "image/svg+xml" };

async function serveSite() {
  const server = createServer(async (request, response) => {
    const path = request.url === "/" ? "/index.html" : request.url;
    const body = await readFile(join(process.env.SITE, path)).catch(() => null);
    response.writeHead(body ? 200 : 404, { "content-type": types[extname(path)] ?? "text/plain" });
    response.end(body);
  });
  await once(server.listen(0, "127.0.0.1"), "listening");
  return server;
}

// Returns a function that sends a command of the DevTools protocol, and waits for its answer.
function connect(chromium) {
  const waiting = new Map();
  let unread = "";
  let lastId = 0;
  chromium.stdio[4].setEncoding("utf8").on("data", (data) => {
    const messages = (unread + data).split("\0");
    unread = messages.pop();
    for (const message of messages.map((text) => JSON.parse(text))) {
      waiting.get(message.id)?.(message);
    }
  });

  return async (method, params = {}, sessionId) => {
    const id = ++lastId;
    chromium.stdio[3].write(JSON.stringify({ id, method, params, sessionId }) + "\0");
    const { result, error } = await new Promise((resolve) => waiting.set(id, resolve));
    if (error) throw new Error(`${method}: ${error.message}`);
    return result;
  };
}

export async function withChromium(flags, steps) {
  const server = await serveSite();
  const profile = await mkdtemp(join(tmpdir(), "hillside-"));
  const sandbox = process.env.STET_NO_BROWSER_SANDBOX ? ["--no-sandbox"] : [];
  const chromium = spawn(
    process.env.CHROME_PATH ?? "chromium",
    ["--headless", "--remote-debugging-pipe", `--user-data-dir=${profile}`, ...sandbox, ...flags],
    { stdio: ["ignore", "ignore", "ignore", "pipe", "pipe"] },
  );
  const exited = once(chromium, "exit");
  try {
    const send = connect(chromium);
    const { targetId } = await send("Target.createTarget", { url: "about:blank" });
    const { sessionId } = await send("Target.attachToTarget", { targetId, flatten: true });
    const address = `http://127.0.0.1:${server.address().port}/`;
    await steps(new Tab(address, send, (method, params) => send(method, params, sessionId)));
  } finally {
    chromium.kill();
    await exited;
    server.close();
    await rm(profile, { recursive: true, force: true, maxRetries: 5 });
  }
}

class Tab {
  constructor(address, sendToBrowser, send) {
    Object.assign(this, { address, sendToBrowser, send });
  }

  // Runs a function in the page.
  async run(code, ...values) {
    const { result, exceptionDetails } = await this.send("Runtime.evaluate", {
      expression: `(${code})(...${JSON.stringify(values)})`,
      awaitPromise: true,
      returnByValue: true,
    });
    if (exceptionDetails) throw new Error(exceptionDetails.exception.description);
    return result.value;
  }

  // Opens a garden in which these steps were taken, as an older save has them.
  async open(title, { steps = [], width = 1280, height = 800, isPhone = false, isStill = true }) {
    await this.send("Emulation.setDeviceMetricsOverride", {
      width, height, deviceScaleFactor: 1, mobile: isPhone,
    });
    await this.send("Emulation.setTouchEmulationEnabled", { enabled: isPhone });
    await this.send("Emulation.setEmulatedMedia", {
      features: [{ name: "prefers-reduced-motion", value: isStill ? "reduce" : "no-preference" }],
    });
    await this.visit("floret.svg", "svg");
    const save = JSON.stringify({ open: title, diaries: { [title]: steps } });
    await this.run((text) => localStorage.setItem("hydrangea-hillside", text), save);
    await this.visit("", "#hillside[width]");
  }

  async visit(path, selector) {
    await this.send("Page.navigate", { url: this.address + path });
    await until(`${selector} to show`, async () => (await this.texts(selector)).length > 0);
  }

  texts(selector) {
    return this.run((it) => [...document.querySelectorAll(it)].map((e) => e.textContent), selector);
  }

  box(selector) {
    return this.run((it) => document.querySelector(it).getBoundingClientRect().toJSON(), selector);
  }

  // The second half of a double click has a `clickCount` of 2.
  async click({ x, y }, clickCount = 1) {
    for (const type of ["mousePressed", "mouseReleased"]) {
      await this.send("Input.dispatchMouseEvent", { type, x, y, button: "left", clickCount });
    }
  }

  finger(type, point, timestamp) {
    const touchPoints = point ? [point] : [];
    return this.send("Input.dispatchTouchEvent", { type, touchPoints, timestamp });
  }

  // Where a tile's center is in the window. See art/layout.stet.
  async spot(tile) {
    const [row, place] = ["ABCDEF".indexOf(tile[0]), Number(tile[1])];
    const { x, y, width } = await this.box("#hillside");
    const scale = width / 1000;
    return { x: x + (250 + 100 * place - 50 * row) * scale, y: y + (182 + 83 * row) * scale };
  }
}

export async function until(awaited, isSo) {
  for (const end = Date.now() + 90_000; !(await isSo()); await sleep(100)) {
    if (Date.now() > end) throw new Error(`Gave up waiting for ${awaited}.`);
  }
}
