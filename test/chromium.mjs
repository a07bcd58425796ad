// Opens the built page in Chromium, for what a page test can't set up: a slow phone, forced colors,
// the browser's own font size and a drag with the right button.
import { spawn } from "node:child_process";
import { once } from "node:events";
import { mkdtemp, readFile, rm } from "node:fs/promises";
import { createServer } from "node:http";
import { tmpdir } from "node:os";
import { join } from "node:path";

const flags = [
  "--headless",
  "--remote-debugging-pipe",
  "--disable-background-networking",
  "--enable-unsafe-webgpu",
  "--enable-features=Vulkan",
  "--use-vulkan=swiftshader",
  "--use-angle=swiftshader",
  "--use-webgpu-adapter=swiftshader",
  ...(process.env.STET_NO_BROWSER_SANDBOX ? ["--no-sandbox"] : []),
];

// This runs in the page. A frame comes only when it's asked for, a quarter of a second after the
// last, and the GPU draws nothing, since it's in software.
function preparePage() {
  window.labelOf = button => button.ariaLabel ?? button.innerText.trim();
  let waiting = [], now = 0;
  window.requestAnimationFrame = callback => waiting.push(callback);
  window.runFrame = () => {
    now += 250;
    for (const callback of waiting.splice(0)) callback(now);
  };
  GPURenderPassEncoder.prototype.draw = GPURenderPassEncoder.prototype.drawIndexed = () => {};
}

async function serveFile(request, response) {
  const path = request.url === "/" ? "index.html" : request.url;
  const body = await readFile(join(process.env.SITE, path)).catch(() => null);
  const type = path.endsWith(".js") ? "text/javascript" : "text/html";
  response.writeHead(body ? 200 : 404, { "content-type": type }).end(body);
}

// Returns a function that sends a command of the DevTools protocol, and waits for its answer.
function connect(browser) {
  const waiting = new Map();
  let unread = "", count = 0;
  browser.stdio[4].setEncoding("utf8").on("data", text => {
    const messages = (unread + text).split("\0");
    unread = messages.pop();
    for (const message of messages.map(JSON.parse)) waiting.get(message.id)?.(message);
  });

  return (method, params, sessionId) => new Promise((resolve, reject) => {
    waiting.set(++count, ({ error, result }) => error ? reject(Error(error.message)) : resolve(result));
    browser.stdio[3].write(JSON.stringify({ id: count, method, params, sessionId }) + "\0");
  });
}

class Tab {
  constructor(send) { this.send = send; }

  // Calls a function in the page.
  async run(fn, ...args) {
    const expression = `(${fn})(...${JSON.stringify(args)})`;
    const { result, exceptionDetails } =
      await this.send("Runtime.evaluate", { expression, awaitPromise: true, returnByValue: true });
    if (exceptionDetails) throw Error(result.description);
    return result.value;
  }

  async frame() {
    await this.run(() => { runFrame(); return new Promise(resolve => setTimeout(resolve)); });
  }

  async waitFor(selector) {
    const deadline = Date.now() + 120_000;
    while (await this.text(selector) === "") {
      if (Date.now() > deadline) throw Error(`${selector} never came`);
      await this.frame();
    }
  }

  text(selector) {
    return this.run(selector => [...document.querySelectorAll(selector)]
      .map(element => element.innerText).join(" ").replace(/\s+/g, " "), selector);
  }

  // These two use no pointer. The keys go to the topmost picture.
  async press(label) {
    await this.run(label => [...document.querySelectorAll("button")]
      .findLast(button => labelOf(button) === label).click(), label);
    await this.frame();
  }

  async keys(...keys) {
    await this.run(keys => {
      const canvas = [...document.querySelectorAll("canvas")].at(-1);
      for (const key of keys) canvas.dispatchEvent(new KeyboardEvent("keydown", { key, bubbles: true }));
    }, keys);
    await this.frame();
  }

  setFont(pixels) { return this.send("Page.setFontSizes", { fontSizes: { standard: pixels } }); }

  finger(type, point, timestamp) {
    const touchPoints = point ? [{ x: point[0], y: point[1] }] : [];
    return this.send("Input.dispatchTouchEvent", { type, touchPoints, timestamp });
  }

  // `timestamp` is when the finger really touched, in seconds since 1970.
  async tap(point, timestamp) {
    // Both are sent at once, or a busy machine could make a long press of them.
    await Promise.all([this.finger("touchStart", point, timestamp), this.finger("touchEnd", null, timestamp)]);
    await this.frame();
  }

  async drag(from, to) {
    await this.finger("touchStart", from);
    await this.finger("touchMove", to);
    await this.finger("touchEnd");
    await this.frame();
  }

  // Clicks or drags with one of the mouse's buttons.
  async mouse(button, from, to = from) {
    for (const [type, [x, y]] of [["mousePressed", from], ["mouseMoved", to], ["mouseReleased", to]]) {
      await this.send("Input.dispatchMouseEvent", { type, x, y, button, clickCount: 1 });
    }
    await this.frame();
  }
}

// Passes `use` a function that opens the first screen, paused and with an empty album, in place of
// the one before.
export async function withChromium(use) {
  const server = createServer(serveFile).listen(0, "127.0.0.1");
  const profile = await mkdtemp(join(tmpdir(), "bobbins-"));
  const browser = spawn(
    process.env.CHROME_PATH ?? "chromium",
    [...flags, `--user-data-dir=${profile}`],
    { stdio: ["ignore", "ignore", "ignore", "pipe", "pipe"] },
  );
  const closed = once(browser, "close");
  const send = connect(browser);
  let browserContextId;

  async function open({ width, height, hasTouch = true, media = {} }) {
    if (browserContextId) await send("Target.disposeBrowserContext", { browserContextId });
    ({ browserContextId } = await send("Target.createBrowserContext"));
    const { targetId } = await send("Target.createTarget", { url: "about:blank", browserContextId });
    const { sessionId } = await send("Target.attachToTarget", { targetId, flatten: true });
    const tab = new Tab((method, params) => send(method, params, sessionId));
    const features = Object.entries({ "prefers-reduced-motion": "reduce", ...media });
    await tab.send("Page.enable");
    await tab.send("Page.addScriptToEvaluateOnNewDocument", { source: `(${preparePage})()` });
    await tab.send("Emulation.setDeviceMetricsOverride", { width, height, deviceScaleFactor: 1, mobile: false });
    await tab.send("Emulation.setTouchEmulationEnabled", { enabled: hasTouch });
    await tab.send("Emulation.setEmulatedMedia", { features: features.map(([name, value]) => ({ name, value })) });
    await tab.send("Page.navigate", { url: `http://127.0.0.1:${server.address().port}/` });
    await tab.waitFor(".tally");
    return tab;
  }

  try {
    await use(open);
  } finally {
    send("Browser.close").catch(() => {});
    await closed;
    server.close();
    await rm(profile, { recursive: true, force: true, maxRetries: 5 });
  }
}
