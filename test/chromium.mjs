// Drives the built site in Chromium, for what a page test's browser can't be made to do.
import { spawn } from "node:child_process";
import { once } from "node:events";
import { mkdtemp, readFile, rm } from "node:fs/promises";
import { createServer } from "node:http";
import { tmpdir } from "node:os";
import { extname, join } from "node:path";
import { setTimeout as sleep } from "node:timers/promises";

const contentTypes = { ".html": "text/html", ".css": "text/css", ".js": "text/javascript" };

async function serveSite() {
  const server = createServer(async (request, response) => {
    const { pathname } = new URL(request.url, "http://127.0.0.1");
    const file = join(process.env.SITE, pathname === "/" ? "index.html" : pathname);
    const body = await readFile(file).catch(() => null);
    response.writeHead(body ? 200 : 404, { "content-type": contentTypes[extname(file)] ?? "" });
    response.end(body);
  });
  await once(server.listen(0, "127.0.0.1"), "listening");
  return server;
}

// Returns a function that sends one command of the DevTools protocol, and waits for its answer.
function connect(browser) {
  const waiting = new Map();
  let lastId = 0;
  let unread = "";
  browser.stdio[4].setEncoding("utf8").on("data", (chunk) => {
    const messages = (unread + chunk).split("\0");
    unread = messages.pop();
    for (const message of messages.map((text) => JSON.parse(text))) {
      waiting.get(message.id)?.(message);
      waiting.delete(message.id);
    }
  });

  return (method, params = {}, sessionId) => new Promise((resolve, reject) => {
    const id = ++lastId;
    waiting.set(id, ({ result, error }) =>
      error ? reject(new Error(`${method}: ${error.message}`)) : resolve(result));
    browser.stdio[3].write(JSON.stringify({ id, method, params, sessionId }) + "\0");
  });
}

class Tab {
  constructor(send, sessionId) {
    this.send = (method, params) => send(method, params, sessionId);
  }

  async ask(expression) {
    const { result, exceptionDetails } =
      await this.send("Runtime.evaluate", { expression, returnByValue: true, awaitPromise: true });
    if (exceptionDetails) throw new Error(`${expression}: ${result.description}`);
    return result.value;
  }

  async until(expression, { seconds = 60 } = {}) {
    const deadline = Date.now() + seconds * 1000;
    while (!(await this.ask(expression))) {
      if (Date.now() > deadline) throw new Error(`This never came true: ${expression}`);
      await sleep(20);
    }
  }

  async frames(count) {
    for (let i = 0; i < count; i++) await this.ask("new Promise(requestAnimationFrame)");
  }

  shows(words) {
    return this.ask(`document.body.innerText.includes(${JSON.stringify(words)})`);
  }

  async click(label) {
    const button = `[...document.querySelectorAll("button:enabled")]
      .find((it) => it.innerText.trim() === ${JSON.stringify(label)})`;
    await this.until(`${button} !== undefined`);
    const { x, y, width, height } = await this.ask(`${button}.getBoundingClientRect().toJSON()`);
    const middle = { x: x + width / 2, y: y + height / 2, button: "left", clickCount: 1 };
    await this.send("Input.dispatchMouseEvent", { type: "mousePressed", ...middle });
    await this.send("Input.dispatchMouseEvent", { type: "mouseReleased", ...middle });
    await this.frames(2);
  }

  // `code` is the key's place, and `key` is what the layout has there.
  async keyDown(code, key = code) {
    await this.send("Input.dispatchKeyEvent", { type: "keyDown", code, key });
    await this.frames(2);
  }

  async press(code, key = code) {
    await this.keyDown(code, key);
    await this.send("Input.dispatchKeyEvent", { type: "keyUp", code, key });
  }
}

function startChromium(profile) {
  const flags = [
    "--headless", "--remote-debugging-pipe", "--disable-background-networking", "--mute-audio",
    "--window-size=1280,800", `--user-data-dir=${profile}`,
  ];

  // Root can't have Chromium's sandbox, and turns it off as it does for the page tests.
  if (process.env.STET_NO_BROWSER_SANDBOX === "1") flags.push("--no-sandbox");
  const stdio = ["ignore", "ignore", "ignore", "pipe", "pipe"];
  return spawn(process.env.CHROME_PATH ?? "chromium", flags, { stdio });
}

async function clockIn(send, url) {
  const { targetId } = await send("Target.createTarget", { url: "about:blank" });
  const { sessionId } = await send("Target.attachToTarget", { targetId, flatten: true });
  const tab = new Tab(send, sessionId);
  await tab.send("Page.navigate", { url });
  await tab.click("Clock in");
  return tab;
}

// Takes the steps in a new browser, just after clocking in.
export async function atWork(steps, { shift = 2 } = {}) {
  const server = await serveSite();
  const profile = await mkdtemp(join(tmpdir(), "ladder-"));
  const browser = startChromium(profile);
  const send = connect(browser);
  const closed = once(browser, "close");
  try {
    await Promise.race([
      clockIn(send, `http://127.0.0.1:${server.address().port}/?shift=${shift}`).then(steps),
      closed.then(() => Promise.reject(new Error("Chromium quit before the steps were done."))),
    ]);
  } finally {
    send("Browser.close");
    await closed;
    server.close();
    await rm(profile, { recursive: true, force: true, maxRetries: 5 });
  }
}
