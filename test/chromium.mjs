// Drives the built site in Chromium, for the settings that Stet's page tests can't change: forced
// colors, and the size of the browser's text. `stet test --scripts` puts the site in SITE.
import { spawn } from "node:child_process";
import { once } from "node:events";
import { mkdtemp, readFile, rm } from "node:fs/promises";
import { createServer } from "node:http";
import { tmpdir } from "node:os";
import { extname, join } from "node:path";

const { SITE, CHROME, CHROME_PATH } = process.env;
const types = { ".html": "text/html", ".css": "text/css", ".js": "text/javascript" };

async function serve(request, response) {
  const file = join(SITE, request.url === "/" ? "index.html" : request.url);
  const body = await readFile(file).catch(() => null);
  response.writeHead(body ? 200 : 404, { "content-type": types[extname(file)] ?? "" }).end(body);
}

// Returns a function that sends a command of the DevTools protocol, and waits for its result.
function connect(browser) {
  const waiting = new Map();
  let lastId = 0, unread = "";
  browser.stdio[4].setEncoding("utf8").on("data", text => {
    const messages = (unread + text).split("\0");
    unread = messages.pop();
    for (const message of messages.map(each => JSON.parse(each))) waiting.get(message.id)?.(message);
  });

  return async (method, params, sessionId) => {
    const id = ++lastId;
    browser.stdio[3].write(JSON.stringify({ id, method, params, sessionId }) + "\0");
    const { result, error } = await new Promise(resolve => waiting.set(id, resolve));
    if (error) throw new Error(`${method}: ${error.message}`);
    return result;
  };
}

class Tab {
  constructor(send) { this.send = send; }

  // Calls a function in the page, so it can use nothing from this side but its arguments.
  async run(code, ...args) {
    const expression = `(${code})(...${JSON.stringify(args)})`;
    const reply = await this.send("Runtime.evaluate", { expression, awaitPromise: true, returnByValue: true });
    if (reply.exceptionDetails) throw new Error(reply.exceptionDetails.exception.description);
    return reply.result.value;
  }

  settle() {
    return this.run(() => new Promise(done => requestAnimationFrame(() => requestAnimationFrame(done))));
  }

  // Waits for the control that has this label, and presses it, or else gives it `value`.
  async use(label, value) {
    await this.run(async (label, value) => {
      for (const deadline = Date.now() + 30_000; Date.now() < deadline;) {
        const control = [...document.querySelectorAll("button, input, select, label, [role^=menuitem]")]
          .findLast(each => (each.ariaLabel ?? each.textContent.trim()) === label && each.checkVisibility());
        if (control && value === null) return control.click();
        if (control) {
          const field = control.control ?? control;
          field.value = value;
          for (const kind of ["input", "change"]) field.dispatchEvent(new Event(kind, { bubbles: true }));
          return;
        }

        await new Promise(done => setTimeout(done, 20));
      }

      throw new Error(`Nothing is labeled "${label}".`);
    }, label, value ?? null);
    await this.settle();
  }

  async press(...labels) { for (const label of labels) await this.use(label); }

  async startReef(number) {
    await this.press("New reef");
    await this.use("Reef number", `${number}`);
    await this.press("Start");
  }

  async resize(width, height) {
    await this.send("Emulation.setDeviceMetricsOverride", { width, height, deviceScaleFactor: 1, mobile: false });
    await this.settle();
  }

  // Motion is always reduced, so that nothing is measured halfway through a change.
  setMedia(features) {
    const all = Object.entries({ "prefers-reduced-motion": "reduce", ...features });
    return this.send("Emulation.setEmulatedMedia", { features: all.map(([name, value]) => ({ name, value })) });
  }
}

export function expect(what, found, wanted) {
  if (JSON.stringify(found) === JSON.stringify(wanted)) return;
  console.error(`${what}: expected ${JSON.stringify(wanted)}, but found ${JSON.stringify(found)}`);
  process.exitCode = 1;
}

export async function withTab(steps) {
  const server = createServer(serve).listen(0, "127.0.0.1");
  await once(server, "listening");
  const profile = await mkdtemp(join(tmpdir(), "twelve-tanks-"));

  // Chromium won't start as root with its sandbox on. It loads nothing but this site.
  const flags = ["--headless", "--remote-debugging-pipe", "--hide-scrollbars", `--user-data-dir=${profile}`];
  if (process.getuid() === 0) flags.push("--no-sandbox");
  const browser = spawn(CHROME ?? CHROME_PATH ?? "chromium", flags, {
    stdio: ["ignore", "ignore", "ignore", "pipe", "pipe"],
    timeout: 300_000,
  });
  const stopped = once(browser, "exit");
  const send = connect(browser);

  async function play() {
    const { targetId } = await send("Target.createTarget", { url: "about:blank" });
    const { sessionId } = await send("Target.attachToTarget", { targetId, flatten: true });
    const tab = new Tab((method, params) => send(method, params, sessionId));
    await tab.setMedia({});
    await tab.resize(1280, 900);
    await tab.send("Page.navigate", { url: `http://127.0.0.1:${server.address().port}/` });
    await steps(tab);
  }

  try {
    await Promise.race([play(), stopped.then(() => Promise.reject(new Error("Chromium stopped.")))]);
  } finally {
    send("Browser.close").catch(() => {});
    await stopped;
    server.close();
    await rm(profile, { recursive: true, force: true, maxRetries: 10 });
  }
}
