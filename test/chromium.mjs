// Drives the built page in Chromium, for what a page test can't ask: what's really under a point,
// where a text's letters fall, and how things look with forced colors.
import { spawn } from "node:child_process";
import { once } from "node:events";
import { existsSync, mkdtempSync, readFileSync, rmSync } from "node:fs";
import { createServer } from "node:http";
import { tmpdir } from "node:os";
import { extname, join } from "node:path";

const types = { ".html": "text/html", ".js": "text/javascript", ".svg": "image/svg+xml" };
const modifierBits = { Alt: 1, Ctrl: 2, Meta: 4, Shift: 8 };

async function serveSite() {
  const server = createServer((request, response) => {
    const path = new URL(request.url, "http://site").pathname;
    const file = join(process.env.SITE, path === "/" ? "index.html" : path);
    if (!existsSync(file)) return response.writeHead(404).end();
    response.writeHead(200, { "content-type": types[extname(file)] ?? "application/octet-stream" });
    response.end(readFileSync(file));
  });
  await once(server.listen(0, "127.0.0.1"), "listening");
  return server;
}

function startChromium(profile) {
  const program = process.env.PATH.split(":")
    .flatMap(folder => ["chromium", "chromium-browser", "google-chrome"].map(it => join(folder, it)))
    .find(existsSync);
  if (!program) throw new Error("Chromium isn't on the PATH.");

  // Root can't have Chromium's sandbox. The only page that it opens is this one.
  const flags = ["--headless", "--remote-debugging-pipe", `--user-data-dir=${profile}`];
  if (process.getuid() === 0) flags.push("--no-sandbox");
  return spawn(program, flags, { stdio: ["ignore", "ignore", "ignore", "pipe", "pipe"] });
}

// Returns a function that sends a DevTools command, and waits for its answer.
function connect(chromium) {
  const waiting = new Map();
  let lastId = 0, unread = "";
  chromium.stdio[4].setEncoding("utf8").on("data", chunk => {
    const messages = (unread + chunk).split("\0");
    unread = messages.pop();
    for (const message of messages.map(it => JSON.parse(it))) waiting.get(message.id)?.(message);
  });

  return async (method, params, sessionId) => {
    const id = ++lastId;
    chromium.stdio[3].write(JSON.stringify({ id, method, params, sessionId }) + "\0");
    const { result, error } = await new Promise(resolve => waiting.set(id, resolve));
    waiting.delete(id);
    if (error) throw new Error(`${method}: ${error.message}`);
    return result;
  };
}

class Tab {
  constructor(send, address) { Object.assign(this, { send, address }); }

  // Calls a function in the page, so it can use nothing but its arguments.
  async run(code, ...values) {
    const expression = `(${code})(...${JSON.stringify(values)})`;
    const { result, exceptionDetails } =
      await this.send("Runtime.evaluate", { expression, awaitPromise: true, returnByValue: true });
    if (exceptionDetails) throw new Error(exceptionDetails.exception.description);
    return result.value;
  }

  drawn() { return this.run(() => new Promise(done => requestAnimationFrame(() => setTimeout(done)))); }

  // Opens the page afresh, with this saved progress.
  async open(progress = {}) {
    await this.send("Page.navigate", { url: `${this.address}/icon.svg` });
    await this.run(text => {
      localStorage.clear();
      localStorage.setItem("progress", text);
    }, JSON.stringify(progress));
    await this.send("Page.navigate", { url: this.address });
    while (!await this.run(() => document.activeElement?.id === "editor")) await this.drawn();
  }

  async resize(width, height = 800) {
    await this.send(
      "Emulation.setDeviceMetricsOverride",
      { width, height, deviceScaleFactor: 1, mobile: false },
    );
    await this.drawn();
  }

  // Presses a chord such as "Shift+End".
  async press(chord, times = 1) {
    const held = chord.split("+"), key = held.pop();
    const modifiers = held.reduce((bits, name) => bits | modifierBits[name], 0);
    for (let count = 0; count < times; count++) {
      for (const type of ["keyDown", "keyUp"]) {
        await this.send("Input.dispatchKeyEvent", { type, key, modifiers });
      }
    }

    await this.drawn();
  }

  async click(label) {
    await this.run(label => [...document.querySelectorAll("button")]
      .find(button => (button.ariaLabel ?? button.textContent) === label)
      .click(), label);
    await this.drawn();
  }
}

export async function withTab(steps) {
  const server = await serveSite(), profile = mkdtempSync(join(tmpdir(), "chromium-"));
  const chromium = startChromium(profile), send = connect(chromium);
  const exited = once(chromium, "exit");
  async function drive() {
    const { targetId } = await send("Target.createTarget", { url: "about:blank" });
    const { sessionId } = await send("Target.attachToTarget", { targetId, flatten: true });
    const address = `http://127.0.0.1:${server.address().port}`;
    await steps(new Tab((method, params) => send(method, params, sessionId), address));
  }

  try {
    await Promise.race([drive(), exited.then(() => { throw new Error("Chromium stopped."); })]);
  } finally {
    send("Browser.close");
    await exited;
    server.close();
    rmSync(profile, { recursive: true, force: true, maxRetries: 5 });
  }
}

// Fails the script if there are any faults, and lets it go on to find others.
export function expectNone(faults, where) {
  if (faults.length === 0) return;
  const more = faults.length > 4 ? `, and ${faults.length - 4} more` : "";
  console.log(`${where}: ${faults.slice(0, 4).join("; ")}${more}`);
  process.exitCode = 1;
}

// Every tenth width from 320 to 1920, and both sides of each at which the layout changes.
export const widths = [
  ...Array.from({ length: 161 }, (_, step) => 320 + step * 10),
  368, 369, 641, 768, 769, 961, 1199,
];
