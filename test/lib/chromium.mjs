// Serves the built site, and drives Chromium over its DevTools pipe, for what a page test can't do.
import { spawn } from "node:child_process";
import { mkdtempSync, readFileSync, rmSync } from "node:fs";
import { createServer } from "node:http";
import { tmpdir } from "node:os";
import { join } from "node:path";
import { setTimeout as sleep } from "node:timers/promises";

// Asks until the answer is truthy, and returns that.
export async function until(what, ask) {
  for (const end = Date.now() + 60_000; Date.now() < end; await sleep(50)) {
    const answer = await ask();
    if (answer) return answer;
  }
  throw new Error(`timed out waiting until ${what}`);
}

async function serve(site) {
  const server = createServer((request, response) => {
    const { pathname } = new URL(request.url, "http://localhost");
    const isScript = pathname.endsWith(".js");
    response.setHeader("content-type", isScript ? "text/javascript" : "text/html");
    response.end(readFileSync(join(site, isScript ? pathname : "index.html")));
  });
  await new Promise((resolve) => server.listen(0, "127.0.0.1", resolve));
  return server;
}

// Runs `play` with a browser that has nothing saved.
export async function withBrowser(flags, play) {
  const server = await serve(process.env.SITE);
  const profile = mkdtempSync(join(tmpdir(), "divide-"));
  const chromium = spawn(
    process.env.CHROME_PATH ?? "chromium",
    ["--headless", "--remote-debugging-pipe", `--user-data-dir=${profile}`, ...flags]
      .concat(process.getuid() === 0 ? ["--no-sandbox"] : []),
    { stdio: ["ignore", "ignore", "ignore", "pipe", "pipe"] },
  );
  const exited = new Promise((resolve) => chromium.on("exit", resolve));

  const waiting = new Map();
  let lastId = 0, unread = "";
  chromium.stdio[4].setEncoding("utf8").on("data", (text) => {
    const messages = (unread + text).split("\0");
    unread = messages.pop();
    for (const message of messages.map((it) => JSON.parse(it))) waiting.get(message.id)?.(message);
  });

  const send = (method, params = {}, sessionId) => new Promise((resolve, reject) => {
    waiting.set(++lastId, ({ error, result }) =>
      error ? reject(new Error(`${method}: ${error.message}`)) : resolve(result));
    chromium.stdio[3].write(JSON.stringify({ id: lastId, method, params, sessionId }) + "\0");
  });

  async function open(address, options = {}) {
    const url = `http://127.0.0.1:${server.address().port}${address}`;
    const { targetId } = await send("Target.createTarget", { url, ...options });
    const { sessionId } = await send("Target.attachToTarget", { targetId, flatten: true });
    return tabOf((method, params) => send(method, params, sessionId));
  }

  try {
    await play({ send, open });
  } finally {
    send("Browser.close").catch(() => {});
    await exited;
    server.close();
    rmSync(profile, { recursive: true, force: true, maxRetries: 10 });
  }
}

function tabOf(send) {
  // Calls a function in the page.
  async function run(code, ...values) {
    const expression = `(${code})(...${JSON.stringify(values)})`;
    const { result, exceptionDetails } =
      await send("Runtime.evaluate", { expression, awaitPromise: true, returnByValue: true });
    if (exceptionDetails) throw new Error(result.description);
    return result.value;
  }

  const text = (selector) => run((it) => document.querySelector(it)?.textContent, selector);

  const click = (label) => until(`"${label}" can be pressed`, () => run((label) => {
    const button = [...document.querySelectorAll("button:enabled")]
      .find((it) => (it.ariaLabel ?? it.textContent) === label);
    button?.click();
    return !!button;
  }, label));

  // The corners are in cells.
  async function draw(corners) {
    const map = await until("there's a map", () =>
      run(() => document.querySelector("#map")?.getBoundingClientRect().toJSON()));
    const mouse = (type, [column, row]) => send("Input.dispatchMouseEvent", {
      type, button: "left", clickCount: 1,
      x: map.x + column / 160 * map.width, y: map.y + row / 120 * map.height,
    });
    await mouse("mousePressed", corners[0]);
    for (const corner of corners) await mouse("mouseMoved", corner);
    await mouse("mouseReleased", corners.at(-1));
  }

  async function stormScore() {
    await click("Call the storm");
    await click("Skip to the score");
    return until("there's a score", () => text(".score"));
  }

  return { send, run, text, click, draw, stormScore };
}
