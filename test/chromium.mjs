// Serves the built site, and drives Chromium, for what a page test can't do.
import { spawn } from "node:child_process";
import { once } from "node:events";
import { mkdtempSync, readFileSync } from "node:fs";
import { rm } from "node:fs/promises";
import { createServer } from "node:http";
import { tmpdir } from "node:os";
import { extname, join } from "node:path";
import { setTimeout as sleep } from "node:timers/promises";

const types = { ".html": "text/html", ".js": "text/javascript", ".css": "text/css" };

// As in the page tests, it's March 1, 2027.
const setClock = `{
  const shift = Date.UTC(2027, 2, 1, 9) - Date.now(), Real = Date;
  Date = class extends Real {
    constructor(...parts) { super(...(parts.length ? parts : [Real.now() + shift])); }
    static now() { return Real.now() + shift; }
  };
}`;

function serveSite(request, response) {
  const path = new URL(request.url, "http://127.0.0.1").pathname.replace(/\/$/, "/index.html");
  try {
    const body = readFileSync(join(process.env.SITE, path));
    response.writeHead(200, { "content-type": types[extname(path)] ?? "text/plain" }).end(body);
  } catch {
    response.writeHead(404).end("Not found");
  }
}

// Calls `use` with a function that opens a tab on the page, and then stops the browser.
export async function withChromium(use) {
  const server = createServer(serveSite).listen(0, "127.0.0.1");
  await once(server, "listening");
  const url = `http://127.0.0.1:${server.address().port}/`;
  const profile = mkdtempSync(join(tmpdir(), "greenhouse-"));
  const flags = ["--headless", "--remote-debugging-pipe", `--user-data-dir=${profile}`];

  // Root can't have Chromium's sandbox.
  if (process.getuid() === 0) flags.push("--no-sandbox");
  const browser = spawn(process.env.CHROME_PATH ?? process.env.CHROME ?? "chromium", flags, {
    stdio: ["ignore", "ignore", "ignore", "pipe", "pipe"],
    timeout: 300_000,
  });

  const exited = once(browser, "exit");
  const send = connect(browser);
  try {
    await use(() => openTab(send, url));
  } finally {
    browser.kill();
    await exited;
    server.close();

    // Chromium's helpers may write to the profile for a moment more.
    await rm(profile, { recursive: true, force: true, maxRetries: 10 });
  }
}

// Returns a function that sends a DevTools command, and waits for its answer.
function connect(browser) {
  const waiting = new Map();
  let lastId = 0, unread = "";
  browser.stdio[4].setEncoding("utf8").on("data", (chunk) => {
    const messages = (unread + chunk).split("\0");
    unread = messages.pop();
    for (const message of messages.map((it) => JSON.parse(it))) waiting.get(message.id)?.(message);
  });

  browser.on("exit", () => waiting.forEach((answer) => answer({ error: { message: "no browser" } })));
  return async (method, params = {}, sessionId) => {
    const id = ++lastId;
    browser.stdio[3].write(JSON.stringify({ id, method, params, sessionId }) + "\0");
    const { result, error } = await new Promise((answer) => waiting.set(id, answer));
    if (error) throw new Error(`${method}: ${error.message}`);
    return result;
  };
}

async function openTab(send, url) {
  const { targetId } = await send("Target.createTarget", { url: "about:blank" });
  const { sessionId } = await send("Target.attachToTarget", { targetId, flatten: true });
  const tab = {
    send: (method, params) => send(method, params, sessionId),

    // Runs a function in the page.
    async run(code, ...values) {
      const expression = `(${code})(...${JSON.stringify(values)})`;
      const answer = await tab.send("Runtime.evaluate", { expression, returnByValue: true });
      if (answer.exceptionDetails) throw new Error(answer.result.description);
      return answer.result.value;
    },

    async waitFor(selector) {
      while (!(await tab.run((it) => document.querySelector(it) !== null, selector))) await sleep(20);
    },

    async load() {
      await tab.send("Page.navigate", { url });
      await tab.waitFor("main");
    },
  };

  await tab.send("Page.enable");
  await tab.send("Emulation.setTimezoneOverride", { timezoneId: "UTC" });
  await tab.send("Emulation.setLocaleOverride", { locale: "en-US" });
  await tab.send("Page.addScriptToEvaluateOnNewDocument", { source: setClock });
  await tab.load();
  return tab;
}
