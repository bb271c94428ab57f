// Drives the built site in a Chromium that can be killed, with a device's clock that can be moved.
import { spawn } from "node:child_process";
import { once } from "node:events";
import { readFile } from "node:fs/promises";
import { createServer } from "node:http";
import { extname, join } from "node:path";
import { setTimeout as sleep } from "node:timers/promises";

const types = { ".html": "text/html", ".js": "text/javascript", ".css": "text/css" };

// Gives the site's address. The server ends with the script.
export async function serve(site) {
  const server = createServer(async (request, response) => {
    const path = new URL(request.url, "http://site").pathname;
    const file = extname(path) ? path : "index.html";
    const body = await readFile(join(site, file)).catch(() => null);
    response.writeHead(body ? 200 : 404, { "content-type": types[extname(file)] ?? "text/plain" });
    response.end(body);
  });
  await once(server.listen(0, "127.0.0.1").unref(), "listening");
  return `http://127.0.0.1:${server.address().port}/`;
}

export async function openPage(address, profile, secondsAhead = 0) {
  const browser = spawn(
    process.env.CHROME_PATH ?? "chromium",
    ["--headless", "--no-sandbox", "--remote-debugging-pipe", "--window-size=1280,900",
      "--disable-background-networking", `--user-data-dir=${profile}`],
    { detached: true, stdio: ["ignore", "ignore", "ignore", "pipe", "pipe"] },
  );

  const waiting = new Map();
  let lastId = 0, unread = "", sessionId;
  browser.stdio[4].setEncoding("utf8").on("error", () => {}).on("data", text => {
    const messages = (unread + text).split("\0");
    unread = messages.pop();
    for (const message of messages.map(it => JSON.parse(it))) waiting.get(message.id)?.(message);
  });

  const send = (method, params = {}) => new Promise((resolve, reject) => {
    waiting.set(++lastId, it => it.error ? reject(Error(it.error.message)) : resolve(it.result));
    browser.stdio[3].write(JSON.stringify({ id: lastId, sessionId, method, params }) + "\0");
  });

  const page = {
    send,
    async evaluate(expression) {
      const reply = await send("Runtime.evaluate", { expression, returnByValue: true });
      if (reply.exceptionDetails) throw Error(`Couldn't evaluate ${expression}`);
      return reply.result.value;
    },
    texts: selector => page.evaluate(
      `[...document.querySelectorAll(${JSON.stringify(selector)})].map(it => it.textContent.trim())`,
    ),
    async click(label) {
      await page.evaluate(`[...document.querySelectorAll("button, input")]
        .find(it => (it.ariaLabel ?? it.textContent.trim()) == ${JSON.stringify(label)}).click()`);
      await sleep(100);
    },
    async load() {
      await send("Page.navigate", { url: address });
      await sleep(3000);
    },
    async kill() {
      process.kill(-browser.pid, "SIGKILL");
      await once(browser, "exit");
    },
  };

  const { targetId } = await send("Target.createTarget", { url: "about:blank" });
  ({ sessionId } = await send("Target.attachToTarget", { targetId, flatten: true }));
  await send("Page.enable");
  await send("Page.addScriptToEvaluateOnNewDocument", {
    source: `{ const now = Date.now; Date.now = () => now() + ${secondsAhead * 1000}; }`,
  });
  await page.load();
  return page;
}
