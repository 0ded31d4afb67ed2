// Serves the built site, and drives it in Chromium.
import assert from "node:assert/strict";
import { spawn, spawnSync } from "node:child_process";
import { once } from "node:events";
import fs from "node:fs";
import http from "node:http";
import os from "node:os";
import path from "node:path";

const chromium = [process.env.CHROME_PATH, "chromium", "chrome-headless-shell", "google-chrome"]
  .find((name) => name && spawnSync(name, ["--version"]).status === 0);
if (!chromium) {
  fs.writeFileSync(process.env.SKIP_FILE, "Chromium wasn't found.");
  process.exit(0);
}

const types = { ".html": "text/html", ".js": "text/javascript", ".svg": "image/svg+xml" };
const server = http.createServer((request, response) => {
  const file = path.join(process.env.SITE, request.url === "/" ? "index.html" : request.url);
  if (!fs.existsSync(file)) return response.writeHead(404).end();
  response.writeHead(200, { "content-type": types[path.extname(file)] ?? "text/css" });
  response.end(fs.readFileSync(file));
});
await once(server.listen(0, "127.0.0.1"), "listening");

const profile = fs.mkdtempSync(path.join(os.tmpdir(), "forms-"));
const flags = ["--headless", "--no-sandbox", "--remote-debugging-pipe", `--user-data-dir=${profile}`];
const browser = spawn(chromium, flags, { stdio: ["ignore", "ignore", "ignore", "pipe", "pipe"], timeout: 240_000 });
const closed = once(browser, "exit");

// Chromium's debugging protocol is JSON messages, each ended by a zero byte.
const waiting = new Map();
let unread = "", lastId = 0, sessionId;
browser.stdio[4].setEncoding("utf8").on("data", (text) => {
  const messages = (unread + text).split("\0");
  unread = messages.pop();
  for (const message of messages.map((it) => JSON.parse(it))) waiting.get(message.id)?.(message);
});

export async function ask(method, params = {}) {
  const id = ++lastId;
  browser.stdio[3].write(JSON.stringify({ id, method, params, sessionId }) + "\0");
  const answer = new Promise((resolve) => waiting.set(id, resolve));
  const { result, error } = await Promise.race([answer, closed.then(() => ({ error: "closed" }))]);
  assert.equal(error ?? result.exceptionDetails, undefined);
  return result;
}

// Opens the page as another device would, with nothing saved.
export async function openAfresh() {
  sessionId = undefined;
  const { browserContextId } = await ask("Target.createBrowserContext");
  const { targetId } = await ask("Target.createTarget", { url: "about:blank", browserContextId });
  ({ sessionId } = await ask("Target.attachToTarget", { targetId, flatten: true }));
  await ask("Page.navigate", { url: `http://127.0.0.1:${server.address().port}/` });
}

export async function close() {
  // If it were killed, its helpers could go on writing to the profile while that's being removed.
  browser.stdio[3].write(JSON.stringify({ id: ++lastId, method: "Browser.close" }) + "\0");
  await closed;
  server.close();
  await fs.promises.rm(profile, { recursive: true, force: true, maxRetries: 5 });
}
