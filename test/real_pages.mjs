#!/usr/bin/env node
// Prints the built site to PDF in Chromium, and counts the pages. A page test can't see page
// breaks, and one stray page would put every later back behind the wrong front. Nor does it get the
// browser's real random numbers, so this checks the codes too.
import assert from "node:assert/strict";
import { spawn, spawnSync } from "node:child_process";
import { once } from "node:events";
import fs from "node:fs";
import http from "node:http";
import os from "node:os";
import path from "node:path";

const chromium = [process.env.CHROME_PATH, "chromium", "chrome-headless-shell", "google-chrome"]
  .find((name) => name && spawnSync(name, ["--version"]).status === 0);
if (!chromium) {
  fs.writeFileSync(process.env.SKIP_FILE, "Chromium wasn't found.");
  process.exit(0);
}

const types = { ".html": "text/html", ".js": "text/javascript", ".svg": "image/svg+xml" };
const server = http.createServer((request, response) => {
  const file = path.join(process.env.SITE, request.url === "/" ? "index.html" : request.url);
  if (!fs.existsSync(file)) return response.writeHead(404).end();
  response.writeHead(200, { "content-type": types[path.extname(file)] ?? "text/css" });
  response.end(fs.readFileSync(file));
});
await once(server.listen(0, "127.0.0.1"), "listening");

const profile = fs.mkdtempSync(path.join(os.tmpdir(), "forms-"));
const flags = ["--headless", "--no-sandbox", "--remote-debugging-pipe", `--user-data-dir=${profile}`];
const browser = spawn(chromium, flags, { stdio: ["ignore", "ignore", "ignore", "pipe", "pipe"], timeout: 240_000 });
const closed = once(browser, "exit");

// Chromium's debugging protocol is JSON messages, each ended by a zero byte.
const waiting = new Map();
let unread = "", lastId = 0, sessionId;
browser.stdio[4].setEncoding("utf8").on("data", (text) => {
  const messages = (unread + text).split("\0");
  unread = messages.pop();
  for (const message of messages.map((it) => JSON.parse(it))) waiting.get(message.id)?.(message);
});

async function ask(method, params = {}) {
  const id = ++lastId;
  browser.stdio[3].write(JSON.stringify({ id, method, params, sessionId }) + "\0");
  const answer = new Promise((resolve) => waiting.set(id, resolve));
  const { result, error } = await Promise.race([answer, closed.then(() => ({ error: "closed" }))]);
  assert.equal(error ?? result.exceptionDetails, undefined);
  return result;
}

// This runs in the page. It fills in the Print tab, and returns once the page asks to print.
async function order(fields) {
  const pause = () => new Promise((resolve) => setTimeout(resolve, 20));
  const find = async (selector, text) => {
    for (;; await pause()) {
      const found = [...document.querySelectorAll(selector)].find((it) => it.textContent.startsWith(text));
      if (found) return found;
    }
  };
  (await find("[role=tab]", "Print")).click();
  for (const [label, value] of Object.entries(fields)) {
    const field = (await find("label", label)).control;
    field.value = value;
    for (const name of ["input", "change"]) field.dispatchEvent(new Event(name, { bubbles: true }));
    await pause();
  }
  const asked = new Promise((resolve) => (window.print = resolve));
  (await find("button", "Print forms")).click();
  await asked;
}

function send(fields) {
  return ask("Runtime.evaluate", { expression: `(${order})(${JSON.stringify(fields)})`, awaitPromise: true });
}

// Opens the page as another device would, with nothing saved.
async function openAfresh() {
  sessionId = undefined;
  const { browserContextId } = await ask("Target.createBrowserContext");
  const { targetId } = await ask("Target.createTarget", { url: "about:blank", browserContextId });
  ({ sessionId } = await ask("Target.attachToTarget", { targetId, flatten: true }));
  await ask("Page.navigate", { url: `http://127.0.0.1:${server.address().port}/` });
}

async function codesFromNewDevice(count) {
  await openAfresh();
  await send({ "How many": count });
  const expression = `[...document.querySelectorAll(".printed-page:first-child .code")].map((it) => it.textContent)`;
  return (await ask("Runtime.evaluate", { expression, returnByValue: true })).result.value;
}

// Returns the size of each printed page, in millimetres.
async function print(paper, sides, count, options = { preferCSSPageSize: true }) {
  await send({ "Paper": paper, "Sides": sides, "How many": count });
  const pdf = atob((await ask("Page.printToPDF", options)).data);
  const millimetres = (points) => Math.round((points * 25.4) / 72);
  return [...pdf.matchAll(/\/MediaBox \[0 0 ([\d.]+) ([\d.]+)\]/g)]
    .map(([, width, height]) => `${millimetres(width)}x${millimetres(height)}`);
}

try {
  // Two devices share no code, and every place varies. Fair draws fail this once in 5,000 million.
  const codes = [...(await codesFromNewDevice(50)), ...(await codesFromNewDevice(50))];
  assert.equal(new Set(codes).size, 100);
  for (let place = 0; place < 10; place++) {
    assert.ok(new Set(codes.map((code) => code.replace("-", "")[place])).size >= 20, `place ${place}`);
  }

  await openAfresh();

  // The example takes three sheets of A4, or four if only the fronts are used, or on US Letter.
  assert.deepEqual(await print("a4", "long_edge", 100), Array(600).fill("210x297"));
  assert.deepEqual(await print("a4", "fronts_only", 2), Array(16).fill("210x297"));
  assert.deepEqual(await print("letter", "short_edge", 2), Array(16).fill("216x279"));

  // A printer that has the wrong paper in it still gets the same number of pages.
  const letterTray = { paperWidth: 8.5, paperHeight: 11 };
  assert.deepEqual(await print("a4", "long_edge", 2, letterTray), Array(12).fill("216x279"));

  // A desktop browser sends afterprint before `print` returns, and the codes still have to go.
  const printAtOnce = `window.print = () => dispatchEvent(new Event("afterprint"));
    document.querySelector("form .primary").click();
    new Promise((resolve) => addEventListener("afterprint", () => setTimeout(resolve, 1000)))
      .then(() => document.querySelectorAll(".printed-page").length)`;
  const left = await ask("Runtime.evaluate", { expression: printAtOnce, awaitPromise: true });
  assert.equal(left.result.value, 0);
} finally {
  browser.kill();
  await closed;
  server.close();
  fs.rmSync(profile, { recursive: true, force: true, maxRetries: 5 });
}
