// Works the page's controls, from inside it.
import { ask } from "./chromium.mjs";

// Runs `steps` in the page, and returns its result. It can call the functions below, but sees
// nothing else of the script that it's written in, so pass it what it needs.
export async function inPage(steps, ...given) {
  const helpers = [pause, find, click, fill, printBy, order].join("\n");
  const expression = `{ ${helpers}; (${steps})(...${JSON.stringify(given)}) }`;
  return (await ask("Runtime.evaluate", { expression, awaitPromise: true, returnByValue: true })).result.value;
}

function pause() {
  return new Promise((resolve) => setTimeout(resolve, 5));
}

// Waits until there's a match.
async function find(selector, text = "") {
  for (;; await pause()) {
    const found = [...document.querySelectorAll(selector)].find((it) => it.textContent.includes(text));
    if (found) return found;
  }
}

async function click(selector, text) {
  (await find(selector, text)).click();
}

async function fill(label, value) {
  const field = (await find("label", label)).control;
  field.value = value;
  for (const name of ["input", "change"]) field.dispatchEvent(new Event(name, { bubbles: true }));
  await pause();
}

// Returns once the page asks to print.
function printBy(selector, text) {
  return new Promise((resolve) => {
    window.print = resolve;
    click(selector, text);
  });
}

// Fills in the Print tab's fields, which are given by their labels, and prints forms.
async function order(fields) {
  await click("[role=tab]", "Print");
  for (const [label, value] of Object.entries(fields)) await fill(label, value);
  await printBy("button", "Print forms");
}
