#!/usr/bin/env node
// Runs Codes in Chromium with thousands of forms, and prints lists to PDF. A page test can't see
// page breaks, or tell how long anything takes.
import assert from "node:assert/strict";
import { ask, close, openAfresh } from "./support/chromium.mjs";
import { inPage } from "./support/page.mjs";
import { pageTexts } from "./support/pdf.mjs";

const title = "Our awa, our whānau", team = "The river project team";
const rowCodes = /\w{5}-\w{5}(?=C(Use|Don't))/g;

function codeFor(number) {
  const symbols = "23456789ABCDEFGHJKMNPQRSTUVWXYZ";
  const digits = Array.from({ length: 9 }, (_, at) => Math.floor(number / 31 ** at) % 31);
  digits.push(digits.reduce((sum, digit, at) => sum + (at + 1) * digit, 0) % 31);
  return digits.map((digit) => symbols[digit]).join("").replace(/.{5}/, "$&-");
}

const codesFor = (count) => Array.from({ length: count }, (_, at) => codeFor((at * 13_000_000_019) % 31 ** 9));

// Prints one real form, and then saves runs like it in its place, with every form recorded. The
// last run can be changed further.
async function openWith(codes, changes = {}, lastChanges = {}) {
  await openAfresh();
  await inPage(async (codes, changes, lastChanges) => {
    await order({ "How many": 1 });
    const key = Object.keys(localStorage).find((it) => it.endsWith("records"));
    const [run] = JSON.parse(localStorage[key]).runs;
    Object.assign(run.edition, changes);
    localStorage.clear();
    localStorage[key] = JSON.stringify({
      runs: [...Array(Math.ceil(codes.length / 100) - 1).fill(run), { ...run, edition: { ...run.edition, ...lastChanges } }],
      issued: Object.fromEntries(codes.map((code, at) => [code, Math.floor(at / 100)])),
      choices: Object.fromEntries(codes.map((code, at) => [code, [1, 2, 3, 4].filter((it) => (at >> (it - 1)) & 1)])),
    });
    dispatchEvent(new StorageEvent("storage", { key: null, storageArea: localStorage }));
  }, codes, changes, lastChanges);
}

async function printedList(custodian) {
  await inPage(async (custodian) => {
    await click("[role=tab]", "Codes");
    await printBy(`[aria-label="Print the list for ${custodian}"]`);
  }, custodian);
  return pageTexts((await ask("Page.printToPDF", { preferCSSPageSize: true })).data);
}

// Returns the text of the file that a button offers.
function download(selector, text = "") {
  return inPage(async (selector, text) => {
    await click("[role=tab]", "Codes");
    const offered = new Promise((resolve) => (window.offer = resolve));
    URL.createObjectURL = (file) => (window.offer(file), "");
    HTMLAnchorElement.prototype.click = () => {};
    await click(selector, text);
    return (await offered).text();
  }, selector, text);
}

async function openBackup(backup) {
  const outcome = await inPage(async (backup) => {
    await click("[role=tab]", "Codes");
    const field = await find(".editor input[type=file]"), chosen = new DataTransfer();
    chosen.items.add(new File([backup], "backup.json"));
    field.files = chosen.files;
    field.dispatchEvent(new Event("change", { bubbles: true }));
    return (await find(".outcome")).textContent;
  }, backup);
  assert.equal(outcome, "The backup has been added to what was here.");
}

// Opens a backup in a new browser, which then has to give the same backup and the same list.
async function assertBackupTravels() {
  const contents = async () =>
    [await download("button", "Save a backup"), await download(`[aria-label^="Download the list for ${team}"]`)];
  const [backup, list] = await contents();
  await openAfresh();
  await openBackup(backup);
  assert.deepEqual(await contents(), [backup, list]);
  return backup;
}

// Removes the run at the top of Print runs, and returns how many milliseconds that took.
function removeNewestRun() {
  return inPage(async () => {
    await click("[role=tab]", "Codes");
    const button = await find(".runs button", "Remove"), start = performance.now();
    button.click();
    await click("dialog button", "Remove");
    while (button.isConnected) await pause();
    return performance.now() - start;
  });
}

function assertEachPageNames(pages, ...names) {
  assert.ok(pages.length > 2);
  for (const page of pages) {
    for (const name of names) assert.ok(page.includes(name.replace(/\s/g, "")), `${name} isn't in ${page}`);
  }
}

try {
  const codes = codesFor(2000);
  await openWith(codes);

  const times = await inPage(async (code) => {
    await click("[role=tab]", "Codes");
    await click("[aria-label^='View the list']");
    await find(".listing");
    const start = performance.now();
    await fill("Look up a code", code);
    const button = await find("button", "Save choices"), found = performance.now();
    button.click();
    await find(".finding", "are saved");
    return [found - start, performance.now() - found];
  }, codes[1234]);
  assert.ok(times.every((time) => time < 1000), `A lookup and a save took ${times} ms.`);

  const pages = await printedList(team);
  assertEachPageNames(pages, title, team);
  assert.deepEqual(pages.join("").match(rowCodes), codes.toSorted());
  await assertBackupTravels();

  const removal = await removeNewestRun();
  assert.ok(removal < 1000, `A removal took ${removal} ms.`);
  assert.deepEqual((await printedList(team)).join("").match(rowCodes), codes.slice(0, 1900).toSorted());

  // Names that are too long to repeat whole, and purposes that run over pages, are no exception.
  const long = (words) => `${words} `.repeat(150).trim();
  const wordy = {
    title: long(title),
    purposes: Array(4).fill(long("To plan the care of the river, and to tell everyone about it")),
    parts: [{ custodian: long(team), keeping: "Five years", questions: [1, 2, 3, 4] }],
  };
  await openWith(codes.slice(0, 100), wordy);
  assertEachPageNames(await printedList(long(team)), title, team);

  // Nor is a version cut off with its title.
  await openWith(codes.slice(0, 101), wordy, { purposes: ["To write", "To call", "To plan", "To report"] });
  assertEachPageNames(await printedList(long(team)), title, "version 1", team);

  // This is about as much as a browser's storage holds, and far more than a survey's file may.
  const most = codesFor(100_000);
  await openWith(most);
  const backup = await assertBackupTravels();
  assert.ok(backup.length > 4_000_000);
  await removeNewestRun();
  const { register } = JSON.parse(await download("button", "Save a backup"));
  assert.deepEqual([Object.keys(register.choices).length, register.removed.length], [99_900, 100]);

  // When that run comes back, all its forms are named but the ones that are all No.
  await openBackup(backup);
  const named = await inPage(async () => [...(await find(".disputed")).querySelectorAll("button")].map((it) => it.textContent));
  assert.deepEqual(named, most.filter((_, at) => at >= 99_900 && at % 16 !== 0).toSorted());
} finally {
  await close();
}
