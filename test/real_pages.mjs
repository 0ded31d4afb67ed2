#!/usr/bin/env node
// Prints the built site to PDF in Chromium, and counts the pages. A page test can't see page
// breaks, and one stray page would put every later back behind the wrong front. Nor does it get the
// browser's real random numbers, so this checks the codes too.
import assert from "node:assert/strict";
import { ask, close, openAfresh } from "./support/chromium.mjs";
import { inPage } from "./support/page.mjs";

async function codesFromNewDevice(count) {
  await openAfresh();
  return inPage(async (count) => {
    await order({ "How many": count });
    return [...document.querySelectorAll(".printed-page:first-child .code")].map((it) => it.textContent);
  }, count);
}

// Returns the size of each printed page, in millimetres.
async function print(paper, sides, count, options = { preferCSSPageSize: true }) {
  await inPage((fields) => order(fields), { "Paper": paper, "Sides": sides, "How many": count });
  const pdf = atob((await ask("Page.printToPDF", options)).data);
  const millimetres = (points) => Math.round((points * 25.4) / 72);
  return [...pdf.matchAll(/\/MediaBox \[0 0 ([\d.]+) ([\d.]+)\]/g)]
    .map(([, width, height]) => `${millimetres(width)}x${millimetres(height)}`);
}

try {
  // Two devices share no code, and every place varies. Fair draws fail this once in 5,000 million.
  const codes = [...(await codesFromNewDevice(50)), ...(await codesFromNewDevice(50))];
  assert.equal(new Set(codes).size, 100);
  for (let place = 0; place < 10; place++) {
    assert.ok(new Set(codes.map((code) => code.replace("-", "")[place])).size >= 20, `place ${place}`);
  }

  await openAfresh();

  // The example takes three sheets of A4, or four if only the fronts are used, or on US Letter.
  assert.deepEqual(await print("a4", "long_edge", 100), Array(600).fill("210x297"));
  assert.deepEqual(await print("a4", "fronts_only", 2), Array(16).fill("210x297"));
  assert.deepEqual(await print("letter", "short_edge", 2), Array(16).fill("216x279"));

  // A printer that has the wrong paper in it still gets the same number of pages.
  const letterTray = { paperWidth: 8.5, paperHeight: 11 };
  assert.deepEqual(await print("a4", "long_edge", 2, letterTray), Array(12).fill("216x279"));

  // A desktop browser sends afterprint before `print` returns, and the codes still have to go.
  const pagesLeft = await inPage(async () => {
    window.print = () => dispatchEvent(new Event("afterprint"));
    await new Promise((resolve) => {
      addEventListener("afterprint", () => setTimeout(resolve, 1000));
      click("button", "Print forms");
    });
    return document.querySelectorAll(".printed-page").length;
  });
  assert.equal(pagesLeft, 0);
} finally {
  await close();
}
