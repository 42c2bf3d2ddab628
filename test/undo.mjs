#!/usr/bin/env node
// Undoes with real keys, and by Chromium's own command. The browser keeps one list of everything
// that was typed in any field, which the page's own tests don't reach.
import assert from "node:assert/strict";
import { shows, withPage } from "./support/page.mjs";
import { sheetCount, stampOn } from "./support/sheets.mjs";

const [left, back, gauge] = ["T1 left at landing 3", "T1 back at landing 6", "Gauge, tip to tip"];

async function correctAndPaste(page) {
  await page.typeOver(left, "280");
  await page.press("Tab");
  await page.click(back);
  await page.paste("1470\n1548\n1529\n");
  await shows(() => page.clearance("back"), "57 at landing 6");
}

async function checkStamped(page) {
  const stamps = (await page.print()).map(stampOn);
  assert.deepEqual(stamps, Array(sheetCount("a4")).fill("Fails at landing 3 Do not cut"));
}

// Ctrl+Z takes back a paste, and not the correction before it.
await withPage(async (page) => {
  await correctAndPaste(page);
  await page.press("Ctrl+Z");
  await shows(() => page.value(back), "1556");
  assert.equal(await page.clearance("back"), "68 at landing 2");
  assert.equal(await page.value(left), "280");
  assert.equal(await page.clearance("left"), "24 at landing 3");
  await checkStamped(page);
  await page.press("Ctrl+Shift+Z");
  await shows(() => page.clearance("back"), "57 at landing 6");
  await page.reload();
  assert.deepEqual([await page.value(left), await page.value(back)], ["280", "1470"]);
});

// Ctrl+Z takes back her typing first, and then the last entry.
await withPage(async (page) => {
  await page.typeOver(gauge, "1500");
  await page.press("Tab");
  await shows(() => page.clearance("left"), "35 at landing 3");
  await page.typeOver(back, "12");
  await page.press("Ctrl+Z");
  await shows(() => page.value(back), "1556");
  assert.deepEqual([await page.value(gauge), await page.status()], ["1500", ["Fails at landing 3"]]);
  await page.press("Ctrl+Z");
  await shows(() => page.value(gauge), "1470");
  assert.deepEqual(await page.status(), ["Fits all 9 landings"]);
  await page.click("Redo");
  await shows(() => page.value(gauge), "1500");
});

// The browser's own Undo leaves the correction alone.
await withPage(async (page) => {
  await correctAndPaste(page);
  await page.command("undo");
  await checkStamped(page);
  assert.equal(await page.value(left), "280");
  assert.deepEqual([await page.value(back), await page.clearance("back")], ["1470", "57 at landing 6"]);
});

// A figure counts if she types it again after undoing it, though the browser sees no change.
await withPage(async (page) => {
  for (const key of ["Enter", "Tab"]) {
    await page.typeOver(left, "280");
    await page.press("Enter");
    await page.typeOver(left, "12");
    for (const each of ["Ctrl+Z", "Ctrl+Z", "Ctrl+A", ..."280", key]) await page.press(each);
    await shows(page.status, ["Fails at landing 3"]);
    await page.press("Ctrl+Z");
    await shows(page.status, ["Fits all 9 landings"]);
  }
});
