#!/usr/bin/env node
// Prints the sample to a PDF on each paper, pastes the pages together by their join lines, and
// measures the result. Only this shows how the browser really scales and breaks the pages.
import assert from "node:assert/strict";
import { checkFigures, checkTicks, only, paste } from "./support/boards.mjs";
import { isNear, isWhole, shapesLike } from "./support/marks.mjs";
import { withPage } from "./support/page.mjs";

// `pieces` counts the sheets of the sill, car rail, counterweight and spine strips.
const papers = [
  { name: "a4", width: 297, height: 210, pieces: [4, 7, 4, 7] },
  { name: "letter", width: 279.4, height: 215.9, pieces: [5, 8, 4, 8] },
  { name: "a3", width: 420, height: 297, pieces: [3, 5, 3, 5] },
  { name: "tabloid", width: 431.8, height: 279.4, pieces: [3, 5, 3, 5] },
];

// Shapes are told apart by their size. Chromium writes a straight dashed line as a filled outline.
const ruler = { width: 200, height: 0 };
const wire = { width: 5, height: 5 };
const railCenter = { width: 4, height: 4 };
const crossing = { width: 0.12, height: 100, filled: true };

// How far each such shape on a board is from the first.
function pastedDistances(board, shape) {
  const [first, ...others] = shapesLike(board.marks, shape);
  return others.map((it) => (it.x - first.x).toFixed(1));
}

function checkRuler(sheet) {
  const line = only(shapesLike(sheet.marks, ruler), "ruler of 200 mm");
  assert(isWhole(line), "the ruler is cropped");
  checkTicks(sheet.marks, line);
  checkFigures(sheet.marks, line, Array.from({ length: 21 }, (_, i) => 10 * i));
}

await withPage(async (page) => {
  for (const paper of papers) {
    const sheets = await page.printOn(paper.name);
    assert.equal(sheets.length, paper.pieces.reduce((sum, count) => sum + count, 2));
    for (const sheet of sheets) {
      assert(isNear(sheet.width, paper.width, 0.5) && isNear(sheet.height, paper.height, 0.5));
      checkRuler(sheet);
    }

    // The first two pages are the key and the schedule.
    const [sill, rail, weight, spine] = paper.pieces.map((count) => paste(sheets.splice(2, count)));
    assert.deepEqual(pastedDistances(sill, wire), ["800.0"]);
    assert.deepEqual(pastedDistances(rail, wire), ["1420.0"]);
    assert.deepEqual(pastedDistances(rail, railCenter), ["1470.0"]);
    assert.deepEqual(pastedDistances(weight, wire), ["710.0"]);
    assert.deepEqual(pastedDistances(weight, railCenter), ["760.0"]);
    assert.deepEqual(pastedDistances(spine, crossing), ["700.0", "1480.0"]);
    console.log(`${paper.name} prints true`);
  }

  // The browser doesn't wait for the page, so an entry has to reach the sheets as printing begins.
  await page.printOn(papers[0].name);
  await page.typeOver("Gauge, tip to tip", "1480");
  const rail = paste((await page.print()).slice(6, 13));
  assert.deepEqual(pastedDistances(rail, railCenter), ["1480.0"]);

  const calls = await page.run(`{
    let calls = 0;
    window.print = () => calls++;
    document.querySelector("#template .primary").click();
    new Promise((resolve) => setTimeout(() => resolve(calls), 500));
  }`);
  assert.equal(calls, 1, "the Print button opens the print dialog");
});
