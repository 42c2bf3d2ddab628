#!/usr/bin/env node
// Prints the sample to a PDF on each paper, glues the sheets together by their join lines, and
// measures the result. Only this shows how the browser really scales and breaks the pages.
import assert from "node:assert/strict";
import { checkFigures, checkTicks, glue, only } from "./support/boards.mjs";
import { isNear, isWhole, shapesLike } from "./support/marks.mjs";
import { withPage } from "./support/page.mjs";
import { papers, shapes, sheetCount, stripsIn } from "./support/sheets.mjs";

// How far each such shape on a board is from the first.
function gluedDistances(board, shape) {
  const [first, ...others] = shapesLike(board.marks, shape);
  return others.map((it) => (it.x - first.x).toFixed(1));
}

function checkRuler(sheet) {
  const line = only(shapesLike(sheet.marks, shapes.ruler), "ruler of 200 mm");
  assert(isWhole(line), "the ruler is cropped");
  checkTicks(sheet.marks, line);
  checkFigures(sheet.marks, line, Array.from({ length: 21 }, (_, i) => 10 * i));
}

await withPage(async (page) => {
  for (const [paper, { width, height }] of Object.entries(papers)) {
    const sheets = await page.printOn(paper);
    assert.equal(sheets.length, sheetCount(paper));
    for (const sheet of sheets) {
      assert(isNear(sheet.width, width, 0.5) && isNear(sheet.height, height, 0.5));
      checkRuler(sheet);
    }

    const [sill, rail, weight, spine] = Object.values(stripsIn(sheets, paper)).map(glue);
    assert.deepEqual(gluedDistances(sill, shapes.wireCircle), ["800.0"]);
    assert.deepEqual(gluedDistances(rail, shapes.wireCircle), ["1420.0"]);
    assert.deepEqual(gluedDistances(rail, shapes.railCenter), ["1470.0"]);
    assert.deepEqual(gluedDistances(weight, shapes.wireCircle), ["710.0"]);
    assert.deepEqual(gluedDistances(weight, shapes.railCenter), ["760.0"]);
    assert.deepEqual(gluedDistances(spine, shapes.chainAcross), ["700.0", "1480.0"]);
    console.log(`${paper} prints true`);
  }

  // The browser doesn't wait for the page, so an entry has to reach the sheets as printing begins.
  await page.printOn("a4");
  await page.typeOver("Gauge, tip to tip", "1480");
  const rail = glue(stripsIn(await page.print(), "a4").rail);
  assert.deepEqual(gluedDistances(rail, shapes.railCenter), ["1480.0"]);

  const calls = await page.run(`{
    let calls = 0;
    window.print = () => calls++;
    document.querySelector("#template .primary").click();
    new Promise((resolve) => setTimeout(() => resolve(calls), 500));
  }`);
  assert.equal(calls, 1, "the Print button opens the print dialog");
});
