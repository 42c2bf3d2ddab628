#!/usr/bin/env node
// Prints templates that fail, and reads their stamps from the ink in the PDF. The page's own tests
// would find a stamp even if the print styles had hidden it.
import assert from "node:assert/strict";
import { glue } from "./support/boards.mjs";
import { boxAround, isWhole } from "./support/marks.mjs";
import { withPage } from "./support/page.mjs";
import { paperNames, sheetCount, stampLines, stampOn, stripsIn } from "./support/sheets.mjs";

async function checkStamps(page, paper, warning, leastSize) {
  const sheets = await page.printOn(paper);
  for (const sheet of sheets) {
    const lines = stampLines(sheet);
    assert.equal(stampOn(sheet), `${warning} Do not cut`);
    assert(lines.every(isWhole), "the stamp is cropped");
    assert(lines.every((it) => it.size >= leastSize), `the stamp's type is only ${lines[0].size} mm`);
    assert(boxAround(lines.flatMap((it) => it.lines.flat())).width > 120, "the stamp lies across the sheet");
  }

  const sill = glue(stripsIn(sheets, paper).sill);
  assert(stampOn(sill).startsWith(`${warning} Do not cut`), "the stamp can be trimmed off");
  return sheets;
}

await withPage(async (page) => {
  await page.enter({ "Name of landing 3": "Mezzanine", "Car center, right of T1": 531 });
  const fitting = await page.printOn("a4");
  assert.deepEqual(fitting.map(stampOn), Array(sheetCount("a4")).fill(""));

  // The browser doesn't wait for the page, so a refusal has to reach the sheets as printing begins.
  await page.typeOver("T1 left at landing Mezzanine", "280.5");
  const refused = (await page.print()).map(stampOn);
  assert.deepEqual(refused, Array(sheetCount("a4")).fill("Readings missing at landing Mezzanine Do not cut"));

  await page.enter({ "T1 left at landing Mezzanine": 306, "Car center, right of T1": 530 });
  for (const paper of paperNames) await checkStamps(page, paper, "Fails at landing Mezzanine", 10);

  // A short warning keeps to one line. A "2" that was left alone beside R1 would read as "R12".
  await page.enter({ "Name of landing Mezzanine": 3, "Car center, right of T1": 541 });
  for (const [limit, warning] of [[119, "Out of reach at landings 3, 2"], [128, "Out of reach at landing 3"]]) {
    await page.enter({ "Car rail brackets": limit });
    for (const paper of paperNames) {
      for (const sheet of await checkStamps(page, paper, warning, 10)) {
        assert.deepEqual(stampLines(sheet).map((it) => it.text), [warning, "Do not cut"]);
      }
    }
  }
  await page.enter({ "Name of landing 3": "Mezzanine", "Car center, right of T1": 530, "Car rail brackets": 150 });

  // A dark screen mustn't turn the ink pale.
  await page.darken();
  await page.enter({ "Car width": 1800, "T1 back at landing G": "" });
  const warnings = [
    "Fails at landings 8, 7, 6, 5, 4, Mezzanine, 2, 1, G",
    "Readings missing at landing G",
    "The car is wider than its rail gauge",
  ];
  await checkStamps(page, "letter", warnings.join(" "), 7);
});
