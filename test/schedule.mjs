#!/usr/bin/env node
// Prints a shaft of 60 landings on each paper, and reads its bracket schedule from the ink.
import assert from "node:assert/strict";
import { only } from "./support/boards.mjs";
import { crop, isInside, isNear, isWhole, shapesLike } from "./support/marks.mjs";
import { withPage } from "./support/page.mjs";
import { paperNames, shapes, sheetCount, stampOn } from "./support/sheets.mjs";

const scheduleSheets = 5;
const headings = ["Landing", "Left rail", "Right rail", "Sill D1", "Sill D2", "Counterweight W1", "Counterweight W2"];

const names = Array.from({ length: 60 }, (_, i) => `${60 - i}`.padStart(16, "W"));
const bottom = names.at(-1);
const readings = { left: 338, right: 336, front_1: 243, front_2: 247, back_1: 1548, back_2: 1541 };
const landings = names.map((name, id) => ({ id, name, ...readings, ...(name === bottom && { left: 400, right: 400 }) }));
const job = {
  title: "Tower",
  survey: { span: 1100, landings },
  lift: {
    car_width: 1400, car_depth: 1350, door_width: 800, gauge: 1470, rail_setback: 700, rail_height: 62,
    rail_foot: 89, wire_standoff: 25, has_weight: true, weight_gauge: 760, weight_depth: 140, weight_gap: 60,
    side_room: 40, front_room: 90, back_room: 50, rail_limit: 150, sill_limit: 180, weight_limit: 230,
  },
  position: { across: 541, back: -124 },
  paper: "a4",
};

const textsOn = (sheet) => sheet.marks.filter((it) => it.text);

// Reads across from a row's first words. A figure that has a box around it is given in brackets.
function readRow(sheet, first) {
  const stamp = only(sheet.marks.filter((it) => !it.text && isNear(it.width, 200) && it.height > 10), "stamp's frame");
  const boxes = shapesLike(sheet.marks, shapes.overLimitBox);
  return textsOn(sheet).filter((it) => isNear(it.bottom, first.bottom)).map((run) => {
    assert(isWhole(run) && run.left > 12 && run.right < sheet.width - 12, `"${run.text}" is cropped`);
    assert(run.bottom + 1 < stamp.top, `"${run.text}" is under the stamp`);
    const around = { left: run.left - 0.5, right: run.right + 0.5, top: run.top - 0.5, bottom: run.bottom + 0.5 };
    assert.equal(crop(sheet.marks, around).length, 1, `other ink touches "${run.text}"`);
    return boxes.some((box) => isInside(run, box)) ? `[${run.text}]` : run.text;
  }).join(" ");
}

const rowsOn = (sheet, pattern) => textsOn(sheet).filter((it) => pattern.test(it.text) && isNear(it.size, 3.2))
  .map((first) => readRow(sheet, first));

async function checkSchedule(page, { warning, usualRow, bottomRow, limits }) {
  for (const paper of paperNames) {
    const sheets = await page.printOn(paper);
    assert.equal(sheets.length, sheetCount(paper, scheduleSheets));
    for (const sheet of sheets) assert.equal(stampOn(sheet), `${warning} Do not cut`);

    const schedule = sheets.slice(1, 1 + scheduleSheets);
    for (const [i, sheet] of schedule.entries()) {
      for (const words of ["Bracket schedule", `${i + 1} of ${scheduleSheets}.`, "Tower · car at 541, −124"]) {
        const run = only(textsOn(sheet).filter((it) => it.text.startsWith(words)), `"${words}"`);
        assert.equal(crop(sheet.marks, { ...run, top: run.top - 1 }).length, 1, `other ink touches "${words}"`);
      }
      assert(isWhole(only(shapesLike(sheet.marks, shapes.ruler), "ruler")));
      assert.deepEqual(rowsOn(sheet, /^Landing$/), [headings.join(" ")]);
    }

    assert.deepEqual(schedule.flatMap((sheet) => rowsOn(sheet, /^(W+\d+|Shortest|Longest|Limit)$/)), [
      ...names.map((it) => `${it} ${it === bottom ? bottomRow : usualRow}`),
      "Shortest 82 98 120 123 191 187",
      "Longest 144 162 120 123 191 187",
      `Limit ${limits}`,
    ]);
  }
}

await withPage(async (page) => {
  await page.openJob(job);
  await checkSchedule(page, {
    warning: `Out of reach at landing ${bottom}`,
    usualRow: "82 98 120 123 191 187",
    bottomRow: "144 [162] 120 123 191 187",
    limits: "150 150 180 180 230 230",
  });

  // This stamp names every landing twice.
  await page.enter({ "At the back": 200, "Landing sills": 120 });
  await checkSchedule(page, {
    warning: `Fails at landings ${names.join(", ")} Out of reach at landings ${names.join(", ")}`,
    usualRow: "82 98 120 [123] 191 187",
    bottomRow: "144 [162] 120 [123] 191 187",
    limits: "150 150 120 120 230 230",
  });
});
