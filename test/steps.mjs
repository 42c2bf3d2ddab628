#!/usr/bin/env node
// Prints the key sheet on each paper, and checks that its steps are whole and touch no other ink.
import assert from "node:assert/strict";
import { crop, isWhole } from "./support/marks.mjs";
import { withPage } from "./support/page.mjs";
import { paperNames } from "./support/sheets.mjs";

const stepsFor = (toWall) => [
  "1. Check the ruler on each sheet. Join the sheets in order, and check the joins with a tape.",
  "2. Paste each strip to a board with a dry or spray glue, since wet glue stretches paper.",
  "3. Drill 1 mm at each wire's circle, and saw out its notch.",
  "4. Fix the boards across the spine, notches to the front, and check the diagonals.",
  "5. Set the frame in the shaft by the distances to T1 and T2, and hang the wires. "
    + "Trim any board that meets a wall or a trial line.",
  `6. At every landing, check that R1 and R2 are ${toWall} from the side walls.`,
];

async function checkSteps(page, toWall) {
  for (const paper of paperNames) {
    const [key] = await page.printOn(paper);
    const steps = key.marks.filter((it) => /^\d\. /.test(it.text));
    assert.deepEqual(steps.map((it) => it.text), stepsFor(toWall));
    for (const step of steps) {
      assert(isWhole(step) && step.left > 12 && step.right < key.width - 12, `${paper} crops "${step.text}"`);

      // A run's box ends at its baseline, so this leaves more room below it.
      const around = { left: step.left - 1, right: step.right + 1, top: step.top - 1, bottom: step.bottom + 2 };
      assert.equal(crop(key.marks, around).length, 1, `on ${paper}, other ink touches "${step.text}"`);
    }
  }
}

await withPage(async (page) => {
  await checkSteps(page, "at least 127 mm and at most 237 mm");

  // With no walls to draw, a small lift's boards are drawn large.
  await page.enter({
    "T1 to T2": "", "Has a counterweight": false, "Car width": 600, "Car depth": 900, "Door opening": 500,
    "Gauge, tip to tip": 650, "Wire to rail tip": 30, "Rail height": 75, "At the sides": 35,
    "Car rail brackets": "",
  });
  await checkSteps(page, "at least 140 mm");
});
