#!/usr/bin/env node
// Checks which figures are red. The page's own tests see their classes, but not their colors.
import assert from "node:assert/strict";
import { withPage } from "./support/page.mjs";

function findRed(selector) {
  const isRed = (it) => getComputedStyle(it)[it instanceof SVGElement ? "fill" : "color"] === "rgb(196, 33, 11)";
  return [...document.querySelectorAll(selector)].filter(isRed).map((it) => it.textContent.trim());
}

await withPage(async (page) => {
  const red = (selector) => page.run(`new Promise(requestAnimationFrame).then(() => (${findRed})("${selector}"))`);

  // The left is too tight but within reach, and the right has room but is out of reach.
  await page.enter({ "Car center, right of T1": 515 });
  assert.deepEqual(await red(".readout.left p"), ["24 mm", "landing 3", "16 short of 40"]);
  assert.deepEqual(await red(".readout:not(.left) p"), ["reach 155", "landing 3", "limit 150"]);
  assert.deepEqual(await red(".printed :is(.reaches, .summary) text"), ["155"]);
});
