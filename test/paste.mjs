#!/usr/bin/env node
// Pastes from Chromium's own clipboard. It's the browser that decides whether leaving a field
// enters what's in it, so that's tried here with real keys.
import assert from "node:assert/strict";
import { shows, withPage } from "./support/page.mjs";

const label = "T1 left at landing G";

await withPage(async (page) => {
  const figure = () => page.value(label);
  const leftClearance = () => page.clearance("left");

  await page.enter({ "Job name": "Pasted" });

  // What's half typed doesn't come back as she leaves the field, or gain a step of Undo.
  await page.typeOver(label, "12");
  await page.paste("300\r\n");
  await shows(figure, "300");
  assert(await page.isFocused(label));
  await page.press("Tab");
  await shows(leftClearance, "44 at landing G");
  await page.click("Undo");
  await shows(figure, "344");

  // The old figure counts if she types it back without leaving the field.
  await page.typeOver(label, "12");
  await page.paste("300\n");
  await shows(leftClearance, "44 at landing G");
  await page.typeOver(label, "344");
  await page.press("Tab");
  await shows(leftClearance, "50 at landing 3");

  // Text that isn't a block goes in at the caret.
  await page.typeOver(label, "2");
  await page.paste("90");
  await shows(figure, "290");
  await page.press("Tab");
  await shows(leftClearance, "34 at landing G");
});
