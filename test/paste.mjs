#!/usr/bin/env node
// Pastes from Chromium's own clipboard. It's the browser that decides whether leaving a field
// enters what's in it, so that's tried here with real keys.
import assert from "node:assert/strict";
import { withPage } from "./support/chromium.mjs";
import { enter, pasteText, typeWithoutLeaving, untilTrue } from "./support/page.mjs";

const label = "T1 left at landing G";

await withPage(process.env.SITE, async (send) => {
  const run = async (expression) => (await send("Runtime.evaluate", { expression, returnByValue: true })).result.value;
  const shows = (selector, member, text) =>
    untilTrue(send, `document.querySelector("${selector}").${member} === "${text}"`, `${selector} doesn't show ${text}`);
  const fieldShows = (text) => shows(`[aria-label='${label}']`, "value", text);
  const leftClearanceIs = (mm) => shows(".readout .numeral", "textContent", mm);
  const leave = () => run("document.activeElement.blur()");
  const undo = () => run(`[...document.querySelectorAll("button")].find((it) => it.textContent === "Undo").click()`);

  await send("Emulation.setFocusEmulationEnabled", { enabled: true });
  await enter(send, { "Job name": "Pasted" });

  // What's half typed doesn't come back as she leaves the field, or gain a step of Undo.
  await typeWithoutLeaving(send, label, "12");
  await pasteText(send, "300\r\n");
  await fieldShows("300");
  assert.equal(await run("document.activeElement.ariaLabel"), label);
  await leave();
  await leftClearanceIs("44");
  await undo();
  await fieldShows("344");

  // The old figure counts if she types it back without leaving the field.
  await typeWithoutLeaving(send, label, "12");
  await pasteText(send, "300\n");
  await leftClearanceIs("44");
  await typeWithoutLeaving(send, label, "344");
  await leave();
  await leftClearanceIs("50");

  // Text that isn't a block goes in at the caret.
  await typeWithoutLeaving(send, label, "2");
  await pasteText(send, "90");
  await fieldShows("290");
  await leave();
  await leftClearanceIs("34");
});
