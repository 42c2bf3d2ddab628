#!/usr/bin/env node
// Types, enters, pastes, undoes and redoes at random, in every way that the browser has, and
// compares the page with a plain model after each step. SEED chooses another run.
import assert from "node:assert/strict";
import { isDeepStrictEqual } from "node:util";
import { shows, withPage } from "./support/page.mjs";

// A field of each kind, and what she may type there. The first is the sample's, and "x" is refused.
const choices = {
  "T1 left at landing 3": ["306", "280", "x"],
  "T1 back at landing 6": ["1556", "1470", ""],
  "T1 to T2": ["1100", "1050", "x"],
  "Gauge, tip to tip": ["1470", "1500", "x"],
  "Car rail brackets": ["150", "100", ""],
  "Car center, right of T1": ["541", "530", "x"],
  "Job name": ["Sample shaft", "Mill"],
  "name-8": ["8", "M"],
};
const labels = Object.keys(choices);

let seed = Number(process.env.SEED ?? 1);
function oneOf(items) {
  seed = (seed * 48271) % 2147483647;
  return items[seed % items.length];
}

// The model. Only `redo` and `undo` go back on an entry.
let job = Object.fromEntries(labels.map((label) => [label, choices[label][0]]));
let [past, future, focus, typing] = [[], [], labels[0], null];

function enter() {
  const text = typing !== "x" ? typing : focus.startsWith("T1") ? "" : null;
  if (text !== null && text !== job[focus]) [past, job, future] = [[...past, job], { ...job, [focus]: text }, []];
  typing = null;
}

function undo() {
  if (past.length > 0) [past, job, future] = [past.slice(0, -1), past.at(-1), [job, ...future]];
}

function redo() {
  if (future.length > 0) [past, job, future] = [[...past, job], future[0], future.slice(1)];
}

await withPage(async (page) => {
  const steps = {
    async type() {
      typing = oneOf(choices[focus]);
      for (const key of ["Ctrl+A", "0", "Backspace", ...typing]) await page.press(key);
    },
    async enter() { await page.press("Enter"); enter(); },
    async leave() {
      await page.press("Tab");
      enter();
      await page.focus((focus = oneOf(labels)));
    },
    async paste() {
      if (!focus.includes("at landing")) return;
      typing = oneOf(choices[focus]);
      await page.paste(`${typing}\n`);
      enter();
    },
    async undoKey() { await page.press("Ctrl+Z"); if (typing === null) undo(); typing = null; },
    async redoKey() { await page.press("Ctrl+Shift+Z"); if (typing === null) redo(); },
    async button() {
      const label = oneOf(["Undo", "Redo"]);
      await steps.leave();
      await page.click(label);
      (label === "Undo" ? undo : redo)();
      await page.focus(focus);
    },
    // The browser's own commands take back only her typing.
    async menuUndo() { await page.command("undo"); typing = null; },
    async menuRedo() { await page.command("redo"); },
    async scriptUndo() { await page.run(`document.execCommand("undo")`); typing = null; },
    async scriptRedo() { await page.run(`document.execCommand("redo")`); },
    async otherRedoKey() { await page.press("Ctrl+Y"); },
  };

  // What follows from a job has to be the same each time that the model comes back to it.
  const seen = new Map();
  const outcome = () => page.run(`[
    localStorage.getItem(Object.keys(localStorage).find((key) => key.endsWith("/job"))),
    ...[".position .verdict", ".printed"].map((it) => document.querySelector(it).textContent),
  ]`);

  // The sample isn't saved until it has been changed.
  await page.typeOver(focus, "307");
  await page.press("Enter");
  await page.click("Undo");
  await page.focus(focus);
  future = [{ ...job, [focus]: "307" }];

  const taken = [];
  while (taken.length < 400) {
    taken.push(oneOf([...Object.keys(steps), "type", "type", "type", "leave", "undoKey"]));
    await steps[taken.at(-1)]();
    const after = `at step ${taken.length}, in ${focus}, after ${taken.slice(-6).join(", ")}`;
    const expected = labels.map((label) => (label === focus ? typing : null) ?? job[label]);
    await shows(() => Promise.all(labels.map(page.value)), expected, `a field is wrong ${after}`);
    assert(await page.isFocused(focus), `the focus has moved ${after}`);

    await page.run("new Promise(requestAnimationFrame)");
    const [key, now] = [JSON.stringify(job), await outcome()];
    if (!seen.has(key)) seen.set(key, now);
    assert(isDeepStrictEqual(now, seen.get(key)), `the saved job, status or sheets are wrong ${after}`);
  }

  assert.equal(new Set([...seen.values()].map(([saved]) => saved)).size, seen.size, "an entry wasn't saved");
});
