// Works the built page as she does, and reads what it then shows or prints. Every script drives the
// browser through this.
import assert from "node:assert/strict";
import { setTimeout as sleep } from "node:timers/promises";
import { isDeepStrictEqual } from "node:util";
import { withChromium } from "./chromium.mjs";
import { readPages } from "./pdf.mjs";

const modifierBits = { Ctrl: 2, Shift: 8 };
const keyCodes = { Backspace: 8, Tab: 9, Enter: 13, ".": 190 };

// A control goes by its label, or by its id if that label changes.
const control = (label) => `[...document.querySelectorAll("input, button")]
  .find((it) => [it.id, it.ariaLabel ?? it.labels[0]?.textContent ?? it.textContent].includes(${JSON.stringify(label)}))`;

// The page draws just after an event, so this waits for what's expected.
export async function shows(read, expected, message) {
  for (let tries = 0; tries < 600 && !isDeepStrictEqual(await read(), expected); tries++) await sleep(50);
  assert.deepEqual(await read(), expected, message);
}

// Opens the sample in a browser of its own, and calls `use` with the page.
export const withPage = (use) => withChromium(process.env.SITE, async (send) => use(await takeHold(send)));

async function takeHold(send) {
  async function run(expression) {
    const options = { expression, returnByValue: true, awaitPromise: true };
    const { result, exceptionDetails } = await send("Runtime.evaluate", options);
    if (exceptionDetails) throw new Error(result.description);
    return result.value;
  }

  const texts = (selector) => run(`[...document.querySelectorAll("${selector}")].map((it) => it.textContent)`);

  // Nothing can be run while one document is giving way to the next.
  const isDrawn = () => run(`!window.isLeaving && ${control("T1 left at landing 3")} !== undefined`).catch(() => false);
  const untilDrawn = () => shows(isDrawn, true, "the page didn't open");

  // Presses a real key, such as "7", "Tab" or "Ctrl+Shift+Z".
  async function press(chord) {
    const held = chord.split("+");
    const name = held.pop();
    const modifiers = held.reduce((bits, it) => bits | modifierBits[it], 0);
    const key = held.join() === "Ctrl" ? name.toLowerCase() : name;
    const text = name === "Enter" ? "\r" : chord.length === 1 ? chord : undefined;
    const event = { key, modifiers, windowsVirtualKeyCode: keyCodes[name] ?? name.toUpperCase().charCodeAt(0) };
    await send("Input.dispatchKeyEvent", { ...event, type: "keyDown", text });
    await send("Input.dispatchKeyEvent", { ...event, type: "keyUp" });
  }

  async function click(label) {
    const { x, y } = await run(`{
      const found = ${control(label)};
      found.scrollIntoView({ block: "center", behavior: "instant" });
      const box = found.getBoundingClientRect();
      ({ x: box.x + box.width / 2, y: box.y + box.height / 2 });
    }`);
    for (const type of ["mousePressed", "mouseReleased"]) {
      await send("Input.dispatchMouseEvent", { type, x, y, button: "left", clickCount: 1 });
    }
  }

  // Types with real keys, and doesn't leave the field.
  async function typeOver(label, text) {
    await click(label);
    for (const key of ["Ctrl+A", ...text]) await press(key);
  }

  // Puts this text on the clipboard, and presses Ctrl+V in the field that has the focus.
  async function paste(text) {
    const expression = `navigator.clipboard.writeText(${JSON.stringify(text)})`;
    await send("Runtime.evaluate", { expression, awaitPromise: true, userGesture: true });
    await send("Input.dispatchKeyEvent", { type: "keyDown", key: "v", modifiers: 2, commands: ["paste"] });
    await send("Input.dispatchKeyEvent", { type: "keyUp", key: "v", modifiers: 2 });
  }

  // Sets one of an element's members, and tells the page that she has changed it.
  const change = (element, member, expression) => run(`
    Object.assign(${element}, { ${member}: ${expression} }).dispatchEvent(new Event("change", { bubbles: true }))`);

  // Sets each field that has one of these labels, in order and without keys.
  async function enter(entries) {
    for (const [label, value] of Object.entries(entries)) {
      await shows(() => run(`${control(label)} !== undefined`), true, `no field is labeled "${label}"`);
      await change(control(label), typeof value === "boolean" ? "checked" : "value", JSON.stringify(value));
    }
  }

  // Opens a job as a file, in place of the untouched sample.
  async function openJob(job) {
    const filesWith = (text) => {
      const chosen = new DataTransfer();
      chosen.items.add(new File([text], "job.json"));
      return chosen.files;
    };
    await change(control("Open"), "files", `(${filesWith})(${JSON.stringify(JSON.stringify(job))})`);
    await shows(async () => (await texts(".job"))[0].startsWith(job.title), true, "the job didn't open");
  }

  async function reload() {
    await run("window.isLeaving = true");
    await send("Page.reload");
    await untilDrawn();
  }

  // Returns the pages of a PDF, with the marks that show on each.
  async function print() {
    const { data } = await send("Page.printToPDF", { preferCSSPageSize: true });
    return readPages(Buffer.from(data, "base64"));
  }

  async function printOn(paper) {
    await change(`document.querySelector("select")`, "value", JSON.stringify(paper));
    await shows(() => run(`document.querySelector(".printed .${paper}") !== null`), true, `no sheet is on ${paper}`);
    return print();
  }

  await send("Emulation.setFocusEmulationEnabled", { enabled: true });
  await send("Emulation.setDeviceMetricsOverride", { width: 1280, height: 900, deviceScaleFactor: 1, mobile: false });
  await untilDrawn();
  return {
    run, press, click, typeOver, paste, enter, openJob, reload, print, printOn,
    // Gives a command such as "undo", as the browser's Edit menu does. The page hears no shortcut.
    command: (name) => send("Input.dispatchKeyEvent", { type: "rawKeyDown", commands: [name] }),
    darken: () => send("Emulation.setEmulatedMedia", { features: [{ name: "prefers-color-scheme", value: "dark" }] }),
    value: (label) => run(`${control(label)}.value`),
    focus: (label) => run(`${control(label)}.focus()`),
    isFocused: (label) => run(`${control(label)} === document.activeElement`),
    status: () => texts(".position .verdict p"),
    clearance: async (side) => (await texts(`.readout.${side} :is(.numeral, .where)`)).join(" at "),
  };
}
