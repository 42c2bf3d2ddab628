// Works the page as she does, with the mouse and real keys, and reads what it then shows.
import assert from "node:assert/strict";
import { setTimeout as sleep } from "node:timers/promises";
import { isDeepStrictEqual } from "node:util";
import { pasteText, print, untilTrue } from "./page.mjs";

const modifierBits = { Ctrl: 2, Shift: 8 };
const keyCodes = { Backspace: 8, Tab: 9, Enter: 13 };

// A control goes by its label, or by its id if that label changes.
const control = (label) => `[...document.querySelectorAll("input, button")]
  .find((it) => [it.id, it.ariaLabel ?? it.labels[0]?.textContent ?? it.textContent].includes(${JSON.stringify(label)}))`;

export async function takeHold(send) {
  const run = async (expression) => {
    const { result, exceptionDetails } = await send("Runtime.evaluate", { expression, returnByValue: true, awaitPromise: true });
    if (exceptionDetails) throw new Error(result.description);
    return result.value;
  };
  const untilDrawn = () => untilTrue(send, `!window.isLeaving && ${control("T1 left at landing 3")} !== undefined`, "the page didn't open");
  const texts = (selector) => run(`[...document.querySelectorAll("${selector}")].map((it) => it.textContent)`);

  // Presses a key such as "7", "Tab" or "Ctrl+Shift+Z".
  async function press(chord) {
    const held = chord.split("+");
    const name = held.pop();
    const modifiers = held.reduce((bits, it) => bits | modifierBits[it], 0);
    const key = held.join() === "Ctrl" ? name.toLowerCase() : name;
    const text = name === "Enter" ? "\r" : chord.length === 1 ? chord : undefined;
    const event = { key, modifiers, windowsVirtualKeyCode: keyCodes[name] ?? name.toUpperCase().charCodeAt(0) };
    await send("Input.dispatchKeyEvent", { ...event, type: "keyDown", text });
    await send("Input.dispatchKeyEvent", { ...event, type: "keyUp" });
  }

  async function click(label) {
    const { x, y } = await run(`{
      const found = ${control(label)};
      found.scrollIntoView({ block: "center", behavior: "instant" });
      const box = found.getBoundingClientRect();
      ({ x: box.x + box.width / 2, y: box.y + box.height / 2 });
    }`);
    for (const type of ["mousePressed", "mouseReleased"]) {
      await send("Input.dispatchMouseEvent", { type, x, y, button: "left", clickCount: 1 });
    }
  }

  async function typeOver(label, text) {
    await click(label);
    for (const key of ["Ctrl+A", ...text]) await press(key);
  }

  async function reload() {
    await run("window.isLeaving = true");
    await send("Page.reload");
    await untilDrawn();
  }

  await send("Emulation.setFocusEmulationEnabled", { enabled: true });
  await send("Emulation.setDeviceMetricsOverride", { width: 1280, height: 900, deviceScaleFactor: 1, mobile: false });
  await untilDrawn();
  return {
    run, texts, press, click, typeOver, reload,
    paste: (text) => pasteText(send, text),
    // Gives a command such as "undo", as the browser's Edit menu does. The page hears no shortcut.
    command: (name) => send("Input.dispatchKeyEvent", { type: "rawKeyDown", commands: [name] }),
    value: (label) => run(`${control(label)}.value`),
    focus: (label) => run(`${control(label)}.focus()`),
    isFocused: (label) => run(`${control(label)} === document.activeElement`),
    status: () => texts(".position .verdict p"),
    clearance: async (side) => (await texts(`.readout.${side} :is(.numeral, .where)`)).join(" at "),
    printedTexts: async () => (await print(send)).map((page) => page.marks.flatMap((it) => it.text ?? []).join(" ")),
  };
}

// The page draws just after an event, so this waits a little for what's expected.
export async function shows(read, expected, message) {
  for (let tries = 0; tries < 100 && !isDeepStrictEqual(await read(), expected); tries++) await sleep(50);
  assert.deepEqual(await read(), expected, message);
}
