// Works the page's controls, and prints it.
import { setTimeout as sleep } from "node:timers/promises";
import { readPages } from "./pdf.mjs";

export async function printOn(send, paper) {
  const expression = `{
    const select = document.querySelector("select");
    select.value = "${paper.name}";
    select.dispatchEvent(new Event("change", { bubbles: true }));
    document.querySelector(".printed .${paper.name}") !== null;
  }`;
  while ((await send("Runtime.evaluate", { expression })).result.value !== true) await sleep(100);
  return print(send);
}

export async function print(send) {
  const { data } = await send("Page.printToPDF", { preferCSSPageSize: true });
  return readPages(Buffer.from(data, "base64"));
}

export async function typeWithoutLeaving(send, label, text) {
  const expression = `[...document.querySelectorAll("input")]
    .find((it) => it.ariaLabel === "${label}" || it.labels[0]?.textContent === "${label}").select()`;
  await send("Runtime.evaluate", { expression });
  await send("Input.insertText", { text });
}

// Puts this text on the clipboard, and presses Ctrl+V in the field that has the focus.
export async function pasteText(send, text) {
  await send("Emulation.setFocusEmulationEnabled", { enabled: true });
  const expression = `navigator.clipboard.writeText(${JSON.stringify(text)})`;
  await send("Runtime.evaluate", { expression, awaitPromise: true, userGesture: true });
  await send("Input.dispatchKeyEvent", { type: "keyDown", key: "v", modifiers: 2, commands: ["paste"] });
  await send("Input.dispatchKeyEvent", { type: "keyUp", key: "v", modifiers: 2 });
}

// Sets each field that has one of these labels, in order. It waits for the page to draw them.
export async function enter(send, entries) {
  const setField = (label, value) => {
    const field = [...document.querySelectorAll("input")]
      .find((it) => it.ariaLabel === label || it.labels[0]?.textContent === label);
    field[field.type === "checkbox" ? "checked" : "value"] = value;
    field.dispatchEvent(new Event("change", { bubbles: true }));
    return true;
  };
  for (const entry of Object.entries(entries)) {
    await untilTrue(send, `(${setField})(...${JSON.stringify(entry)})`, `no field is labeled "${entry[0]}"`);
  }
}

// Opens a job as a file, in place of the untouched sample.
export async function openJob(send, job) {
  const choose = (text) => {
    const [field, chosen] = [document.querySelector("input[type=file]"), new DataTransfer()];
    chosen.items.add(new File([text], "job.json"));
    field.files = chosen.files;
    return field.dispatchEvent(new Event("change", { bubbles: true }));
  };
  await untilTrue(send, `(${choose})(${JSON.stringify(JSON.stringify(job))})`, "there's no field for a file");
  await untilTrue(send, `document.querySelector(".job").textContent.startsWith("${job.title}")`, "the job didn't open");
}

export async function untilTrue(send, expression, complaint) {
  for (let tries = 0; (await send("Runtime.evaluate", { expression })).result.value !== true; tries++) {
    if (tries === 300) throw new Error(complaint);
    await sleep(100);
  }
}
