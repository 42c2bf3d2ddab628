// Works the page's controls, and prints it.
import { setTimeout as sleep } from "node:timers/promises";
import { readPages } from "./pdf.mjs";

export async function printOn(send, paper) {
  const expression = `{
    const select = document.querySelector("select");
    select.value = "${paper.name}";
    select.dispatchEvent(new Event("change", { bubbles: true }));
    document.querySelector(".printed .${paper.name}") !== null;
  }`;
  while ((await send("Runtime.evaluate", { expression })).result.value !== true) await sleep(100);
  return print(send);
}

export async function print(send) {
  const { data } = await send("Page.printToPDF", { preferCSSPageSize: true });
  return readPages(Buffer.from(data, "base64"));
}

export async function typeWithoutLeaving(send, label, text) {
  const expression = `[...document.querySelectorAll("input")]
    .find((it) => it.ariaLabel === "${label}" || it.labels[0]?.textContent === "${label}").select()`;
  await send("Runtime.evaluate", { expression });
  await send("Input.insertText", { text });
}

// Sets each field that has one of these labels, in order. It waits for the page to draw them.
export async function enter(send, entries) {
  const setField = (label, value) => {
    const field = [...document.querySelectorAll("input")]
      .find((it) => it.ariaLabel === label || it.labels[0]?.textContent === label);
    field[field.type === "checkbox" ? "checked" : "value"] = value;
    field.dispatchEvent(new Event("change", { bubbles: true }));
    return true;
  };
  for (const entry of Object.entries(entries)) {
    const expression = `(${setField})(...${JSON.stringify(entry)})`;
    for (let tries = 0; (await send("Runtime.evaluate", { expression })).result.value !== true; tries++) {
      if (tries === 300) throw new Error(`no field is labeled "${entry[0]}"`);
      await sleep(100);
    }
  }
}
