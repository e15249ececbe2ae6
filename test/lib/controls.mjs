// Finds and presses the page's buttons and dolls.
import assert from "node:assert/strict";
import { setTimeout as sleep } from "node:timers/promises";

const controls = `[...document.querySelectorAll("button, .doll")]`;
export const labels = `${controls}.map((control) => control.ariaLabel ?? control.textContent)`;

// Waits for a button or a doll, and returns its position among them.
export async function find(tab, label) {
  for (let tries = 0; tries < 200; tries++) {
    const position = (await tab.run(labels)).indexOf(label);
    if (position >= 0) return position;
    await sleep(100);
  }

  assert.fail(`The page has no "${label}".`);
}

export async function press(tab, label) {
  const click = `new MouseEvent("click", { bubbles: true, cancelable: true })`;
  await tab.run(`${controls}[${await find(tab, label)}].dispatchEvent(${click})`);
}
