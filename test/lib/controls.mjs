// Waits for the page's buttons and dolls, and presses them, by way of finder.js.
import assert from "node:assert/strict";
import { setTimeout as sleep } from "node:timers/promises";

export const labelsIn = (tab) => tab.run("controlLabels()");

// This waits outside the page, which may be about to give way to the next.
export async function find(tab, label) {
  for (let tries = 0; tries < 200; tries++) {
    if ((await labelsIn(tab)).includes(label)) return;
    await sleep(100);
  }

  assert.fail(`The page has no "${label}".`);
}

export async function press(tab, label) {
  await find(tab, label);
  await tab.run(`pressControl(${JSON.stringify(label)})`);
}
