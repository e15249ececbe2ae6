#!/usr/bin/env node
// Kills the browser in the middle of someone's work, which should all be there when it starts again.
import assert from "node:assert/strict";
import { setTimeout as sleep } from "node:timers/promises";
import { withTab } from "./lib/browser.mjs";
import { find, labelsIn, press } from "./lib/controls.mjs";

await withTab(process.env.SITE, "", async (tab, crash) => {
  await tab.visit("/");
  for (const label of ["Open into 5", "Examples", "Start again with one doll", "Open into 7"]) {
    await press(tab, label);
  }

  const presses = ["Examples", "Start again with one doll", "Open into 3", "Examples",
    "Start again with one doll", "Open into 7", "Examples", "Name or delete your pieces…",
    "Delete piece 3", "Delete", "Name piece 2"];
  for (const label of presses) await press(tab, label);
  await find(tab, "Save");
  await tab.run(`document.execCommand("insertText", false, "Seven")`);
  await press(tab, "Save");

  // Chromium holds local storage back for five seconds at first, and for longer after that.
  await sleep(3000);
  const reopened = await crash();
  await reopened.visit("/");
  await find(reopened, "Oak 7");
  await press(reopened, "Examples");
  await find(reopened, "Your piece 1: 1 family, 1 paint");
  await find(reopened, "Seven");
  assert(!(await labelsIn(reopened)).some((label) => label.startsWith("Your piece 3")));
});
