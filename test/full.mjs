#!/usr/bin/env node
// Fills a real browser's storage. Unlike a page test's, it still lets a short piece replace a long one.
import assert from "node:assert/strict";
import { setTimeout as sleep } from "node:timers/promises";
import { withTab } from "./lib/browser.mjs";
import { find, press } from "./lib/controls.mjs";

// Runs in the page.
function fill() {
  let filler = "";
  for (let size = 2 ** 23; size >= 1; size /= 2) {
    try {
      localStorage.setItem("filler", filler + "x".repeat(size));
      filler += "x".repeat(size);
    } catch {}
  }
}

async function reload(tab) {
  await tab.visit(await tab.run("location.pathname + location.search"));
  await find(tab, "Oak");
}

const countDolls = (tab) => tab.run(`document.querySelectorAll(".doll").length`);

await withTab(process.env.SITE, "", async (tab) => {
  await tab.visit("/");
  await press(tab, "Open into 7");
  await tab.run(`(${fill})()`);
  const startAgain = async () => {
    for (const label of ["Examples", "Start again with one doll"]) await press(tab, label);
  };

  for (const giveWay of [startAgain, () => tab.visit("/?piece=2400_A_A.ooo")]) {
    await giveWay();
    await press(tab, "Open into 2");
    await sleep(500);
    assert.equal(await countDolls(tab), 3);
    await reload(tab);
    assert.equal(await countDolls(tab), 8, "The seven were saved over.");
  }

  await startAgain();
  await tab.run(`localStorage.removeItem("filler")`);
  await press(tab, "Open into 3");
  await reload(tab);
  assert.equal(await countDolls(tab), 4);
  await press(tab, "Examples");
  await press(tab, "Your piece 1: 1 family, 1 paint");
  await find(tab, "Oak 7");
});
