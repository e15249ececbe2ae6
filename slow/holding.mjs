#!/usr/bin/env node
// Holds keys down while pieces play, and checks that no more knocks are dropped than by single
// presses. It needs a machine that's doing nothing else, so the gate doesn't run it.
//
//     stet build && node slow/holding.mjs site/tmp/site
import assert from "node:assert/strict";
import { setTimeout as sleep } from "node:timers/promises";
import { withTab } from "../test/lib/browser.mjs";
import { find, press } from "../test/lib/controls.mjs";
import { densest } from "../test/lib/pieces.mjs";

// Knocks are dropped if the speaker waits for longer than the player's lookahead.
const lookaheadMs = { single: 250, held: 400 };

const pieces = ["500_AAA_A.BBBB_B.ooooooo", "2400_AAA_A.BBBB_B.CCCC_C.ooooo", densest["most hits"]];

// Each has the element that's to have the focus, and the key.
const birch = ".doll[aria-label=Birch]";
const holds = {
  Undo: [birch, { key: "z", modifiers: 2 }],
  Redo: [birch, { key: "Z", modifiers: 10 }],
  "the slider's arrow": ["[type=range]", { key: "ArrowRight", windowsVirtualKeyCode: 39 }],
};

// Runs in the page.
function watch() {
  window.seen = { turnAt: [], savedAt: [] };

  // The player reads the speaker's clock whenever it has a turn.
  const { get } = Object.getOwnPropertyDescriptor(BaseAudioContext.prototype, "currentTime");
  Object.defineProperty(BaseAudioContext.prototype, "currentTime", {
    get() {
      seen.turnAt.push(performance.now());
      return get.call(this);
    },
  });

  const { setItem } = Storage.prototype;
  Storage.prototype.setItem = function (key, text) {
    if (text.includes("_A.") && key.endsWith("piece")) seen.savedAt.push(Date.now());
    setItem.call(this, key, text);
  };
}

const send = (tab, type, key) => tab.send("Input.dispatchKeyEvent", { type, ...key });

async function tap(tab, key) {
  await send(tab, "keyDown", key);
  await send(tab, "keyUp", key);
}

// A keyboard doesn't wait for the page, so neither does this.
async function hold(tab, key) {
  for (let i = 0; i < 60; i++) {
    send(tab, "keyDown", { ...key, autoRepeat: i > 0 });
    await sleep(33);
  }

  send(tab, "keyUp", key);
}

async function measure(tab, act) {
  await tab.run("seen = { turnAt: [], savedAt: [] }");
  await sleep(200);
  await act();
  const endedAt = Date.now();
  await sleep(1000);
  await tab.run("new Promise((resolve) => setTimeout(resolve, 200))");
  const { turnAt, savedAt } = await tab.run("seen");
  const wait = Math.max(...turnAt.slice(1).map((time, i) => time - turnAt[i]));
  return { wait, steps: savedAt.length, late: savedAt.filter((at) => at > endedAt + 100).length };
}

for (const piece of pieces) {
  await withTab(process.argv[2], `(${watch})()`, async (tab) => {
    await tab.visit(`/?piece=${piece}`);
    await find(tab, "Birch");
    await press(tab, "Birch");
    for (let i = 0; i < 100; i++) await tap(tab, { key: "s" });
    await press(tab, "Play");
    await sleep(2000);
    console.log(`With ${await tab.run(`document.querySelectorAll(".doll").length`)} dolls:`);
    for (const [name, [focus, key]] of Object.entries(holds)) {
      await tab.run(`document.querySelector("${focus}").focus()`);
      const single = await measure(tab, async () => {
        for (let i = 0; i < 6; i++) await tap(tab, key).then(() => sleep(700));
      });
      const held = await measure(tab, () => hold(tab, key));
      console.log(
        `  Holding ${name} made ${held.steps} steps, and the speaker waited for up to ` +
          `${held.wait.toFixed(0)} ms. For single presses it was ${single.wait.toFixed(0)} ms.`,
      );
      const droppedMs = Math.max(single.wait - lookaheadMs.single, 0);
      assert(held.wait - lookaheadMs.held <= droppedMs, "That drops more knocks.");
      assert(held.steps >= 3, "It doesn't go on stepping.");
      assert(held.late <= 1, "It doesn't stop when it's let go.");
    }
  });
}
