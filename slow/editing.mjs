#!/usr/bin/env node
// Edits pieces of several sizes while they play, and prints the longest that the speaker is left
// waiting. Knocks are dropped if that's over the player's lookahead. README.md's limit comes from
// here. It needs a machine that's doing nothing else, so the gate doesn't run it.
//
//     stet build && node slow/editing.mjs site/tmp/site
import assert from "node:assert/strict";
import { withTab } from "../test/lib/browser.mjs";
import { densest, threeBuzzes } from "../test/lib/pieces.mjs";

const lookaheadMs = 250;
const mostSafeDolls = 100;
const edits = ["Silent", "Remove Oak", "Open into 2", "Bare wood", "Fresh paint"];

// These are pressed one after another. Fattening makes sisters differ, so that moving them shows.
const rearranging = [
  "Oak 1.1", "Take out", "Twin", "Fatter", "Later", "Earlier", "Start here", "Group 2", "Backwards",
  "Undo", "Redo", "Ungroup", "Oak", "Backwards", "Undo", "Redo",
];

// A whole family is pasted in fresh paints, and then a small doll where she has many echoes.
const pasting = [
  "Oak", "Copy", "Oak 1.1", "Silent", "Cherry", "Paste", "Undo", "Redo",
  "Oak 1.1", "Copy", "Cherry 1.1", "Paste", "Undo", "Redo",
];
const presses = [
  "Play", ...edits.flatMap((edit) => [edit, "Undo", "Redo", "Undo"]), ...rearranging, ...pasting,
];

// Each is a buzz throughout, so that the speaker is sent something whenever the player has a turn.
const pieces = [
  "500_AAA_A.BBBB_B.ooooooo",
  "500_AAA_A.BBBBBBB_B.ooooooo",
  "500_AAA_A.BBBB_B.CCCC_C.ooooo",
  "500_AAA_A.BBBBBB_B.CCCCCC_C.oooooo",
  threeBuzzes,
  densest["most hits"],
];

// Runs in the page.
async function measure(presses) {
  const sentAt = [];
  const start = AudioBufferSourceNode.prototype.start;
  AudioBufferSourceNode.prototype.start = function (...options) {
    sentAt.push(1000 * this.context.currentTime);
    start.apply(this, options);
  };

  await waitForControl("Play");
  await sleep(1500);
  const dolls = document.querySelectorAll(".doll").length;
  for (const label of presses) {
    pressControl(label);
    await sleep(700);
  }

  const waits = sentAt.slice(1).map((time, i) => time - sentAt[i]);
  return { dolls, longest: Math.max(...waits) };
}

// A browser is stopped after three minutes, so each piece has its own.
for (const piece of pieces) {
  await withTab(process.argv[2], "", async (tab) => {
    await tab.visit(`/?piece=${piece}`);
    const { dolls, longest } = await tab.run(`(${measure})(${JSON.stringify(presses)})`);
    console.log(`With ${dolls} dolls, the speaker waited for up to ${longest.toFixed(0)} ms.`);
    assert(dolls > mostSafeDolls || longest < lookaheadMs, "That drops knocks.");
  });
}
