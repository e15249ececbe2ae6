#!/usr/bin/env node
// Listens to the densest pieces. Every knock has to be there, just as it would sound alone, and the
// sound has to take less time to make than to hear.
import assert from "node:assert/strict";
import { readFileSync } from "node:fs";
import { withTab } from "./lib/browser.mjs";
import { densest, loneKnock, threeBuzzes } from "./lib/pieces.mjs";

const rate = 48_000;
const firstBeat = 0.1;

// The page is treated as if it were always busy for this long at a time.
const step = 0.2;

const read = (file) => readFileSync(new URL(file, import.meta.url), "utf8");

// The stage isn't drawn, so that only the sound is timed.
const preload = `${read("lib/microphone.js")}; ${read("lib/plain.js")};
  addEventListener("DOMContentLoaded", () => {
    document.head.appendChild(document.createElement("style")).append("#stage { display: none }");
  });`;

await withTab(process.env.SITE, preload, async (tab) => {
  // This gives `use` the sound from its first beat. It runs in the page, since the sound is large.
  const record = async (piece, seconds, use) => {
    const stopAt = Math.ceil((firstBeat + seconds) / step) * step;
    const options = { rate, seconds: stopAt + 0.05, stopAt, step, hasLimiter: false };
    await tab.visit(`/?piece=${piece}`);
    return tab.run(`record(${JSON.stringify(options)})
      .then((sound) => sound.map((levels) => levels.slice(${firstBeat * rate})))
      .then(${use})`);
  };

  const block = await record(loneKnock, 0.25, `([left]) => left.slice(0, ${0.22 * rate})`);
  const seconds = 1.45;
  const sparse = "733_oAB_A.o2-oo_B.3oAo";
  for (const [name, piece] of Object.entries({ sparse, threeBuzzes, ...densest })) {
    const options = JSON.stringify({ piece, seconds, block, rate });
    const measure = `(sound) => [strayOf(sound, ${options}), workSeconds]`;

    // Other programs can only add to the time, so the best of three counts.
    let work = Infinity, stray;
    for (let tries = 0; tries < 3 && work >= seconds; tries++) {
      [stray, work] = await record(piece, seconds, measure);
      console.log(`"${name}" took ${work.toFixed(2)} s to make, and strayed by ${stray.toFixed(2)}.`);
      assert(stray < 0.25, `"${name}" has a knock that's missing or wrong.`);
    }

    assert(work < seconds, `"${name}" can't keep time.`);
  }
});
