#!/usr/bin/env node
// Plays the built page against the clock on the wall, and checks that it keeps time and drops no
// knock. It needs a machine that's doing nothing else, so the gate doesn't run it.
//
//     stet build && node slow/real_time.mjs site/tmp/site
import assert from "node:assert/strict";
import { readFileSync } from "node:fs";
import { withTab } from "../test/lib/browser.mjs";
import { densest, loneKnock, threeBuzzes } from "../test/lib/pieces.mjs";

const rate = 48_000;
const read = (file) => readFileSync(new URL(file, import.meta.url), "utf8");

await withTab(process.argv[2], read("wiretap.js") + read("../test/lib/plain.js"), async (tab) => {
  await tab.allowAnyScript();
  await tab.visit(`/?piece=${loneKnock}`);
  const block = await tab.run(`overhear({ rate: ${rate}, seconds: 0.3 })
    .then(({ sound }) => [...sound[0].subarray(0, ${0.22 * rate})])`);

  const check = async (piece, seconds, meanwhile = "") => {
    await tab.visit(`/?piece=${piece}`);
    const { speed, stray } = await tab.run(`(async (options) => {
      const { speed, sound } = await overhear(options, () => { ${meanwhile} });
      return { speed, stray: strayOf(sound, options) };
    })(${JSON.stringify({ piece, seconds, block, rate })})`);
    console.log(`${piece} ran at ${(100 * speed).toFixed(1)}%, and strayed by ${stray.toFixed(2)}.`);
    assert(speed > 0.99, `${piece} doesn't keep time.`);
    assert(stray < 0.25, `${piece} has a knock that's missing or wrong.`);
  };

  for (const piece of [threeBuzzes, ...Object.values(densest)]) await check(piece, 10);

  // The page is kept busy for 200 ms in the second loop.
  await check("1000_A_A.BBBB_B.oooo", 3, `setTimeout(() => {
    for (const end = performance.now() + 200; performance.now() < end; );
  }, 1400);`);
});
