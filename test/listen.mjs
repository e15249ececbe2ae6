#!/usr/bin/env node
// Listens to the built page. The tests in site/src stop at the Speaker port, so this is what checks
// speaker.stet: that each knock is heard, on time, at its pitch, on its side and with its accent.
import assert from "node:assert/strict";
import { readFileSync } from "node:fs";
import { withTab } from "./lib/browser.mjs";

const rate = 48_000;

// The player waits 100 ms before the first beat, and the browser's limiter holds sound for 6 ms.
const firstBeat = 0.106;

const microphone = readFileSync(new URL("lib/microphone.js", import.meta.url), "utf8");

await withTab(process.env.SITE, microphone, async (tab) => {
  const record = async (piece, stopAt, { hasLatency = true } = {}) => {
    await tab.visit(`/?piece=${piece}`);
    const options = { rate, seconds: stopAt + 0.4, stopAt, hasLatency };
    return tab.run(`record(${JSON.stringify(options)})`);
  };

  // The families take turns. Stop comes when the knock at 2.5 s has already been handed over.
  const knocks = knocksIn(await record("2000_ABC_A.oo2-o_B.2-o2o_C.3-oo", 2.5));
  const expected = [
    { time: 0.0, pitch: 330, side: "middle" },
    { time: 0.5, pitch: 330, side: "middle" },
    { time: 1.0, pitch: 495, side: "left" },
    { time: 1.5, pitch: 990, side: "right" },
    { time: 2.0, pitch: 330, side: "middle" },
  ];
  const heard = `Heard ${JSON.stringify(knocks)}`;
  assert.equal(knocks.length, expected.length, heard);
  expected.forEach(({ time, pitch, side }, i) => {
    assert(Math.abs(knocks[i].time - time) < 0.001, `Knock ${i + 1} is out of time. ${heard}`);
    assert(Math.abs(knocks[i].pitch / pitch - 1) < 0.01, `Knock ${i + 1} is out of tune. ${heard}`);
    assert.equal(knocks[i].side, side, `Knock ${i + 1} is on the wrong side. ${heard}`);
    assert(knocks[i].peak > 0.1, `Knock ${i + 1} is faint. ${heard}`);
  });
  assert(knocks[4].peak > 1.3 * knocks[1].peak, `The first beat has no accent. ${heard}`);
  assert(knocks[0].peak > 1.3 * knocks[1].peak, `The very first beat has no accent. ${heard}`);

  // Every knock is as loud the first time round as the second.
  for (const dolls of ["oo", "ooo", "-o9o"]) {
    const peaks = knocksIn(await record(`1000_A_A.${dolls}`, 2.05)).map(({ peak }) => peak);
    const perLoop = dolls.match(/(?<!-)o/g).length;
    assert.equal(peaks.length, 2 * perLoop, `${dolls} peaks at ${peaks}.`);
    peaks.slice(perLoop).forEach((second, i) => {
      assert(Math.abs(peaks[i] / second - 1) < 0.03, `The loops of ${dolls} differ: ${peaks}.`);
    });
  }

  // Three families knock together, first slowly and then as a buzz.
  for (const piece of ["500_AAA_A.oo", "500_AAA_A.BBBBBBB_B.CCCCCCC_C.ooooooo"]) {
    const peak = peakOf((await record(piece, 0.8)).flat());
    assert(0.1 < peak && peak < 1, `${piece} peaks at ${peak}.`);
  }

  // Some browsers don't say how far the ear is behind the speaker's clock.
  await record("1000_o", 1.0, { hasLatency: false });
  assert(await tab.run("window.sawPlayhead"), "There's no playhead without outputLatency.");
});

// A knock begins at the first sound after 50 ms of quiet.
function knocksIn([left, right]) {
  const knocks = [];
  const length = 0.05 * rate;
  let lastSound = -Infinity;
  for (let at = 0; at < left.length; at++) {
    if (Math.abs(left[at]) + Math.abs(right[at]) < 0.005) continue;
    if (at - lastSound > length) {
      const sound = describe(left.slice(at, at + length), right.slice(at, at + length));
      knocks.push({ time: at / rate - firstBeat, ...sound });
    }

    lastSound = at;
  }

  return knocks;
}

function describe(left, right) {
  const balance = peakOf(left) / peakOf(right);
  const side = balance > 1.1 ? "left" : balance < 0.9 ? "right" : "middle";
  return { pitch: pitchOf(left), side, peak: peakOf([...left, ...right]) };
}

function peakOf(samples) {
  return samples.reduce((peak, sample) => Math.max(peak, Math.abs(sample)), 0);
}

// The strongest frequency, to the nearest hertz.
function pitchOf(samples) {
  let best = { hertz: 0, strength: 0 };
  for (let hertz = 100; hertz <= 3000; hertz++) {
    const along = (wave) =>
      samples.reduce((sum, sample, i) => sum + sample * wave((2 * Math.PI * hertz * i) / rate), 0);
    const strength = Math.hypot(along(Math.sin), along(Math.cos));
    if (strength > best.strength) best = { hertz, strength };
  }

  return best.hertz;
}
