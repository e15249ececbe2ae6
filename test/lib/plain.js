// Runs in the page. It's a slow, plain account of how a piece should sound before the limiter:
// one copy of the woodblock for every hit, at that hit's time, pitch, side and loudness.
{
  const semitones = [-3, 0, 2, 5, 7, 9, 12, 14, 17];
  const woods = [{ hertz: 330, pan: 0 }, { hertz: 495, pan: -0.5 }, { hertz: 990, pan: 0.5 }];

  const dollsIn = (text) =>
    [...text.matchAll(/(\d?)(-?)([A-Xo])/g)].map(([, girth, silence, paint]) => {
      return { girth: Number(girth || 1), isSilent: silence === "-", paint };
    });

  // The knocks of the first `seconds`. Each family goes round by itself.
  window.knocksOf = (piece, seconds) => {
    const [barMs, families, ...paints] = piece.split("_");
    const insides = new Map(paints.map((text) => [text[0], dollsIn(text.slice(2))]));
    const hitsIn = (doll, time, length, depth, isFirst) => {
      if (doll.isSilent) return [];
      if (doll.paint === "o") return [{ time, depth, isFirst }];
      const sisters = insides.get(doll.paint);
      const shares = (dolls) => dolls.reduce((sum, { girth }) => sum + girth, 0);
      const share = length / shares(sisters);
      return sisters.flatMap((inner, i) => {
        const start = time + share * shares(sisters.slice(0, i));
        return hitsIn(inner, start, share * inner.girth, depth + 1, i === 0);
      });
    };

    return dollsIn(families).flatMap((doll, family) => {
      const length = (doll.girth * barMs) / 1000;
      const hits = [];
      for (let round = 0; round < seconds / length + 1; round++) {
        hits.push(...hitsIn(doll, round * length, length, 0, true));
      }

      return hits.filter(({ time }) => time < seconds).map(({ time, depth, isFirst }, i) => ({
        time,
        speed: (woods[family].hertz * 2 ** (semitones[depth] / 12)) / 660,
        loudness: (isFirst ? 1 : 0.62) * Math.sqrt(Math.min((hits[i + 1].time - time) / 0.12, 1)),
        pan: woods[family].pan,
      }));
    });
  };

  // Two passes of a moving average take out what's above 4 kHz or so. Up there, the stick's tick
  // depends on how a time between two samples is dealt with.
  const smoothed = (levels) => {
    const average = (of) => of.map((_, at) => of.subarray(at, at + 6).reduce((a, b) => a + b) / 6);
    return average(average(levels));
  };

  // How far the sound ever is from what it should be, as a share of the loudest knock that's
  // ringing. So a knock that's missing or out of place gives about 1, if it's as loud as its
  // neighbors. `block` is a channel of `loneKnock`, and it and the sound start on their first beat.
  window.strayOf = (sound, { piece, seconds, block, rate }) => {
    const knocks = knocksOf(piece, seconds);
    const expected = [0, 1].map(() => new Float64Array(Math.round(seconds * rate)));
    const loudest = expected[0].map(() => 0.001);
    for (const { time, speed, loudness, pan } of knocks) {
      const angle = ((pan + 1) * Math.PI) / 4;
      const [left, right] = [Math.cos(angle), Math.sin(angle)].map((gain) => gain * Math.SQRT2);
      for (let at = Math.ceil(time * rate - 1e-6); at < expected[0].length; at++) {
        const place = Math.max((at - time * rate) * speed, 0);
        const whole = Math.floor(place);
        if (whole + 1 >= block.length) break;
        const level = loudness * (block[whole] + (place - whole) * (block[whole + 1] - block[whole]));
        loudest[at] = Math.max(loudest[at], loudness * Math.exp(-place / rate / 0.026));
        expected[0][at] += left * level;
        expected[1][at] += right * level;
      }
    }

    const peakOf = (levels) => levels.reduce((peak, level) => Math.max(peak, Math.abs(level)), 0);
    const strays = expected.map((levels, side) => {
      const errors = smoothed(levels.map((level, at) => level - (sound[side][at] ?? 0)));
      return peakOf(errors.map((error, at) => error / Math.max(...loudest.subarray(at, at + 13))));
    });
    return Math.max(...strays) / peakOf(block);
  };
}
