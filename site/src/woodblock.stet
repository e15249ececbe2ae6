// The sound of a woodblock, and how each hit is played on one.
import math { tau }
import random
import ./timeline { Hit }

// The pitch of `samples`, in hertz. Other pitches come from playing them faster or slower.
const sampled_pitch = 660.0

const ring_seconds = 0.22

// A block rings at a few frequencies that aren't in tune with each other, and the high ones die
// first. `ratio` is to the block's pitch, and `fade` is in seconds.
table Mode | ratio: F64 | level: F64 | fade: F64 {
  hollow   | 1.0        | 0.6        | 0.026
  lip      | 1.59       | 0.2        | 0.012
  body     | 2.57       | 0.17       | 0.008
  edge     | 4.21       | 0.09       | 0.004
}

// The families are a fifth and a twelfth apart, and stand in the middle, on the left and the right.
const family_pitches = [330.0, 495.0, 990.0]
const family_pans = [0.0, -0.5, 0.5]

// Each level of nesting is a step up a pentatonic scale, so the ear can follow the dolls in and
// out.
const semitones_by_depth = [-3, 0, 2, 5, 7, 9, 12, 14, 17]

// `time` is in seconds, on the speaker's clock.
pub data Knock { time: F64, pitch: F64, loudness: F64, pan: F64 }

// Each pitch on each side is a woodblock of its own.
pub data Voice { pitch: F64, pan: F64 }

pub fn Knock.voice(self) -> Voice { Voice { pitch: @pitch, pan: @pan } }

// One knock: the tick of the stick, and then the block's ringing.
pub fn samples(rate: F64) -> List<F32> {
  var noise = random.new(1), wave = List<F32>()
  while F64(wave.size) < ring_seconds * rate {
    time = F64(wave.size) / rate
    var level = (noise.float() - 0.5) * 0.4 * (-time / 0.0015).exp()
    for mode in Mode.all {
      level += mode.level * (tau * sampled_pitch * mode.ratio * time).sin()
        * (-time / mode.fade).exp()
    }

    wave.push(F32(level))
  }

  wave
}

// The same knock, played faster or slower so that it has this pitch.
pub fn tuned(wave: [F32], pitch: F64) -> List<F32> {
  var levels = List<F32>()
  loop {
    place = F64(levels.size) * pitch / sampled_pitch
    at = place.floor().to_int() else panic("a pitch is a number")
    if at + 1 >= wave.size { return levels }
    levels.push(wave[at] + F32(place - F64(at)) * (wave[at + 1] - wave[at]))
  }
}

expect tuned([0.0, 1.0, 0.5], 330.0) == [0.0, 0.5, 1.0, 0.75]

pub fn voice_for(hit: Hit) -> Voice {
  (family, depth) = (hit.place.family, hit.place.path.size)
  pitch = family_pitches[family] * F64(2.0).pow(F64(semitones_by_depth[depth]) / 12.0)
  Voice { pitch, pan: family_pans[family] }
}

pub fn knock_for(hit: Hit, time: F64, ms_to_next: F64) -> Knock {
  Voice { pitch, pan } = voice_for(hit)

  // The first doll in a parent has the accent. Crowded knocks are soft, or they would roar.
  accent = if (hit.place.path.last() else 0) == 0 { 1.0 } else { 0.62 }
  heft = min(ms_to_next / 120.0, 1.0).sqrt()
  Knock { time, pitch, loudness: accent * heft, pan }
}

test "a knock is loud but never clips, and has died away by its end" {
  levels = samples(each(22050.0, 44100.0, 96000.0)).map(sample => F64(sample).abs())
  expect levels.any(level => level > 0.5) and levels.all(level => level < 1.0)
  expect levels[levels.size - 200..].all(level => level < 0.001)
}
