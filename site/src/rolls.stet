// Gathers the knocks that fall on one woodblock, so that a buzz is no more work than a slow beat.
import ./woodblock { Knock }

// How hard a block is struck at each sample, from the time `start`.
pub data Roll { start: F64, strokes: List<F32> }

// A knock that falls between two samples is shared between them, which keeps a buzz in tune. One
// that's late is struck `now`, so that it doesn't hold up the others.
pub fn Roll.new(knocks: [Knock], rate: F64, now: F64) -> Roll {
  places = knocks.map(knock => max(knock.time, now) * rate)
  earliest = places.min() else panic("a roll has a knock")

  // The first sample is left empty, since a browser may round the start past it.
  first = earliest.floor() - 1.0
  var strokes = List<F32>()
  for i, knock in knocks {
    place = places[i] - first
    at = place.floor().to_int() else panic("a knock has a time")
    strokes.grow_by(max(at + 2 - strokes.size, 0), 0.0)
    strokes[at] += F32(knock.loudness * (F64(at + 1) - place))
    strokes[at + 1] += F32(knock.loudness * (place - F64(at)))
  }

  Roll { start: first / rate, strokes }
}

fn knock_at(time: F64, loudness: F64) -> Knock { Knock { time, pitch: 330.0, loudness, pan: 0.0 } }

test "every knock is struck at its own time, however close the next is" {
  knocks = [knock_at(1.0, 1.0), knock_at(1.3125, 0.5), knock_at(1.375, 0.25)]
  expect Roll(knocks, 8.0, 0.0) == Roll { start: 0.875, strokes: [0.0, 1.0, 0.0, 0.25, 0.5, 0.0] }
}

test "a late knock is still struck, and the next is on time" {
  knocks = [knock_at(0.5, 1.0), knock_at(1.25, 0.5)]
  expect Roll(knocks, 8.0, 1.0) == Roll { start: 0.875, strokes: [0.0, 1.0, 0.0, 0.5, 0.0] }
}
