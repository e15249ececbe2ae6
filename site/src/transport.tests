import ./helpers { piece_of, random_piece }
import ./model

fn times(knocks: [Knock]) -> List<Text> { knocks.map(knock => knock.time.to_fixed(3)).sorted() }

test "each hit is played once a loop, however the calls fall" (steps: List<u8>) {
  score = Score(piece_of("600_A2o_A.2oo"))
  var transport = Transport(1.0), knocks = List<Knock>(), horizon = 1.0
  for step in steps {
    horizon = min(horizon + F64(step) / 100.0, 2.5)
    knocks.append(transport.advance(score, 0.0, horizon))
  }

  knocks.append(transport.advance(score, 0.0, 2.5))
  expect times(knocks) == ["1.000", "1.000", "1.400", "1.600", "2.000", "2.200", "2.200"]
}

test "two loops play each of the plain model's hits twice, on time" (seed: u32, step: u8) {
  piece = random_piece(seed)
  (score, bar) = (Score(piece), F64(piece.bar_ms) / 1000.0)
  length = F64(model.loop_bars(piece)) * bar
  once = model.hits(piece).map(hit => F64(hit.start) / F64(hit.scale) * bar)

  // No hit falls this far into a loop, so rounding can't decide whether the last one is due.
  end = 2.0 * length + 0.000_123_456_7
  due = [0.0, length, 2.0 * length].flat_map(start => once.map(time => start + time))
  var transport = Transport(0.0), played = List<F64>(), horizon = 0.0
  while horizon < end {
    now = horizon
    horizon = min(now + 0.03 + F64(step) / 100.0, end)
    played.append(transport.advance(score, now, horizon).map(knock => knock.time))
  }

  expected = due.filter(time => time < end).sorted()
  expect played.size == expected.size
  for i, time in played.sorted() { expect (time - expected[i]).abs() < 0.000_001 }
}

test "a change of tempo goes on from the same place in the bar" {
  var transport = Transport(0.0)
  _ = transport.advance(Score(piece_of("1000_A_A.oo")), 0.0, 0.25)
  expect times(transport.advance(Score(piece_of("2000_A_A.oo")), 0.2, 2.0)) == ["0.750", "1.750"]
}

test "a loop that gets shorter goes on in time" {
  var transport = Transport(0.0)
  _ = transport.advance(Score(piece_of("1000_4o")), 0.0, 2.5)
  expect times(transport.advance(Score(piece_of("1000_o")), 2.4, 3.5)) == ["3.000"]
}

test "hits that were missed in a stall are skipped" {
  var transport = Transport(0.0)
  expect times(transport.advance(Score(piece_of("1000_A_A.oo")), 5.2, 5.6)) == ["5.500"]
}

test "the playhead is where the ear is, and not where the knocks have got to" {
  score = Score(piece_of("1000_o"))
  var transport = Transport(1.0)
  _ = transport.advance(score, 0.0, 2.25)
  expect transport.playhead(score, 0.5) is none and transport.playhead(score, 1.75) == 0.75
}

test "each family has its own pitch and side" {
  var transport = Transport(0.0)
  knocks = transport.advance(Score(piece_of("1000_AAA_A.oo")), 0.0, 0.1)
  expect knocks.map(knock => (knock.pitch, knock.pan))
    == [(330.0, 0.0), (495.0, -0.5), (990.0, 0.5)]
}

test "deeper dolls are higher, first dolls are louder, and tiny ones are soft" {
  var transport = Transport(0.0)
  knocks = transport.advance(Score(piece_of("600_A_A.4o5oB_B.oo")), 0.0, 0.59)
  expect knocks.map(knock => knock.pitch.to_fixed(0)) == ["330", "330", "370", "370"]
  expect knocks.map(knock => knock.loudness.to_fixed(2)) == ["1.00", "0.62", "0.50", "0.31"]
}

test "a tiny doll whose sisters are all silent is as loud as any other" {
  score = Score(piece_of("1000_A_A.B9-o9-o_B.C9-o9-o_C.D9-o9-o_D.o9-o9-o"))
  var transport = Transport(0.0)
  expect score.buzzes.is_empty()
  expect transport.advance(score, 0.0, 0.5).map(knock => knock.loudness) == [1.0]
}

test "every hit is either warned of or loud enough to hear" (seed: u32) {
  score = Score(random_piece(seed))
  var transport = Transport(0.0)
  knocks = transport.advance(score, 0.0, F64(score.loop_bars + 1) * bar_seconds(score))
  for i, hit in score.hits {
    expect knocks[i].time == hit.time.to_float() * bar_seconds(score)
    is_warned_of = score.buzzes.any(buzz => {
      buzz.first.family == hit.place.family
        and buzz.stretches.any(it => not hit.time.is_before(it.from) and hit.time.is_before(it.to))
    })

    if not is_warned_of { expect knocks[i].loudness > 1.0 / 3.0 }
  }
}
