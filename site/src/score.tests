import ./helpers { Edit, built_by, crowded_piece, piece_of, random_piece }
import ./model

fn buzzes_in(text: Str) -> List<(F64, F64, F64)> {
  Score(piece_of(text)).buzzes.flat_map(buzz => {
    buzz.stretches.map(it => (it.from.to_float(), it.to.to_float(), buzz.shortest_gap_ms))
  })
}

test "twenty hits a second can be heard, and any more can't" {
  expect buzzes_in("1000_A_A.BBBB_B.ooooo").is_empty()
  expect buzzes_in("999_A_A.BBBB_B.ooooo") == [(0.0, 1.0, 49.95)]
}

test "each fast run is a buzz, which reaches to the hit that ends it" {
  expect buzzes_in("512_A_A.BoBo_B.2oo2o3o") == [(0.0, 0.25, 16.0), (0.5, 0.75, 16.0)]
}

test "it's the gap between hits that counts, and not the size of the dolls" {
  expect buzzes_in("500_A_A.BBBB_B.o-o-o-o").is_empty()
}

test "the last hit can buzz with the first of the next loop" {
  expect buzzes_in("640_A_A.7oB_B.-oo") == [(0.9375, 1.0, 40.0)]
  expect buzzes_in("640_A_A.7-oB_B.-oo").is_empty()
}

test "a buzz that passes the loop's end is hatched again from the first hit" {
  expect buzzes_in("512_A_A.B7-o7-oC_B.-ooo-o_C.3-oo")
    == [(0.984375, 1.0, 8.0), (0.015625, 0.03125, 8.0)]
}

test "close hits in two families are a near miss, and not a buzz" {
  // 3/7 and 4/9 are 1/63 of a bar apart.
  score = Score(piece_of("1259_AB_A.3o4o_B.4o5o"))
  expect score.near_misses == [Place { family: 0, path: [1] }, Place { family: 1, path: [1] }]
  expect score.buzzes.is_empty() and score.threads.size == 1
  expect Score(piece_of("1260_AB_A.3o4o_B.4o5o")).near_misses.is_empty()
}

test "a run of families together is marked over the loop's end, even where no hit is on the first beat" {
  warnings = Score(piece_of("500_AC_A.BBBBBBB_B.-oo2-o_C.DDDDDDD_D.3-oo")).too_fast_together
  expect warnings.map(it => it.first) == [Place { family: 0, path: [0, 1] }]
  expect warnings[0].stretches.map(it => (it.from.text(), it.to.text()))
    == [("1/28", "1"), ("0", "1/28")]
}

test "one more hit from another family makes a family's buzz too fast together too" {
  buzz = "_A.B-o_B.oooooo"
  expect Score(piece_of("500_Ao{buzz}")).too_fast_together.is_empty()
  expect Score(piece_of("500_AC{buzz}_C.-oo")).too_fast_together.map(it => it.first.path)
    == [[0, 0]]
}

test "the nearest hit may be in the loop before or after" {
  tracks = Score(piece_of("1000_oA-o_A.9-oo")).tracks
  expect tracks[0].ms_to_nearest(Fraction(9, 10)) == 100.0
  expect tracks[1].ms_to_nearest(Fraction(1, 10)) == -200.0
  expect tracks[2].ms_to_nearest(Fraction(1, 10)) is none
}

test "a hit has a thread exactly when another family's is 0 ms away" (edits: List<Edit>) {
  score = Score(built_by(edits))
  for hit in score.tracks.flat_map(track => track.hits) {
    together = score.tracks.count(track => track.ms_to_nearest(hit.time) == 0.0)
    expect score.threaded.has(hit.place) == (together > 1)
  }
}

// The insides of a doll of paint A, whose only hit is six levels down.
fn one_deep_hit(girth: Int) -> Text {
  var text = ""
  for i in 0..6 {
    text.add("_{Char("ABCDEF"[i])}.9-o9-o9-o9-o9-o{girth}-o{Char("BCDEFo"[i])}")
  }

  text
}

test "hits that are exactly 50 ms apart don't buzz, though floats say that they do" {
  insides = one_deep_hit(each(1..10))
  expect buzzes_in("1000_X_X.WWWW_W.AAAAA{insides}").is_empty()
  expect buzzes_in("999_X_X.WWWW_W.AAAAA{insides}").size == 1
}

test "hits that are exactly 20 ms apart aren't a near miss, though floats say that they are" {
  // The two hits are 1/25 of a bar apart.
  dolls = "WX_W.A9-o9-o6-o_X.-oA9-o9-o5-o{one_deep_hit(each(1..10))}"
  expect Score(piece_of("500_{dolls}")).near_misses.is_empty()
}

test "the threads and the near misses are the plain model's" (seed: u32) {
  piece = random_piece(seed)
  (score, hits, bars) = (Score(piece), model.hits(piece), model.loop_bars(piece))
  var threaded = Set<Place>(), near_misses = List<Place>()
  for hit in hits {
    others = hits.filter(other => other.place.family != hit.place.family)
    if others.any(other => hit.coincides_with(other)) {
      threaded.add(hit.place)
    } else if [-bars, 0, bars].any(
      off => others.any(other => hit.is_within(20, other, off, piece.bar_ms))
    ) {
      near_misses.push(hit.place)
    }
  }

  expect score.threaded == threaded
  expect score.near_misses == near_misses
}

test "a hit is in a buzz just if the plain model has the next within 50 ms" (seed: u32) {
  piece = random_piece(seed)
  score = Score(piece)
  for family, track in score.tracks {
    plain = model.hits(piece).filter(hit => hit.place.family == family)
    hatched = score.buzzes.filter(buzz => buzz.first.family == family).flat_map(it => it.stretches)
    for i, hit in track.hits {
      off = if i + 1 == plain.size { model.loop_bars(piece) } else { 0 }
      is_fast = plain[i].is_within(50, plain[(i + 1) % plain.size], off, piece.bar_ms)
      expect is_fast
        == hatched.any(it => not hit.time.is_before(it.from) and hit.time.is_before(it.to))
    }
  }
}

test "each family has one buzz for each of the plain model's runs" (seed: u32) {
  piece = random_piece(seed)
  runs = [0, 1, 2].flat_map(family => {
    model.runs(piece, model.moments(model.hits(piece).filter(hit => hit.place.family == family)))
  })

  expect Score(piece).buzzes.map(buzz => buzz.first) == runs.map(run => run[0].place)
}

fn ms_after(earlier: model.PlainHit, later: model.PlainHit, piece: Piece) -> F64 {
  bars = F64(later.start) / F64(later.scale) - F64(earlier.start) / F64(earlier.scale)
  F64(piece.bar_ms) * if bars < -0.01 { bars + F64(model.loop_bars(piece)) } else { bars }
}

test "the violet bands are the plain model's runs together, and cover just those" (
  seed: u32,
  is_crowded: Bool,
) {
  piece = if is_crowded { crowded_piece(seed) } else { random_piece(seed) }
  (score, runs) = (Score(piece), model.runs_together(piece))
  expect score.too_fast_together.map(it => it.first) == runs.map(run => run[0].place)
  for i, run in runs {
    var gaps = List.filled_by(run.size - 1, at => ms_after(run[at], run[at + 1], piece))

    // A run that fills the loop comes round to where it began.
    loop_ms = F64(model.loop_bars(piece) * piece.bar_ms)
    if gaps.sum() > loop_ms - 49.999_999 { gaps.push(loop_ms - gaps.sum()) }

    Warning { stretches, shortest_gap_ms, .. } = score.too_fast_together[i]
    marked_ms = stretches.sum(it => it.to.to_float() - it.from.to_float()) * F64(piece.bar_ms)
    expect run[0].starts_at(stretches[0].from) and (marked_ms - gaps.sum()).abs() < 0.000_001
    expect gaps.min() is some(least) and (shortest_gap_ms - least).abs() < 0.000_001
  }
}
