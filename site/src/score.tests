import ./helpers { Step, built_by, piece_of }

fn blurs_in(text: Str) -> List<(F64, F64, F64)> {
  Score(piece_of(text)).blurs.map(blur => {
    (blur.from.to_float(), blur.to.to_float(), blur.shortest_gap_ms)
  })
}

test "twenty hits a second can be heard, and any more can't" {
  expect blurs_in("1000_A_A.BBBB_B.ooooo").is_empty()
  expect blurs_in("999_A_A.BBBB_B.ooooo") == [(0.0, 1.0, 49.95)]
}

test "each fast run is a blur, which reaches to the hit that ends it" {
  expect blurs_in("512_A_A.BoBo_B.2oo2o3o") == [(0.0, 0.25, 16.0), (0.5, 0.75, 16.0)]
}

test "it's the gap between hits that counts, and not the size of the dolls" {
  expect blurs_in("500_A_A.BBBB_B.o-o-o-o").is_empty()
}

test "the last hit can blur into the first of the next loop" {
  expect blurs_in("640_A_A.7oB_B.-oo") == [(0.9375, 1.0, 40.0)]
  expect blurs_in("640_A_A.7-oB_B.-oo").is_empty()
}

test "close hits in two families are a near miss, and not a blur" {
  // 3/7 and 4/9 are 1/63 of a bar apart.
  score = Score(piece_of("1259_AB_A.3o4o_B.4o5o"))
  expect score.near_misses == [Place { family: 0, path: [1] }, Place { family: 1, path: [1] }]
  expect score.blurs.is_empty() and score.threads.size == 1
  expect Score(piece_of("1260_AB_A.3o4o_B.4o5o")).near_misses.is_empty()
}

test "the nearest hit may be in the loop before or after" {
  tracks = Score(piece_of("1000_oA-o_A.9-oo")).tracks
  expect tracks[0].ms_to_nearest(Fraction(9, 10)) == 100.0
  expect tracks[1].ms_to_nearest(Fraction(1, 10)) == -200.0
  expect tracks[2].ms_to_nearest(Fraction(1, 10)) is none
}

test "a hit has a thread exactly when another family's is 0 ms away" (steps: List<Step>) {
  score = Score(built_by(steps))
  for hit in score.tracks.flat_map(track => track.hits) {
    together = score.tracks.count(track => track.ms_to_nearest(hit.time) == 0.0)
    expect score.threaded.has(hit.place) == (together > 1)
  }
}
