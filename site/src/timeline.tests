import ./helpers { Edit, built_by, deep_and_late, hits_of_piece, piece_of, random_piece }
import ./model

fn times(text: Str) -> List<Text> { hits_of_piece(text).map(hit => hit.time.text()) }

test "a fat doll takes a larger share, and a shared paint is heard at each size" {
  expect times("2400_A_A.2BB_B.3oo") == ["0", "1/2", "2/3", "11/12"]
}

test "a silent doll keeps her time, and hushes all that's inside her" {
  expect times("2400_A_A.-o-BB_B.oo") == ["2/3", "5/6"]
  expect times("2400_-A_A.oo").is_empty()
}

test "silence reaches all the way in" {
  expect times("2400_-A_A.oB_B.oo").is_empty()
  expect times("2400_A_A.-Bo_B.oC_C.oD_D.oE_E.oF_F.oG_G.oH_H.oo") == ["1/2"]
}

test "each family repeats to the end of the loop" {
  expect times("2400_2o3A_A.oo") == ["0", "2", "4", "0", "3/2", "3", "9/2"]
}

test "the thinnest doll that there can be is still exact" {
  var text = "2400_A"
  for i in 0..8 {
    text.add("_{Char("ABCDEFGH"[i])}.9o9o9o9o9o9o{Char("BCDEFGHo"[i])}")
  }

  last = hits_of_piece(text).last() else panic("there are hits")

  // That's 55 to the power of 8.
  expect last.length.text() == "1/83733937890625"
  expect last.time.text() == "83733937890624/83733937890625"
}

test "a deep doll at the end of a long loop is still exact" {
  last = hits_of_piece(deep_and_late()).last_where(hit => hit.place.family == 0)
  expect last?.time.text() == "34507316287627371/191707312997281"
}

test "a doll's span is found by her place" {
  dolls = unfold(piece_of("2400_A2o_A.o2o"))
  expect timed_at(dolls, Place { family: 0, repeat: 1, path: [1] })?.span
    == Span { from: 4, to: 6, scale: 3 }
  expect timed_at(dolls, Place { family: 1, path: [0] }) is none
}

test "each family's bare dolls fill the loop from end to end" (edits: List<Edit>) {
  piece = built_by(edits)
  var reached = piece.families.map(_ => Fraction(0, 1))
  visit_all(unfold(piece), timed => {
    if timed.doll.paint is not none { return }
    expect timed.span.start() == reached[timed.place.family]
    reached[timed.place.family] = timed.span.end()
  })

  expect reached.all(end => end == Fraction(piece.loop_bars(), 1))
}

test "the hits are the plain model's" (seed: u32) {
  piece = random_piece(seed)
  (hits, expected) = (hits_of(unfold(piece)), model.hits(piece))
  expect hits.map(hit => hit.place) == expected.map(hit => hit.place)
  for i, hit in hits {
    expect expected[i].starts_at(hit.time) and expected[i].lasts(hit.length)
  }
}
