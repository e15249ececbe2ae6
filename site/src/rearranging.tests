import ./changes { Change, apply }
import ./helpers { after, in_every_paint, random_piece, rearrangements }
import ./model { PlainHit }
import ./tree_model { all_in, expect_same_dolls, some_place, trees_of }

test "a doll that's moved takes her girth, paint and silence with her" {
  text = "A_A.2o3-B4o5o_B.oo"
  expect after(text, [1], :rearrange(:earlier)) == "A_A.3-B2o4o5o_B.oo"
  expect after(text, [1], :rearrange(:later)) == "A_A.2o4o3-B5o_B.oo"
  expect after(text, [2], :rearrange(:start_here)) == "A_A.4o5o2o3-B_B.oo"
}

test "the first doll can't go earlier, the last can't go later, and an outermost one can't move" {
  text = "A_A.2oo"
  expect after(text, [0], :rearrange(each(Rearrangement.earlier, :start_here))) == text
  expect after(text, [1], :rearrange(:later)) == text
  expect after(text, [], :rearrange(each(Rearrangement.earlier, :later, :start_here))) == text
}

test "a twin has the same girth, paint and silence, and the other girths stay" {
  expect after("A_A.2o4-B6o_B.oo", [1], :rearrange(:twin)) == "A_A.2o4-B4-B6o_B.oo"
  expect after("A_A.oooooo", [5], :rearrange(:twin)) == "A_A.ooooooo"
}

test "taking a doll out leaves the other girths, and frees a paint that only she wore" {
  expect after("A_A.2oB6o_B.oo", [1], :rearrange(:take_out)) == "A_A.2o6o"
}

test "a row has from two to seven dolls" {
  expect after("A_A.BB_B.ooooooo", [0, 0], :rearrange(:twin)) fails Refusal.row_too_long
  expect after("A_A.oo", [each(0, 1)], :rearrange(:take_out)) fails Refusal.row_too_short
}

test "a twin is refused if her echoes would make too many dolls" {
  text = "AAA_A.BBBBBB_B.CCCCCC_C.DDDD_D.oo"
  expect after(text, [0, 0, 0, 0], :rearrange(:twin)) fails Refusal.too_many_dolls
}

test "a group and her row get the smallest girths that keep every time" {
  expect after("A_A.6o4o2o", [0], :rearrange(:group(2))) == "A_A.5Bo_B.3o2o"
  expect after("A_A.8o2o4-o6o4o", [1], :rearrange(:group(3))) == "A_A.2o3Bo_B.o2-o3o"
  expect after("A_A.9o9o9o", [1], :rearrange(:group(2))) == "A_A.o2B_B.oo"
  expect after("A_A.4o5oo", [0], :rearrange(:group(2))) == "A_A.9Bo_B.4o5o"
}

test "a group is awake and in a fresh paint, whatever goes into her" {
  expect after("A_A.-B-Bo_B.oo", [0], :rearrange(:group(2))) == "A_A.2Co_B.oo_C.-B-B"
  expect after(in_every_paint(), [0], :rearrange(:group(2))) fails Refusal.out_of_paint
}

test "a group takes only the sisters after her, and leaves one outside" {
  expect after("A_A.ooo", [0], :rearrange(:group(3))) == "A_A.ooo"
  expect after("A_A.oooo", [2], :rearrange(:group(3))) == "A_A.oooo"
  expect after("A_A.ooooooo", [1], :rearrange(:group(6))) == "A_A.o6B_B.oooooo"
}

test "ungrouped dolls keep their own silence, and other dolls of her paint stay whole" {
  expect after("A_A.BB_B.2-o4o", [1], :rearrange(:ungroup)) == "A_A.3B-o2o_B.2-o4o"
  expect after("A_A.oo", [0], :rearrange(:ungroup)) == "A_A.oo"
}

test "the shares aren't rounded to fit, and a row that's too long is refused as that" {
  expect after("A_A.5o5oo", [0], :rearrange(:group(2))) fails Refusal.too_many_shares
  expect after("A_A.B2o_B.3o3o2o", [0], :rearrange(:ungroup)) fails Refusal.too_many_shares
  expect after("A_A.B2o_B.ooooooo", [0], :rearrange(:ungroup)) fails Refusal.row_too_long
}

fn expect_as_modeled(piece: Piece, place: Place, change: Change) {
  expected = tree_model.changed(piece, place, change) catch refusal {
    expect changes.refusal_of(piece, place, change) == refusal
    return
  }

  expect_same_dolls(expected, all_in(trees_of(apply(piece, place, change))))
}

test "each rearrangement and its refusals are as the model has them" (seed: u32, spot: u32) {
  set_time_limit(2m)
  piece = random_piece(seed)
  place = some_place(piece, spot)
  for how in rearrangements { expect_as_modeled(piece, place, :rearrange(how)) }
  expect_as_modeled(piece, place, :backwards)
}

fn expect_same_hits(was: [PlainHit], now: [PlainHit]) {
  expect now.size == was.size
  for i, hit in now {
    expect hit.place.family == was[i].place.family and hit.coincides_with(was[i])
    expect hit.length * was[i].scale == was[i].length * hit.scale
  }
}

test "grouping and ungrouping never add, lose or move a hit" (seed: u32, spot: u32) {
  piece = random_piece(seed)
  place = some_place(piece, spot)
  hits = model.hits(piece)
  for how in rearrangements.filter(
    how => how is :group(_) | :ungroup and is_offered(piece, place, how)
  ) {
    regrouped = apply(piece, place, :rearrange(how)) catch _ { continue }
    expect_same_hits(hits, model.hits(regrouped))

    // What has just been grouped can always be ungrouped.
    if how is :group(_) {
      expect_same_hits(hits, model.hits(apply(regrouped, place, :rearrange(:ungroup))))
    }
  }
}
