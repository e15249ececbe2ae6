import ./changes { Change }
import ./helpers { dolls_of, in_every_paint, piece_of, piece_of_dolls, random_piece }
import ./notation
import ./tree_model { Tree, all_within, broken_by, expect_same_dolls, some_place, tree_at }

fn copied_from(text: Str, path: [Int], family: Int = 0) -> Copied {
  copy_of(piece_of_dolls(text), Place { family, path })
}

fn pasted_in(take copied: Copied, text: Str, path: [Int], family: Int = 0) -> Text {
  dolls_of(paste(piece_of_dolls(text), Place { family, path }, edit copied))
}

test "she brings her silence, or her lack of it, and her insides or her lack of them" {
  text = "A_A.3-B2o_B.oo"
  expect pasted_in(copied_from(text, [0]), text, [1]) == "A_A.3-B3-B_B.oo"
  expect pasted_in(copied_from(text, [1]), text, [0]) == "A_A.2o2o"
}

test "she brings her girth, unless just one of the two dolls is outermost" {
  text = "2-o3A_A.4-o5o"
  (outermost, inner) = (copied_from(text, []), copied_from(text, [0], family: 1))
  expect pasted_in(outermost, text, [], family: 1) == "2-o2-o"
  expect pasted_in(outermost, text, [1], family: 1) == "2-o3A_A.4-o5-o"
  expect pasted_in(inner, text, [], family: 1) == "2-o3-o"
  expect pasted_in(inner, text, [1], family: 1) == "2-o3A_A.4-o4-o"
}

test "the copy keeps her own girth, after a paste that didn't use it" {
  var copied = copied_from("2o", [])
  once = paste(piece_of("2400_Ao_A.o5o"), Place { family: 0, path: [1] }, edit copied)
  expect notation.write(paste(once, Place { family: 1 }, edit copied)) == "2400_A2o_A.o5o"
}

test "a paint is kept only if it has the same insides at every depth, paints included" {
  copied = copied_from("A_A.BC_B.oo_C.ooo", [])
  expect pasted_in(copied, "Ao_A.BC_B.oo_C.ooo", [], family: 1) == "AA_A.BC_B.oo_C.ooo"
  expect pasted_in(copied, "Ao_A.BC_B.2oo_C.ooo", [], family: 1) == "AD_A.BC_B.2oo_C.ooo_D.EC_E.oo"
  expect pasted_in(copied, "Ao_A.DC_C.ooo_D.oo", [], family: 1) == "AB_A.DC_B.EC_C.ooo_D.oo_E.oo"
}

test "a paint that only the replaced doll wears is kept, and isn't given out as a fresh one" {
  copied = copied_from("A_A.BC_B.oo_C.ooo", [])
  expect pasted_in(copied, "B_B.oo", []) == "A_A.BC_B.oo_C.ooo"
  expect pasted_in(copied_from("B_A.oo_B.Ao", []), "A_A.oo", []) == "B_A.oo_B.Ao"
}

test "a changed paint gives way to a fresh one, even where she's pasted on her original" {
  expect pasted_in(copied_from("A_A.oo", []), "A_A.ooo", []) == "B_B.oo"
}

test "she can't be pasted inside a paint that she keeps, even by way of another family" {
  text = "AB_A.Bo_B.oo"
  (family, position) = each((0, 0), (0, 1), (1, 0))
  expect pasted_in(
    copied_from(text, []),
    text,
    [position],
    family: family,
  ) fails Refusal.contains_itself
}

test "she can be pasted inside her original once that has changed, or has a fresh paint" {
  copied = copied_from("A_A.2oo", [])
  expect pasted_in(copied, "A_A.3oo", [1]) == "A_A.3oB_B.2oo"
  expect pasted_in(copied, "B_B.2oo", [1]) == "B_A.2oo_B.2oA"
}

test "she can be pasted eight deep, and no deeper" {
  text = "A_A.oB_B.oC_C.oD_D.oE_E.oF_F.oG_G.oo"
  copied = copied_from("A_A.Bo_B.ooo", [])
  expect pasted_in(copied, text, [1, 1, 1, 1, 1, 0]).ends_with("_F.HG_G.oo_H.Io_I.ooo")
  expect pasted_in(copied, text, [1, 1, 1, 1, 1, 1, 0]) fails Refusal.too_deep
}

test "it's refused for paint only if the result would need more than 24" {
  text = in_every_paint()
  (one_paint, two_paints) = (copied_from("A_A.2oo", []), copied_from("A_A.Bo_B.2oo", []))
  expect pasted_in(copied_from(text, [0]), text, [3]) == text.replace("A.BCDo", "A.BCDB")
  expect pasted_in(one_paint, text, [3]) fails Refusal.too_many_paints
  expect pasted_in(one_paint, text, [0, 0]) == text.replace("E.oo", "E.2oo")
  expect pasted_in(two_paints, text, [0, 0]) fails Refusal.too_many_paints
  expect pasted_in(two_paints, text, []) == "A_A.Bo_B.2oo"
}

test "a paste that's refused leaves the copy as she was" {
  crowd = piece_of("2400_Ao_A.BBBBBBB_B.CCCCCCC_C.ooooooo")
  var copied = copied_from("4A_A.oo", [])
  expect paste(crowd, Place { family: 1 }, edit copied) fails Refusal.too_many_dolls
  expect copied == copied_from("4A_A.oo", [])
}

// `original` is the model's copy, which takes her new paints as `copied` does.
fn paste_as_modeled(piece: Piece, place: Place, edit copied: Copied, edit original: Tree) -> Piece {
  expected = tree_model.pasted(piece, place, original, copied.is_outermost)
  changed = paste(piece, place, edit copied) catch refusal {
    expect broken_by(expected).has(refusal)
    return piece
  }

  expect broken_by(expected).is_empty() and changed.families.size == expected.size
  actual = List.filled_by(expected.size, family => tree_at(changed, Place { family }))
  expect_same_dolls(expected.flat_map(all_within), actual.flat_map(all_within))
  original = Tree { ..tree_at(changed, Place { ..place, repeat: 0 }), girth: original.girth }
  changed
}

// `kind` picks what happens to the piece before a paste, if anything does.
data Turn { kind: u8, change: Change, changed_at: u32, pasted_at: u32 }

fn before_paste(piece: Piece, turn: Turn) -> Piece {
  match turn.kind % 8 {
    0 => random_piece(turn.changed_at)
    1 => piece_of_dolls(in_every_paint())
    2..=5 if turn.change is not :add_family | :remove_family => changes.apply(
      piece,
      some_place(piece, turn.changed_at),
      turn.change,
    ) catch _ {
      piece
    }
    else => piece
  }
}

test "whatever happens after a copy, each paste and refusal is as the model has it" (
  seed: u32,
  spot: u32,
  turns: (Turn, Turn, Turn),
) {
  set_time_limit(2m)
  var piece = random_piece(seed)
  from = some_place(piece, spot)
  var copied = copy_of(piece, from), original = tree_at(piece, from)
  for turn in [turns.0, turns.1, turns.2] {
    piece = before_paste(piece, turn)
    piece = paste_as_modeled(piece, some_place(piece, turn.pasted_at), edit copied, edit original)
  }
}

test "pasting a doll on herself changes nothing, and nor does a second paste in one place" (
  seed: u32,
  other_seed: u32,
  spot: u32,
) {
  (piece, other) = (random_piece(seed), random_piece(other_seed))
  var copied = copy_of(piece, some_place(piece, spot))
  expect paste(piece, some_place(piece, spot), edit copied) == piece
  place = Place { ..some_place(other, spot), repeat: 0 }
  once = paste(other, place, edit copied) catch _ { return }
  expect paste(once, place, edit copied) == once
}
