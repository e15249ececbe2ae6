import ./changes { apply }
import ./doll { Refusal }
import ./helpers { after, in_every_paint, random_piece }
import ./model { PlainHit }
import ./tree_model { all_in, echoes_of, is_within, some_place, trees_of }

test "paints that only she wears are reversed, and keep their colors" {
  expect after("A_A.3B2CB_B.2oo_C.ooo", [], :backwards) == "A_A.B2C3B_B.o2o_C.ooo"
}

test "she keeps her girth and silence, and those inside her take theirs along" {
  expect after("A_A.3-BB_B.2-oo", [0], :backwards) == "A_A.3-CB_B.2-oo_C.o2-o"
  expect after("2-AA_A.2-oo", [], :backwards) == "2-BA_A.2-oo_B.o2-o"
}

test "a paint is left alone only if it reads the same both ways at every depth" {
  expect after("AA_A.B2oB_B.oo", [], :backwards) == "AA_A.B2oB_B.oo"
  expect after("AA_A.B2oB_B.o-o", [], :backwards) == "CA_A.B2oB_B.o-o_C.D2oD_D.-oo"
  expect after("AA_A.BC_B.oo_C.oo", [], :backwards) == "DA_A.BC_B.oo_C.oo_D.CB"
}

test "a paint that only she wears keeps its color around one that's worn elsewhere" {
  expect after("AB_A.BoB_B.2oo", [], :backwards) == "AB_A.CoC_B.2oo_C.o2o"
}

test "a paint is worn elsewhere even in a silent doll, or only inside one of her own paints" {
  expect after("A-B_A.Bo_B.Co_C.2oo", [], :backwards) == "A-B_A.oD_B.Co_C.2oo_D.oE_E.o2o"
}

test "her echo in another family isn't elsewhere, and nor are her other rounds" {
  expect after("A2A_A.Bo_B.2oo", [0], :backwards) == "A2A_A.Bo_B.o2o"
  expect after("A2o_A.2oo", [], :backwards) == "A2o_A.o2o"
}

test "a bare doll has nothing to reverse" { expect after("A_A.2oo", [0], :backwards) == "A_A.2oo" }

test "it's refused whole unless there's a fresh paint for each that needs one" {
  // Oak 1.1 and Oak 1.2 both wear E, which has F inside it.
  one_left =
    in_every_paint().replace("B.EFGHIJK", "B.EEHIJK").replace("E.oo_F.oo_G.oo", "E.Fo_F.oo")
  expect after(one_left, [0, 0], :backwards).contains("B.GEHIJK")
  expect after(one_left.replace("F.oo", "F.2oo"), [0, 0], :backwards) fails Refusal.out_of_paint
}

test "it needs no fresh paint for what only she wears" {
  expect after(in_every_paint(), [], :backwards).starts_with("A_A.oDCB_B.KJIHGFE_")
}

test "Backwards changes no hit outside her and her echoes, and twice changes none" (
  seed: u32,
  spot: u32,
) {
  piece = random_piece(seed)
  place = some_place(piece, spot)
  echoes = echoes_of(all_in(trees_of(piece)), place)
  once = apply(piece, place, :backwards)
  expect hits_outside(once, echoes) == hits_outside(piece, echoes)
  expect model.hits(apply(once, place, :backwards)) == model.hits(piece)
}

fn hits_outside(piece: Piece, dolls: [Place]) -> List<PlainHit> {
  model.hits(piece).filter(hit => not dolls.any(doll => is_within(hit.place, doll)))
}
