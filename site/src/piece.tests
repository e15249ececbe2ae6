import ./helpers { piece_of }

test "the loop lasts until the families start together again" {
  piece = piece_of("2400_4o6oo")
  expect piece.loop_bars() == 12
  expect [0, 1, 2].map(family => piece.repeats(family)) == [3, 2, 12]
}

test "a place leads to its doll, if it has one" {
  piece = piece_of("2400_A2o_A.oB_B.o3-o")
  expect piece.doll_at(Place { family: 0, repeat: 1, path: [1, 1] })
    == Doll { girth: 3, is_silent: true }
  expect piece.doll_at(Place { family: 0, path: [0, 0] }) is none
  expect piece.doll_at(Place { family: 1, repeat: 1 }) is none
  expect piece.doll_at(Place { family: 2 }) is none
}

test "a paint that no doll wears is forgotten" {
  expect piece_of("2400_B_A.Bo_B.oo").box.insides.keys() == [1]
}

test "there's room for exactly 1,500 dolls, counting repeats" {
  // A doll of paint C comes to 8 dolls, B to 57, A to 400, D to 700 and E to 701.
  insides = piece_of(
    "2400_DE_A.BBBBBBB_B.CCCCCCC_C.ooooooo_D.ABBBBBF_E.ABBBBBG_F.Cooooo_G.Coooooo"
  ).box.insides
  (a, d, e) = (Doll { paint: 0 }, Doll { paint: 3 }, Doll { paint: 4 })
  expect Piece([a, a, d], insides, 2400).families.size == 3
  expect Piece([a, a, e], insides, 2400) fails Refusal.too_many_dolls
  expect Piece([a, Doll { girth: 4 }], insides, 2400) fails Refusal.too_many_dolls
}
