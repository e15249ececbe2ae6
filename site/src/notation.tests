import ./helpers { piece_of }

expect write(Piece.one_doll()) == "2400_o"

test "a piece is written as it was read" {
  text = each("500_-o", "2400_A2o_A.B-o_B.3oo", "8000_X9-Xo_X.ooooooo")
  expect write(piece_of(text)) == text
}

test "garbled text is refused" {
  expect parse(
    each("", "2400", "2400_", "x_o", "2400_o2", "2400_0o", "2400_é", "2400_o_", "2400_Y_Y.oo")
  ) is none
}

test "a piece that's out of range or incomplete is refused" {
  expect parse(each("499_o", "8001_o", "2400_oooo", "2400_A_A.o", "2400_A_A.oooooooo")) is none
  expect parse(each("2400_A", "2400_A_A.oB", "2400_A_A.oo_A.ooo")) is none
}

test "a text can't bring in a doll that contains itself" {
  expect parse(each("2400_A_A.oA", "2400_A_A.oB_B.oC_C.-Ao")) is none
}
