import ./helpers { piece_of }

expect write(Piece.one_doll()) == "2400_o"

test "a piece is written as it was read" {
  text = each("500_-o", "2400_A2o_A.B-o_B.3oo", "8000_X9-Xo_X.ooooooo")
  expect write(piece_of(text)) == text
}

test "garbled text is refused" {
  expect parse(
    each("", "2400", "2400_", "x_o", "2400_o2", "2400_0o", "2400_é", "2400_o_", "2400_Y_Y.oo")
  ) is none
}

test "a piece that's out of range or incomplete is refused" {
  expect parse(each("499_o", "8001_o", "2400_oooo", "2400_A_A.o", "2400_A_A.oooooooo")) is none
  expect parse(each("2400_A", "2400_A_A.oB", "2400_A_A.oo_A.ooo")) is none
}

test "a text can't bring in a doll who contains herself" {
  expect parse(each("2400_A_A.oA", "2400_A_A.oB_B.oC_C.-Ao")) is none
}

// Every text of up to `size` of these symbols.
fn all_texts(symbols: Str, size: Int) -> List<Text> {
  if size == 0 { return [""] }
  all_texts(symbols, size - 1).flat_map(text => symbols.chars.list().map(it => "{text}{it}")) + [""]
}

// Each doll is whatever comes before her "o". It's none if that can't be one girth, or if anything
// is left over.
fn plainly_read(row: Str) -> List<Doll>? {
  var marks = row.split('o').list(), dolls = List<Doll>()
  if marks.pop() != "" { return none }
  for mark in marks {
    digits = mark.replace("-", "")
    if digits.size > 1 { return none }
    dolls.push(Doll { girth: try Girth.of(digits.to_int() else 1), is_silent: mark.has('-') })
  }

  dolls
}

test "any short row of dolls, outermost or inside, is read just as it's written or else refused" {
  for row in all_texts("012-o", 6) {
    dolls = plainly_read(row) else []
    outermost: List<Doll> = parse("2400_{row}")?.families else []
    inside: List<Doll> = parse("2400_A_A.{row}")?.box.insides.get(0) else []
    expect (row, outermost) == (row, if 1 <= dolls.size <= 3 { dolls } else { [] })
    expect (row, inside) == (row, if 2 <= dolls.size <= 7 { dolls } else { [] })
  }
}
