import ./helpers { piece_of }
import ./notation

// The pieces here are written without their tempo.
fn after(text: Str, path: [Int], how: Rearrangement, family: Int = 0) -> Text {
  changed = rearrange(piece_of("2400_{text}"), Place { family, path }, how)
  notation.write(changed).replace("2400_", "")
}

test "a doll that's moved takes her girth, paint and silence with her" {
  text = "A_A.2o3-B4o5o_B.oo"
  expect after(text, [1], :earlier) == "A_A.3-B2o4o5o_B.oo"
  expect after(text, [1], :later) == "A_A.2o4o3-B5o_B.oo"
  expect after(text, [2], :start_here) == "A_A.4o5o2o3-B_B.oo"
}

test "the first doll can't go earlier, the last can't go later, and an outermost one can't move" {
  text = "A_A.2oo"
  expect after(text, [0], each(Rearrangement.earlier, :start_here)) == text
  expect after(text, [1], :later) == text
  expect after(text, [], each(Rearrangement.earlier, :later, :start_here)) == text
}

test "a twin has the same girth, paint and silence, and the other girths stay" {
  expect after("A_A.2o4-B6o_B.oo", [1], :twin) == "A_A.2o4-B4-B6o_B.oo"
  expect after("A_A.oooooo", [5], :twin) == "A_A.ooooooo"
}

test "taking a doll out leaves the other girths, and frees a paint that only she wore" {
  expect after("A_A.2oB6o_B.oo", [1], :take_out) == "A_A.2o6o"
}

test "a row has from two to seven dolls" {
  expect after("A_A.BB_B.ooooooo", [0, 0], :twin) fails Refusal.row_too_long
  expect after("A_A.oo", [each(0, 1)], :take_out) fails Refusal.row_too_short
}

test "a twin is refused if her echoes would make too many dolls" {
  text = "AAA_A.BBBBBB_B.CCCCCC_C.DDDD_D.oo"
  expect after(text, [0, 0, 0, 0], :twin) fails Refusal.too_many_dolls
}
