import ./helpers { piece_of }
import ./notation

// The pieces here are written without their tempo.
fn after(text: Str, path: [Int], how: Rearrangement, family: Int = 0) -> Text {
  changed = rearrange(piece_of("2400_{text}"), Place { family, path }, how)
  notation.write(changed).replace("2400_", "")
}

test "a doll that's moved takes her girth, paint and silence with her" {
  text = "A_A.2o3-B4o5o_B.oo"
  expect after(text, [1], :earlier) == "A_A.3-B2o4o5o_B.oo"
  expect after(text, [1], :later) == "A_A.2o4o3-B5o_B.oo"
  expect after(text, [2], :start_here) == "A_A.4o5o2o3-B_B.oo"
}

test "the first doll can't go earlier, the last can't go later, and an outermost one can't move" {
  text = "A_A.2oo"
  expect after(text, [0], each(Rearrangement.earlier, :start_here)) == text
  expect after(text, [1], :later) == text
  expect after(text, [], each(Rearrangement.earlier, :later, :start_here)) == text
}
