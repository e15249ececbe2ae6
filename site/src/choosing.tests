import test_tabs
import ./following { step_of }
import ./helpers { random_piece, rearrangements }
import ./page_helpers { chosen_in, open_piece, press_keys, saved_in }
import ./tree_model { some_place }

test "a doll who's moved stays chosen" (seed: u32, spot: u32) {
  piece = random_piece(seed)
  place = some_place(piece, spot)
  for how in rearrangements[..3] {
    step = step_of(piece, place, :rearrange(how))
    expect step.destination(piece, place) == after_change(piece, place, :rearrange(how))
  }
}

test "undoing a change that moved no doll leaves the choice where it is, even after one that did"
    with test_tabs {
  tab = open_piece("2400_A_A.o2o3o")
  for key in ["down", "shift+right"] { tab.press(key) }
  tab.type("Length of a bar", "1100")
  tab.click("Undo")
  expect chosen_in(tab) == "Oak 2" and saved_in(tab) == "2400_A_A.2oo3o"
}

test "undoing a paste moves no doll, and the choice still follows a move that came before it"
    with test_tabs {
  tab = open_piece("2400_A_A.o2o3o")
  press_keys(tab, "down right c left shift+right v v ctrl+z")
  expect saved_in(tab) == "2400_A_A.2oo3o" and chosen_in(tab) == "Oak 2"
  tab.click("Undo")
  expect saved_in(tab) == "2400_A_A.o2o3o" and chosen_in(tab) == "Oak 1"
}
