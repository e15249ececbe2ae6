import test_tabs { BrowserTab, css }
import ./page_helpers { chosen_in, open_piece, saved_in }

with test_tabs

// Takes hold of the first of two dolls, and drags her three girths to the right.
fn mid_drag() -> BrowserTab {
  tab = open_piece("2400_A_A.oo")
  tab.point_at(css("#stage"), 100.0, 550.0)
  tab.pointer_down()
  for x in [126.0, 152.0, 178.0] { tab.point_at(css("#stage"), x, 550.0) }
  expect tab.texts(css("#girth")) == ["4 of 5 shares"]
  tab
}

test "a drag stops at the fattest, may end off the stage, and is one step to undo" {
  tab = mid_drag()
  tab.point_at(css("#stage"), 1000.0, 550.0)
  tab.pointer_up()
  tab.point_at(css("#stage"), 100.0, 550.0)
  expect saved_in(tab) == "2400_A_A.9oo" and tab.texts(css("#girth")) == ["9 of 10 shares"]
  tab.click("Undo")
  expect saved_in(tab) == "2400_A_A.oo"
}

test "Escape or Undo in the middle of a drag takes it back and ends it" {
  tab = mid_drag()
  tab.press(each("escape", "ctrl+z"))
  tab.point_at(css("#stage"), 300.0, 550.0)
  tab.pointer_up()
  expect tab.texts(css("#girth")) == ["1 of 2 shares"]
}

test "a touch that's interrupted changes nothing" {
  tab = open_piece("2400_A_A.oo")
  tab.finger_down(css("#stage"), 100.0, 550.0)
  tab.finger_move(css("#stage"), 204.0, 550.0)
  expect tab.texts(css("#girth")) == ["5 of 6 shares"]
  tab.cancel_touch()
  expect chosen_in(tab) == "Oak"
  tab.click("Oak 1")
  expect tab.texts(css("#girth")) == ["1 of 2 shares"]
}

test "a drag goes on when the repeat that's held is squeezed out of the loop" {
  tab = open_piece("2400_2oo")
  tab.point_at(css("#stage"), 500.0, 550.0)
  tab.pointer_down()
  for x in [526.0, 552.0] { tab.point_at(css("#stage"), x, 550.0) }
  tab.pointer_up()
  expect saved_in(tab) == "2400_2o3o"
}

test "a drag doesn't go on to fatten a family that's added in the middle of it" {
  tab = mid_drag()
  tab.press_in("Add a family", "enter")
  tab.point_at(css("#stage"), 180.0, 550.0)
  tab.pointer_up()
  expect saved_in(tab) == "2400_Ao_A.4oo"
}

test "whatever is pressed in the middle of a drag, a tremble afterward changes nothing" {
  tab = mid_drag()
  target =
    each("Oak", "Oak 2", "Open into 3", "Thinner", "Silent", "Twice as long", "Look closer", "Undo")
  tab.press_in(target, "enter")
  bench = tab.texts(css("aside"))
  tab.point_at(css("#stage"), 180.0, 550.0)
  tab.pointer_up()
  expect tab.texts(css("aside")) == bench
}

// Takes hold of the second of three dolls, and drags her two girths to the right.
fn drag_middle_doll(tab: BrowserTab) {
  tab.point_at(css("#stage"), 400.0, 550.0)
  tab.pointer_down()
  tab.point_at(css("#stage"), 452.0, 550.0)
  expect chosen_in(tab) == "Oak 2" and tab.texts(css("#girth")) == ["3 of 5 shares"]
}

test "Escape leaves her chosen, and another key ends a drag as a step of its own" {
  tab = open_piece("2400_A_A.ooo")
  drag_middle_doll(tab)
  tab.press("escape")
  tab.pointer_up()
  expect chosen_in(tab) == "Oak 2" and tab.texts(css("#girth")) == ["1 of 3 shares"]
  drag_middle_doll(tab)
  tab.press("s")
  tab.point_at(css("#stage"), 530.0, 550.0)
  tab.pointer_up()
  expect saved_in(tab) == "2400_A_A.o3-oo"
  for earlier in ["2400_A_A.o3oo", "2400_A_A.ooo"] {
    tab.click("Undo")
    expect saved_in(tab) == earlier
  }
}
