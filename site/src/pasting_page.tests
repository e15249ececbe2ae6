// Copying and pasting a doll, at the workbench and by the keys.
import test_tabs { BrowserTab, css, open_blank_tab, open_tab, wait }
import ./page_helpers {
  chosen_in, hit_times_in, open_piece, pick, press_keys, press_on, saved_in, shown_in,
  thread_times_in,
}

with test_tabs

test "she brings her girth and silence, and a paste that changes nothing adds no step" {
  text = "2400_AB_A.3o2-Co_B.oo_C.2oo"
  tab = open_piece(text)
  expect tab.is_disabled("Paste")
  press_on(tab, "Oak 2", "Copy")
  press_on(tab, "Cherry 1", "Paste")
  expect saved_in(tab) == "2400_AB_A.3o2-Co_B.2-Co_C.2oo" and chosen_in(tab) == "Cherry 1"
  expect hit_times_in(tab, 1) == "2/3"
  for button in ["Paste", "Undo"] { tab.click(button) }
  expect saved_in(tab) == text and not tab.is_disabled("Paste")
}

test "a paste echoes wherever her parent's paint is worn" {
  tab = open_piece("2400_A_A.BBC_B.oo_C.3oo")
  press_on(tab, "Oak 3.1", "Copy")
  press_on(tab, "Oak 1.2", "Paste")
  expect saved_in(tab) == "2400_A_A.BBC_B.o3o_C.3oo"
  expect hit_times_in(tab, 0) == "0 1/12 1/3 5/12 2/3 11/12"
}

test "she's pasted as she was copied, though the original has changed" {
  tab = open_piece("2400_A_A.Bo_B.2oo")
  press_keys(tab, "down c 3 right v")
  expect saved_in(tab) == "2400_A_A.BC_B.2ooo_C.2oo" and hit_times_in(tab, 0) == "0 1/4 3/8 1/2 5/6"
}

test "only changed paints give way, and pasting twice makes two dolls alike" {
  tab = open_piece("2400_A_A.Boo_B.CD_C.oo_D.ooo")
  press_on(tab, "Oak 1", "Copy")
  press_on(tab, "Oak 1.1.2", "Silent")
  for doll in ["Oak 2", "Oak 3"] { press_on(tab, doll, "Paste") }
  expect saved_in(tab) == "2400_A_A.BEE_B.CD_C.o-o_D.ooo_E.FD_F.oo"
}

test "a doll is brought from an example into another piece" {
  tab = open_tab("/")
  pick(tab, "Son clave")
  tab.click("Copy")
  pick(tab, "Start again with one doll")
  for button in ["Open into 3", "Add a family", "Paste"] { tab.click(button) }
  expect saved_in(tab) == "2400_AB_A.ooo_B.CC_C.3-o3o2o"
  expect hit_times_in(tab, 0) == "0 1/3 2/3" and hit_times_in(tab, 1) == "3/16 3/8 11/16 7/8"
}

test "an outermost doll's bars are pasted as bars, and never as shares" {
  tab = open_piece("2400_2AB_A.3oo_B.o3o")
  tab.click("Copy")
  press_on(tab, "Cherry", "Paste")
  expect saved_in(tab) == "2400_2A2A_A.3oo" and thread_times_in(tab) == ["0", "3/2"]
  tab.click("Undo")
  press_on(tab, "Cherry 2", "Paste")
  expect saved_in(tab) == "2400_2AB_A.3oo_B.o3A"
  expect hit_times_in(tab, 1) == "0 1/4 13/16 1 5/4 29/16"
}

test "a paste that would make too many dolls is refused, and changes nothing" {
  set_time_limit(2m)
  text = "2400_AAD_A.BBBBBBB_B.CCCCCCC_C.ooooooo_D.oo"
  tab = open_piece(text)
  tab.click("Copy")
  press_on(tab, "Birch 1", "Paste")
  expect tab.count(css(".doll")) == 1202
  wait(5s)
  press_on(tab, "Birch 2", "Paste")
  expect tab.has_text(css(".toast"), "more than 1,500 dolls") and chosen_in(tab) == "Birch 2"
  expect saved_in(tab) == text.replace("D.oo", "D.Ao") and tab.count(css(".doll")) == 1202
  tab.click("Undo")
  expect saved_in(tab) == text
}

test "a paste inside her own original is refused, until that has a fresh paint" {
  tab = open_piece("2400_A_A.2oo")
  press_keys(tab, "c down right v")
  expect tab.texts(css(".toast")).any(text => text.contains("No doll can contain itself."))
  expect saved_in(tab) == ""
  press_on(tab, "Oak", "Fresh paint")
  press_on(tab, "Oak 2", "Paste")
  expect saved_in(tab) == "2400_B_A.2oo_B.2oA"
}

test "Copy says who was copied, and changes nothing" {
  tab = open_piece("2400_A2o_A.2oo")
  press_on(tab, "Oak 2, round 2", "Copy")
  expect tab.is_visible("Copied Oak 2, round 2.") and chosen_in(tab) == "Oak 2, round 2"
  expect saved_in(tab) == "" and shown_in(tab) == "2400_A2o_A.2oo"

  // The only step is the one that opened the link.
  tab.click("Undo")
  expect tab.is_disabled("Undo")
}

test "the copy lasts through Undo, until another is copied or the page is left" {
  tab = open_tab("/")
  press_keys(tab, "3 down f c ctrl+z ctrl+z 2 down right v")
  expect saved_in(tab) == "2400_A_A.o2o"
  press_keys(tab, "left s c right v")
  tab.reload()
  expect shown_in(tab) == "2400_A_A.-o-o" and tab.is_disabled("Paste")
}

test "edits echo between her and the original, and don't reach the copy" {
  tab = open_piece("2400_A_A.Boo_B.oo")
  press_keys(tab, "down c right v down s")
  expect saved_in(tab) == "2400_A_A.BBo_B.-oo"
  press_on(tab, "Oak 3", "Paste")
  expect saved_in(tab) == "2400_A_A.BBC_B.-oo_C.oo"
}

test "the copy's fresh paint gives way again, if it's been undone and then used for another doll" {
  tab = open_piece("2400_A_A.Boo_B.2oo")
  press_keys(tab, "down c 3 right v ctrl+z 4 right v")
  expect saved_in(tab) == "2400_A_A.BCD_B.2ooo_C.oooo_D.2oo"
}

test "she stays chosen in her round, or in the last one that's left" {
  tab = open_piece("2400_A3o_A.2oo")
  press_on(tab, "Oak 1", "Copy")
  press_on(tab, "Oak 2, round 3", "Paste")
  expect saved_in(tab) == "2400_A3o_A.2o2o" and chosen_in(tab) == "Oak 2, round 3"
  press_on(tab, "Cherry", "Copy")
  press_on(tab, "Oak, round 3", "Paste")
  expect saved_in(tab) == "2400_3o3o" and chosen_in(tab) == "Oak"
}

test "V does nothing before a copy, and the computer's clipboard and its keys are left alone" {
  tab = open_piece("2400_A_A.2oo")
  press_keys(tab, "down v ctrl+c")
  expect tab.is_disabled("Paste") and tab.count(css(".toast")) == 0
  press_keys(tab, "c right ctrl+v")
  expect saved_in(tab) == ""
  tab.press("v")
  expect saved_in(tab) == "2400_A_A.2o2o" and tab.copied() is none
}

test "both buttons fit the narrowest phone, and work by touch" {
  set_time_limit(2m)
  tab = open_blank_tab()
  tab.add_touch_screen()
  tab.resize(320, 640)
  tab.visit("/?piece=2400_A_A.o2o3o")
  for (doll, button) in [("Oak 3", "Copy"), ("Oak 1", "Paste")] {
    tab.tap(doll)
    box = tab.bounding_box(button)
    expect box.width >= 30.0 and box.height >= 30.0 and not tab.overflows_horizontally(button)
    tab.tap(button)
  }

  expect saved_in(tab) == "2400_A_A.3o2o3o" and not tab.overflows_horizontally(css("html"))
}
