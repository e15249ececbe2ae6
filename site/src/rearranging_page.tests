// Rearranging dolls, at the workbench and by the keys.
import test_tabs { BrowserTab, css, open_blank_tab }
import ./examples { Example }
import ./page_helpers {
  choose, chosen_in, hit_times_in, offered_in, open_piece, saved_in, shown_in, thread_times_in,
}
import ./score { Score }

with test_tabs

test "a doll that's moved stays chosen, in the round that she was chosen in" {
  tab = open_piece("2400_A2o_A.2o3o4o")
  tab.click("Oak 2, round 2")
  steps = [("Later", "2o4o3o", 3), ("Start here", "3o2o4o", 1), ("Later", "2o3o4o", 2)]
  for (button, row, number) in steps {
    tab.click(button)
    expect saved_in(tab) == "2400_A2o_A.{row}" and chosen_in(tab) == "Oak {number}, round 2"
  }

  tab.click("Earlier")
  tab.reload()
  expect saved_in(tab) == "2400_A2o_A.3o2o4o"
}

test "a button with nothing to act on is disabled" {
  tab = open_piece("2400_A_A.oBo_B.oo")
  expect offered_in(tab) == ["Backwards"]
  tab.click("Oak 1")
  expect offered_in(tab) == ["Later", "Twin", "Take out", "2"]
  choose(tab, "Oak 2")
  expect offered_in(tab)
    == ["Earlier", "Later", "Start here", "Backwards", "Twin", "Take out", "Ungroup", "2"]
  tab.click("Oak 3")
  expect offered_in(tab) == ["Earlier", "Start here", "Twin", "Take out"]
}

test "a doll who swaps with one just like her stays chosen, and there's nothing to undo" {
  tab = open_piece("2400_A_A.oo")
  tab.click("Oak 1")
  tab.click("Later")
  expect chosen_in(tab) == "Oak 2"
  tab.click("Undo")
  expect tab.is_disabled("Undo") and tab.count(css(".doll")) == 1
}

test "the keys move her, and the focus goes with her" {
  tab = open_piece("2400_A_A.2o3o4o5o")
  for key in "down shift+left shift+right shift+right shift+left right h".words() { tab.press(key) }
  expect saved_in(tab) == "2400_A_A.4o5o3o2o" and tab.is_focused("Oak 1")
}

test "Earlier, Twin and Take out echo in every doll of her parent's paint" {
  tab = open_piece("2400_AB_A.3o-o2o_B.AA")
  tab.click("Cherry 2.3")
  tab.click("Earlier")
  expect saved_in(tab) == "2400_AB_A.3o2o-o_B.AA" and thread_times_in(tab) == ["0", "1/2"]
  tab.click("Twin")
  expect saved_in(tab) == "2400_AB_A.3o2o2o-o_B.AA" and chosen_in(tab) == "Cherry 2.3"
  tab.click("Cherry 2.4")
  tab.click("Take out")
  expect saved_in(tab) == "2400_AB_A.3o2o2o_B.AA" and chosen_in(tab) == "Cherry 2.3"
  expect thread_times_in(tab) == ["0", "5/7"]
}

test "the keys twin her and take her out, which chooses the next sister" {
  tab = open_piece("2400_A_A.2o3o4o")
  for key in "down w right x".words() { tab.press(key) }
  expect saved_in(tab) == "2400_A_A.2o2o4o" and tab.texts(css("#girth")) == ["4 of 8 shares"]
  for key in "left x".words() { tab.press(key) }
  expect saved_in(tab) == "2400_A_A.2o4o" and chosen_in(tab) == "Oak 2"
}

test "Son clave is turned from 3-2 into 2-3" {
  tab = open_piece(Example.clave.text)
  tab.click("Birch 3")
  tab.click("Open into 2")
  threads = Score(Example.clave.piece()).threads.map(thread => thread.time.text())
  for target in ["Birch 3.2", "Silent"] { tab.click(target) }
  choose(tab, "Birch 3")
  tab.click("Ungroup")
  expect saved_in(tab).ends_with("_E.3o3o2o2-o2o4o") and chosen_in(tab) == "Birch 3"
  expect threads.size == 7 and thread_times_in(tab) == threads
  for target in ["Birch 4", "Start here"] { tab.click(target) }
  expect saved_in(tab).ends_with("_E.2-o2o4o3o3o2o")
  expect hit_times_in(tab, 2) == "1/8 1/4 1/2 11/16 7/8"
}

test "the keys group and ungroup her, and move no hit" {
  tab = open_piece("2400_A_A.oooo")
  tab.click("Oak 1")
  steps = [
    ("g", "2Boo_B.oo", "Oak 1"),
    ("right g", "BC_B.oo_C.oo", "Oak 2"),
    ("left u", "oo2C_C.oo", "Oak 1"),
  ]
  for (keys, insides, chosen) in steps {
    for key in keys.words() { tab.press(key) }
    expect saved_in(tab) == "2400_A_A.{insides}" and chosen_in(tab) == chosen
    expect hit_times_in(tab, 0) == "0 1/4 1/2 3/4"
  }
}

test "I pick how many go into a group" {
  tab = open_piece("2400_A_A.ooooo")
  tab.click("Oak 3")
  expect not tab.is_disabled("Group 3") and tab.is_disabled("Group 4")
  tab.click("Oak 1")
  expect tab.is_disabled("Group 5")
  tab.click("Group 4")
  expect saved_in(tab) == "2400_A_A.4Bo_B.oooo"
}

test "a silent doll's dolls come out silent, and Cherry is as she was" {
  tab = open_piece("2400_AB_A.-Bo_B.3o3o2o")
  choose(tab, "Oak 1")
  tab.click("Ungroup")
  expect saved_in(tab) == "2400_AB_A.3-o3-o2-o8o_B.3o3o2o"
  expect hit_times_in(tab, 0) == "1/2" and hit_times_in(tab, 1) == "0 3/8 3/4"
}

const eight_deep = "3200_A_A.ooB_B.oC_C.oD_D.oE_E.oF_F.oG_G.oH_H.oo"

test "a refusal gives its reason, changes nothing and adds no step to Undo" {
  (text, keys, button, reason) = each(
    ("2400_A_A.5o5oo", "down", "Group 2", "more than nine shares"),
    ("2400_A_A.B2o_B.3o3o2o", "down", "Ungroup", "more than nine shares"),
    ("2400_A_A.BB_B.ooooooo", "down", "Ungroup", "seven dolls at most"),
    ("2400_A_A.BB_B.ooooooo", "down down", "Twin", "seven dolls at most"),
    (eight_deep, "down right", "Group 2", "only eight deep"),
  )
  tab = open_piece(text)
  for key in keys.words() { tab.press(key) }
  chosen = chosen_in(tab)
  tab.click(button)
  expect tab.has_text(css(".toast"), reason)
  expect shown_in(tab) == text and saved_in(tab) == "" and chosen_in(tab) == chosen

  // The only step is the one that opened the link.
  tab.click("Undo")
  expect tab.is_disabled("Undo")
}

test "a piece that's eight deep can be grouped where it's shallow" {
  tab = open_piece(eight_deep)
  for target in ["Oak 1", "Group 2"] { tab.click(target) }
  expect saved_in(tab) == eight_deep.replace("A.ooB", "A.2IB") + "_I.oo"
}

test "a group is refused if her echoes would make too many dolls" {
  set_time_limit(2m)
  tab = open_piece("2400_AAA_A.BBBBBBB_B.CCCCCCC_C.ooooooo")
  for key in "down down down g right right g right".words() { tab.press(key) }
  expect tab.count(css(".doll")) == 1494 and chosen_in(tab) == "Oak 1.1.4"
  tab.press("g")
  expect tab.has_text(css(".toast"), "more than 1,500 dolls")
  expect saved_in(tab) == "2400_AAA_A.BBBBBBB_B.CCCCCCC_C.2Do2Eoo_D.oo_E.oo"
}

test "one family plays against its own reverse, and Backwards again brings it back" {
  tab = open_piece("2400_AA_A.3B2CB_B.2oo_C.ooo")
  choose(tab, "Cherry")
  tab.click("Backwards")
  expect saved_in(tab) == "2400_AD_A.3B2CB_B.2oo_C.ooo_D.E2C3E_E.o2o" and chosen_in(tab) == "Cherry"
  expect hit_times_in(tab, 1) == "0 1/18 1/6 5/18 7/18 1/2 2/3"
    and thread_times_in(tab) == ["0", "1/2"]
  tab.press("b")
  expect hit_times_in(tab, 1) == hit_times_in(tab, 0) and thread_times_in(tab).size == 7
}

test "Backwards turns her echo too, but not another doll of her paint" {
  tab = open_piece("2400_A_A.BB_B.2Co_C.3oo")
  for key in "down down b".words() { tab.press(key) }
  expect saved_in(tab) == "2400_A_A.BB_B.2Co_C.o3o"
  for key in "ctrl+z up b".words() { tab.press(key) }
  expect saved_in(tab) == "2400_A_A.DB_B.2Co_C.3oo_D.o2E_E.o3o"
  expect hit_times_in(tab, 0) == "0 1/6 1/4 1/2 3/4 5/6"
}

test "each button fits the narrowest phone, and works by touch" {
  set_time_limit(2m)
  tab = open_blank_tab()
  tab.add_touch_screen()
  tab.resize(320, 640)
  tab.visit("/?piece=2400_A_A.o2o3o")
  tab.tap("Oak 2")
  steps = [
    ("Earlier", "2oo3o"),
    ("Later", "o2o3o"),
    ("Start here", "2o3oo"),
    ("Twin", "2o2o3oo"),
    ("Group 3", "o3B_B.2o3oo"),
    ("Backwards", "o3B_B.o3o2o"),
    ("Ungroup", "2oo3o2o"),
    ("Take out", "2o3o2o"),
  ]
  for (button, insides) in steps {
    box = tab.bounding_box(button)
    expect box.width >= 30.0 and box.height >= 30.0 and not tab.overflows_horizontally(button)
    tab.tap(button)
    expect saved_in(tab) == "2400_A_A.{insides}"
  }

  expect not tab.overflows_horizontally(css("html"))
}

test "the keys go on working once the button that was pressed is disabled" {
  tab = open_piece("2400_A_A.2oo")
  for target in ["Oak 1", "Later"] { tab.click(target) }

  // This needs layout, so the test has a real browser's focus.
  expect tab.is_disabled("Later") and tab.bounding_box("Later").width > 0.0
  tab.press("w")
  expect saved_in(tab) == "2400_A_A.o2o2o"
}
