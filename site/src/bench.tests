import test_tabs { css, open_tab }
import ./page_helpers { choose, open_piece, saved_in }

with test_tabs

test "the bench gives a doll's time, and adds up those inside her" {
  tab = open_piece("2100_A_A.oBo_B.2oo4o")
  expect tab.texts(css("#timing")) == ["Lasts 1 bar (2.1 s), from the start."]
  tab.click("Oak 2.3")
  expect tab.texts(css("#timing")) == ["Lasts 4/21 of a bar (400 ms), from 10/21."]
  expect tab.texts(css("#girth")) == ["4 of 7 shares"]
  tab.click("Fatter")
  tab.click("Oak 2.1")
  tab.click("Thinner")
  expect tab.is_disabled("Thinner")
  choose(tab, "Oak 2")
  expect tab.texts(css("#sum")) == ["1/21 + 1/21 + 5/21 = 1/3"]
}

test "a change inside one doll echoes in another that's painted alike, until she's repainted" {
  tab = open_piece("2400_A_A.2Bo_B.oo")
  tab.click("Oak 2")
  tab.click("Paint cobalt")
  expect tab.texts(css("#echo")) == ["2 cobalt dolls share insides, at 2 speeds."]
  tab.click("Oak 2.2")
  tab.click("Silent")
  expect tab.attribute("Oak 1.2", "aria-description") == "silent bare doll"
  choose(tab, "Oak 2")
  tab.click("Fresh paint")
  tab.click("Open into 3")
  expect tab.texts(css("#echo")) == ["She's the only fern doll."]
  expect saved_in(tab) == "2400_A_A.2BC_B.o-o_C.o-oo"
}

test "Fresh paint frees only one level, and Backwards then copies the paint that's still shared" {
  tab = open_piece("2400_A_A.BB_B.Co_C.2oo")
  choose(tab, "Oak 1")
  tab.click("Fresh paint")
  choose(tab, "Oak 1.1")
  tab.click("Open into 3")
  expect saved_in(tab) == "2400_A_A.DB_B.Co_C.2ooo_D.Co" and tab.is_visible("Oak 2.1.3")
  choose(tab, "Oak 1")
  tab.click("Backwards")
  expect saved_in(tab) == "2400_A_A.DB_B.Co_C.2ooo_D.oE_E.oo2o"
}

test "dolls of the same length count as one speed" {
  tab = open_piece("2400_BA_A.2BBB_B.oo")
  expect tab.texts(css("#echo")) == ["4 cobalt dolls share insides, at 3 speeds."]
}

test "a paint that would put a doll inside herself is crossed out, and says why" {
  tab = open_piece("2400_A_A.BC_B.oo_C.oo")
  tab.click("Oak 1.1")
  expect tab.count(css(".refused")) == 2
  tab.click("Paint poppy")
  expect tab.has_text(css(".toast"), "No doll can contain itself.")
  expect tab.attribute("Oak 1.1", "aria-description") == "bare doll"
}

test "the bench says what's heard of a doll, and why not" {
  tab = open_piece("2400_A_A.o-BB-o_B.ooo")
  expect tab.texts(css("#sound")) == ["She holds 4 hits."]
  expect tab.count(css(".hushed")) == 5
  tab.click("Oak 1")
  expect tab.texts(css("#sound")) == ["She knocks once."]
  tab.click("Oak 2.1")
  expect tab.texts(css("#sound")) == ["She's hushed by a silent doll around her."]
  tab.click("Oak 4")
  expect tab.texts(css("#sound")) == ["She's silent, but keeps her time."]
}

test "bare wood closes a doll" {
  tab = open_piece("2400_A_A.oB_B.oo")
  tab.click("Bare wood")
  expect saved_in(tab) == "2400_o" and tab.count(css(".pot")) == 1
}

test "enclosing keeps the old doll's speed, up to nine bars" {
  tab = open_piece("2400_A_A.ooo")
  tab.click("Oak 3")
  tab.click("Twice as long")
  tab.click("Three times")
  expect tab.texts(css("#girth")) == ["6 bars"]
  tab.click("Oak 1.1.2")
  expect tab.texts(css("#timing")) == ["Lasts 1/3 of a bar (800 ms), from 1/3."]
  tab.click("Twice as long")
  expect tab.is_visible("An outermost doll lasts nine bars at most.")
}

test "there are from one to three families" {
  tab = open_tab("/")
  expect tab.is_disabled("Remove Oak")
  tab.click("Add a family")
  tab.click("Open into 2")
  tab.click("Add a family")
  tab.click("Open into 3")
  expect tab.is_disabled("Add a family")
  tab.click("Cherry 2")
  tab.click("Remove Cherry")
  expect saved_in(tab) == "2400_oB_B.ooo"
}
