import test_tabs { css, open_blank_tab, open_tab }
import ./page_helpers { open_piece, saved_in, shown_in }

with test_tabs

test "a piece outlasts a reload" {
  tab = open_tab("/")
  tab.click("Open into 5")
  tab.reload()
  expect tab.count(css(".doll")) == 6
}

test "a piece that an earlier version saved is opened, until there's a newer one" {
  tab = open_blank_tab()
  tab.store(:local, "piece", `"900_A_A.ooooo"`)
  tab.visit("/")
  expect tab.count(css(".doll")) == 6
  tab.click("Bare wood")
  tab.reload()
  expect tab.count(css(".doll")) == 1 and saved_in(tab) == "900_o"
}

test "a change that's made twice is one step to undo and redo" {
  tab = open_tab("/")
  tab.click("Open into 3")
  tab.click("Open into 3")
  tab.click("Oak 3")
  tab.click("Undo")
  expect saved_in(tab) == "2400_o" and tab.is_disabled("Undo")
  expect tab.texts(css("aside h2")) == ["Oak"]
  tab.click("Redo")
  expect saved_in(tab) == "2400_A_A.ooo" and tab.is_disabled("Redo")
}

test "a copied link opens the same piece for a friend" {
  tab = open_tab("/")
  tab.click("Open into 4")
  tab.click("Copy link")
  link = tab.copied() else panic("nothing was copied")
  expect link.ends_with("/?piece=2400_A_A.oooo")
  expect open_tab("/?piece=2400_A_A.oooo", browser: "friend").count(css(".doll")) == 5
}

test "opening a link doesn't cost someone their own piece" {
  tab = open_tab("/")
  tab.click("Open into 2")
  tab.visit("/?piece=900_A_A.ooooo")
  expect tab.count(css(".doll")) == 6 and saved_in(tab) == "2400_A_A.oo"
  tab.click("Undo")
  expect tab.count(css(".doll")) == 3
}

test "Undo brings back someone's own piece, after a change to a linked one has replaced it" {
  tab = open_tab("/")
  tab.click("Open into 2")
  tab.visit("/?piece=900_A_A.ooooo")
  tab.click("Open into 3")
  expect saved_in(tab) == "900_A_A.ooo"
  for _ in 0..2 { tab.click("Undo") }
  expect saved_in(tab) == "2400_A_A.oo"
}

test "a tab keeps its linked piece while another saves, and Undo leads to the latest save" {
  (own, linked) = (open_tab("/"), open_piece("900_A_A.ooooo"))
  own.click("Open into 2")
  expect linked.count(css(".doll")) == 6
  linked.click("Undo")
  expect linked.count(css(".doll")) == 3 and saved_in(own) == "2400_A_A.oo"
}

test "changes to a linked piece outlast a reload" {
  tab = open_piece("900_A_A.ooooo")
  tab.click("Open into 7")
  tab.reload()
  expect tab.count(css(".doll")) == 8
}

test "a bad link or a bad save leaves one doll" {
  tab = open_tab("/")
  tab.store(:unsent, "piece", `"2400_A"`)
  tab.visit("/?piece=2400_A_A.oA")
  expect tab.is_visible("That link's rhythm can't be read.") and tab.count(css(".doll")) == 1
}

test "a second tab follows the first, and can't undo its work" {
  (first, second) = (open_tab("/"), open_tab("/"))
  second.click("Open into 7")
  second.click("Oak 7")
  first.click("Open into 2")
  expect second.count(css(".doll")) == 3 and second.is_disabled("Undo")
}

test "a tab whose link couldn't be read follows the others, and doesn't save over their work" {
  (own, linked) = (open_tab("/"), open_piece("2400_A"))
  own.click("Open into 5")
  linked.click("Fatter")
  expect saved_in(own) == "2400_2A_A.ooooo"
}

test "a save that this version can't read is reported, and isn't wiped out by the next" {
  tab = open_tab("/")
  tab.store(:unsent, "piece", `"9000_A_A.ooo"`)
  tab.reload()
  tab.click("Fatter")
  expect tab.stored(:unsent, "piece.unread") == `"9000_A_A.ooo"`
  expect tab.is_visible("Your saved rhythm can't be read.")
}

test "a link with a digit too many says so, and leaves my own piece on the stage" {
  tab = open_tab("/")
  tab.click("Open into 7")
  tab.visit("/?piece={each("2400_A_A.12o4o", "2400_16o", "2400_A_A.2-3oo", "2400_A_A.oo1")}")
  expect tab.is_visible("That link's rhythm can't be read.") and shown_in(tab) == "2400_A_A.ooooooo"
}

test "a link may spell out a girth of 1" {
  tab = open_piece("2400_A_A.1o9o")
  expect shown_in(tab) == "2400_A_A.o9o"
  tab.click("Oak 2")
  expect tab.has_text(css("#timing"), "1/10")
}

test "a link may have a paint that no doll wears, and a silence before its girth" {
  tab = open_piece("2400_C_B.oo_C.-2oo")
  for target in ["Oak 2", "Open into 2"] { tab.click(target) }
  expect saved_in(tab) == "2400_C_A.oo_C.2-oA"
}
