// Nothing that someone has made should be lost, unless they change it themselves.
import random
import test_tabs { open_tab, role }
import ./examples { Example }
import ./page_helpers { Mute, pick, saved_in, shown_in }
import ./sessions { Act, carry_out, friends_piece, pieces_offered, random_act }
import ./speaker { Speaker }

with test_tabs, Speaker = Mute {}

test "a piece that gave way to an example or a fresh start can be had back on another visit" {
  tab = open_tab("/")
  tab.click("Open into 7")
  pick(tab, each("Son clave", "Start again with one doll"))
  tab.reload()
  expect pieces_offered(tab) == ["2400_A_A.ooooooo"]
}

test "a piece that gave way to a friend's can be had back once that tab has closed" {
  own = open_tab("/")
  own.click("Open into 7")
  linked = open_tab("/?piece={friends_piece}")
  linked.type("Length of a bar", "1100")
  linked.close()
  expect pieces_offered(own) == ["2400_A_A.ooooooo"]
}

test "the menu offers each of their pieces once, newest first, and no ready-made one" {
  tab = open_tab("/")
  pick(tab, "Son clave")
  pick(tab, "Three against two")
  expect not tab.is_visible("A copy of your piece is kept under Examples.")
  tab.click("Add a family")
  for _ in 0..3 {
    pick(tab, "Start again with one doll")
    tab.click("Open into 7")
  }

  expect tab.is_visible("A copy of your piece is kept under Examples.")
  tab.click("Examples")
  expect tab.texts(role(:menuitem))[Example.all.size + 2..]
    == ["Your piece 2: 1 family, 1 paint", "Your piece 1: 3 families, 2 paints"]
}

test "the pieces that an earlier version kept have their numbers, and one it adds gets its own" {
  tab = open_tab("/")
  listed = `"900_A_A.oo", "garbled", "900_AA_A.ooo"`
  tab.store(:unsent, "earlier-pieces", "\{\"texts\": [{listed}]}")
  tab.reload()
  tab.click("Open into 7")
  pick(tab, "Start again with one doll")
  tab.store(:unsent, "earlier-pieces", "\{\"texts\": [{listed}, \"900_2o\"]}")
  tab.reload()
  expect pieces_offered(tab) == ["900_2o", "2400_A_A.ooooooo", "900_AA_A.ooo", "900_A_A.oo"]
  tab.click("Examples")
  for item in ["4: 1 family, 0 paints", "3: 1 family, 1 paint", "2: 2 families, 1 paint"] {
    expect tab.is_visible("Your piece {item}")
  }
}

test "whatever is done in two tabs, a saved piece is either worked on or can be had back" {
  set_time_limit(2m)
  var dice = random.new(u32(each(0..12)))
  tabs = [open_tab("/"), open_tab("/")]
  not_their_own = ["", "2400_o", friends_piece, Example.hemiola.text]

  // A change leads from one piece to another, and Undo and Redo go the same way or back.
  var changes = Set<(Text, Text)>(), owed = Set<Text>()
  for _ in 0..30 {
    tab = tabs[dice.below(2)]
    act = random_act(edit dice, Act.all)
    (shown, before) = (shown_in(tab), saved_in(tab))

    // Only a friend's link may show anything but the latest save.
    if not tab.address().ends_with(friends_piece) and before != "" { expect shown == before }
    count = 2 + dice.below(6)
    carry_out(tab, act, () => tab.click("Open into {count}"))
    after = saved_in(tab)
    if act is :change { changes.add((shown, after)) }
    is_worked_on = changes.has((before, after)) or changes.has((after, before))
    if after != before and not is_worked_on and not not_their_own.has(before) { owed.add(before) }
  }

  for tab in tabs { tab.close() }
  offered = pieces_offered(open_tab("/"))
  for piece in owed { expect offered.has(piece) }
}
