// Nothing that someone has made should be lost, unless they change it themselves.
import random
import test_tabs { BrowserTab, open_tab, role }
import ./examples { Example }
import ./page_helpers { Mute, pick, saved_in, shown_in }
import ./sessions { Act, carry_out, friends_piece, random_act }
import ./speaker { Speaker }

with test_tabs, Speaker = Mute {}

// Brings back each of their own pieces that the menu offers.
fn pieces_offered(tab: BrowserTab) -> List<Text> {
  tab.click("Examples")
  items = tab.texts(role(:menuitem)).filter(item => item.starts_with("Your piece"))
  tab.press("escape")
  items.map(item => {
    pick(tab, item)
    shown_in(tab)
  })
}

test "a piece that gave way to an example or a fresh start can be had back on another visit" {
  tab = open_tab("/")
  tab.click("Open into 7")
  pick(tab, each("Son clave", "Start again with one doll"))
  tab.reload()
  expect pieces_offered(tab) == ["2400_A_A.ooooooo"]
}

test "a piece that gave way to a friend's can be had back once that tab has closed" {
  own = open_tab("/")
  own.click("Open into 7")
  linked = open_tab("/?piece={friends_piece}")
  linked.type("Length of a bar", "1100")
  linked.close()
  expect pieces_offered(own) == ["2400_A_A.ooooooo"]
}

test "the menu offers each of their pieces once, newest first, and no ready-made one" {
  tab = open_tab("/")
  pick(tab, "Son clave")
  pick(tab, "Three against two")
  expect not tab.is_visible("A copy of your piece is kept under Examples.")
  tab.click("Add a family")
  for _ in 0..3 {
    pick(tab, "Start again with one doll")
    tab.click("Open into 7")
  }

  expect tab.is_visible("A copy of your piece is kept under Examples.")
  tab.click("Examples")
  expect tab.texts(role(:menuitem))[Example.all.size + 2..]
    == ["Your piece 2: 1 family, 1 paint", "Your piece 1: 3 families, 2 paints"]
}

test "the pieces that an earlier version kept have their numbers, and one it adds gets its own" {
  tab = open_tab("/")
  listed = `"900_A_A.oo", "garbled", "900_AA_A.ooo"`
  tab.store(:unsent, "earlier-pieces", "\{\"texts\": [{listed}]}")
  tab.reload()
  tab.click("Open into 7")
  pick(tab, "Start again with one doll")
  tab.store(:unsent, "earlier-pieces", "\{\"texts\": [{listed}, \"900_2o\"]}")
  tab.reload()
  expect pieces_offered(tab) == ["900_2o", "2400_A_A.ooooooo", "900_AA_A.ooo", "900_A_A.oo"]
  tab.click("Examples")
  for item in ["4: 1 family, 0 paints", "3: 1 family, 1 paint", "2: 2 families, 1 paint"] {
    expect tab.is_visible("Your piece {item}")
  }
}

test "a full browser says that it couldn't keep a piece" {
  tab = open_tab("/")
  tab.click("Open into 7")
  tab.set_storage_full(true)
  pick(tab, "Start again with one doll")
  expect tab.is_visible("This browser couldn't save that.") and pieces_offered(tab).is_empty()
}

test "whatever is done in two tabs, a saved piece is either worked on or can be had back" {
  set_time_limit(2m)
  var dice = random.new(u32(each(0..12)))
  tabs = [open_tab("/"), open_tab("/")]
  not_their_own = ["", "2400_o", friends_piece, Example.hemiola.text]

  // A change leads from one piece to another, and Undo and Redo go the same way or back.
  var changes = Set<(Text, Text)>(), owed = Set<Text>()
  for _ in 0..30 {
    tab = tabs[dice.below(2)]
    act = random_act(edit dice, Act.all)
    (shown, before) = (shown_in(tab), saved_in(tab))

    // Only a friend's link may show anything but the latest save.
    if not tab.address().ends_with(friends_piece) and before != "" { expect shown == before }
    count = 2 + dice.below(6)
    carry_out(tab, act, () => tab.click("Open into {count}"))
    after = saved_in(tab)
    if act is :change { changes.add((shown, after)) }
    is_worked_on = changes.has((before, after)) or changes.has((after, before))
    if after != before and not is_worked_on and not not_their_own.has(before) { owed.add(before) }
  }

  for tab in tabs { tab.close() }
  offered = pieces_offered(open_tab("/"))
  for piece in owed { expect offered.has(piece) }
}

const seven = "2400_A_A.ooooooo"
const not_saving = "This piece isn't being saved, as there's no room to keep your last one."

// The seven give way in a full browser, and the piece that takes their place is changed twice.
fn with_no_room_for_seven(way: Str) -> BrowserTab {
  tab = open_tab("/")
  tab.click("Open into 7")
  tab.set_storage_full(true)
  if way.starts_with("/") { tab.visit(way) } else { pick(tab, way) }
  for count in [3, 2] { tab.click("Open into {count}") }
  tab
}

const ways_out = ["Start again with one doll", "Three against two", "/?piece=2400_A_A.oo"]

test "a piece that can't be kept comes back on a reload, and the page says that it isn't saving" {
  tab = with_no_room_for_seven(ways_out[each(0..3)])
  expect tab.is_visible("Oak 2") and not tab.is_visible("Oak 3") and tab.is_visible(not_saving)
  tab.reload()
  expect shown_in(tab) == seven and not tab.is_visible(not_saving)
}

test "once there's room, the next change keeps the piece that gave way, and is saved" {
  tab = with_no_room_for_seven(ways_out[each(0..3)])
  tab.set_storage_full(false)
  tab.click("Open into 3")
  shown = shown_in(tab)
  expect not tab.is_visible(not_saving)
  tab.reload()
  expect shown.contains("A.ooo") and shown_in(tab) == shown and pieces_offered(tab) == [seven]
}

test "Undo takes back a piece that couldn't be kept, and Redo doesn't lose it" {
  tab = with_no_room_for_seven(ways_out[each(0..3)])
  for _ in 0..3 { tab.click("Undo") }
  expect tab.is_visible("Oak 7") and not tab.is_visible(not_saving)
  tab.click("Redo")
  expect tab.is_visible(not_saving)
  tab.set_storage_full(false)
  tab.click("Redo")
  expect tab.is_visible("Oak 2") and pieces_offered(tab) == [seven]
}

test "a piece that couldn't be kept isn't forgotten when the new one happens to match it" {
  tab = with_no_room_for_seven(ways_out[0])
  tab.click("Open into 7")
  tab.set_storage_full(false)
  tab.click("Open into 3")
  expect saved_in(tab) == "2400_A_A.ooo" and pieces_offered(tab) == [seven]
}

test "a piece that isn't being saved is kept too, if another tab's save takes its place" {
  (tab, other) = (with_no_room_for_seven(ways_out[0]), open_tab("/"))
  tab.set_storage_full(false)
  other.click("Open into 6")
  expect tab.is_visible("Oak 6") and not tab.is_visible(not_saving)
  expect pieces_offered(tab).sorted() == ["2400_A_A.oo", seven]
}

test "Redo of a link saves the linked piece, and mine is kept once" {
  tab = open_tab("/")
  for target in ["Open into 3", "Oak 1", "Fatter"] { tab.click(target) }
  tab.visit("/?piece=900_A_A.oo")
  tab.click("Undo")
  expect shown_in(tab) == "2400_A_A.2ooo"
  tab.click("Redo")
  expect shown_in(tab) == "900_A_A.oo"
  tab.reload()
  expect shown_in(tab) == "900_A_A.oo" and pieces_offered(tab) == ["2400_A_A.2ooo"]
}
