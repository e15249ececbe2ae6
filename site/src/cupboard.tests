// Naming and deleting the pieces that are kept.
import random
import test_tabs { BrowserTab, css, open_tab, role }
import ./examples { Example }
import ./page_helpers { Mute, pick, saved_in, shown_in }
import ./speaker { Speaker }

with test_tabs

const name_or_delete = "Name or delete your pieces…"

fn label(number: Int) -> Text { "Your piece {number}: 1 family, 1 paint" }

// Keeps a doll that's opened into this many.
fn keep(tab: BrowserTab, count: Int) {
  tab.click("Open into {count}")
  pick(tab, "Start again with one doll")
}

fn with_three_kept() -> BrowserTab {
  tab = open_tab("/")
  for count in [5, 2, 3] { keep(tab, count) }
  tab
}

fn menu(tab: BrowserTab) -> List<Text> {
  tab.click("Examples")
  items = tab.texts(role(:menuitem))
  tab.press("escape")
  items[(items.find(name_or_delete) else return []) + 1..]
}

fn begin_naming(tab: BrowserTab, number: Int, name: Str) {
  pick(tab, name_or_delete)
  tab.click("Name piece {number}")
  tab.type(role(:field, "Name"), name)
}

fn give_name(tab: BrowserTab, number: Int, name: Str) {
  begin_naming(tab, number, name)
  tab.click("Save")
  tab.click("Close")
}

fn throw_out(tab: BrowserTab, number: Int, answer: Str = "Delete") {
  pick(tab, name_or_delete)
  tab.click("Delete piece {number}")
  tab.click(css("dialog.confirm button", text: answer))
  tab.click("Close")
}

test "a name takes the label's place, in every tab, until it's blank" {
  (tab, other) = (with_three_kept(), open_tab("/"))
  give_name(tab, 1, "  Slow five ")
  expect menu(other) == [label(3), label(2), "Slow five"]
  give_name(other, 1, " \u{a0}\u{3000}")
  expect menu(tab) == [label(3), label(2), label(1)]
}

test "a name of 41 characters is refused, and one of 40 isn't" {
  tab = with_three_kept()
  begin_naming(tab, 2, "é".repeat(41))
  tab.press("enter")
  expect tab.is_visible("That's too long. A name has at most 40 characters.")
  tab.type(role(:field, "Name"), " {"é".repeat(40)} ")
  tab.press("enter")
  tab.click("Close")
  expect menu(tab) == [label(3), "é".repeat(40), label(1)]
}

test "names and deletions outlast a reload, and no number is used again" {
  tab = with_three_kept()
  give_name(tab, 1, "  Slow five ")
  throw_out(tab, 2, answer: "Cancel")
  throw_out(tab, 3)
  keep(tab, 4)
  tab.reload()
  expect menu(tab) == [label(4), label(2), "Slow five"]
  for (item, dolls) in [(label(4), "oooo"), (label(2), "oo"), ("Slow five", "ooooo")] {
    pick(tab, item)
    expect shown_in(tab) == "2400_A_A.{dolls}"
  }
}

test "a name lands on its own piece, though another tab deletes one meanwhile" {
  (tab, other) = (with_three_kept(), open_tab("/"))
  give_name(tab, 1, "Slow five")
  begin_naming(tab, 1, "Slower five")
  throw_out(other, 2)
  tab.click("Save")
  expect menu(other) == [label(3), "Slower five"]
}

test "a name doesn't bring back a piece that another tab has deleted" {
  (tab, other) = (with_three_kept(), open_tab("/"))
  begin_naming(tab, 2, "Too late")
  throw_out(other, 2)
  tab.click("Save")
  expect tab.is_visible("That piece has been deleted in another tab.")
  expect menu(other) == [label(3), label(1)]
}

test "the pieces that an earlier version kept can be named and deleted too" {
  tab = open_tab("/")
  tab.store(:unsent, "earlier-pieces", `{"texts": ["900_A_A.oo", "900_A_A.ooo", "900_A_A.oooo"]}`)
  give_name(tab, 2, "Waltz")
  for number in [1, 3] { throw_out(tab, number) }
  keep(tab, 7)
  tab.reload()
  expect menu(tab) == [label(4), "Waltz"]
  pick(tab, "Waltz")
  expect shown_in(tab) == "900_A_A.ooo"
}

test "a tab that was asleep goes by what the others have kept since" {
  (tab, asleep) = (with_three_kept(), open_tab("/", browser: "asleep"))
  for key, text in storage_of(tab) { asleep.store(:unsent, key, text, is_heard: false) }
  keep(asleep, 7)
  expect menu(asleep) == [label(4), label(3), label(2), label(1)]
  pick(asleep, label(4))
  expect shown_in(asleep) == "2400_A_A.ooooooo"
}

test "naming and deleting the piece on the stage change neither it nor its Undo, in any tab" {
  (tab, other) = (with_three_kept(), open_tab("/"))
  pick(tab, label(1))
  give_name(tab, 1, "Slow five")
  throw_out(other, 2)
  throw_out(tab, 1)
  expect shown_in(tab) == "2400_A_A.ooooo" and saved_in(tab) == "2400_A_A.ooooo"
  for _ in 0..2 { tab.click("Undo") }
  expect saved_in(tab) == "2400_A_A.ooo"
}

test "a deleted piece is kept anew when Redo has it give way again" with Speaker = Mute {} {
  tab = open_tab("/")
  tab.click("Open into 7")
  pick(tab, "Son clave")
  tab.click("Undo")
  throw_out(tab, 1)
  tab.click("Redo")
  expect shown_in(tab) == Example.clave.text and menu(tab) == [label(2)]
  pick(tab, label(2))
  expect shown_in(tab) == "2400_A_A.ooooooo"
}

test "a piece can be named and deleted by the keys alone, which leave the dolls as they are" {
  tab = with_three_kept()
  tab.press_in("Examples", "enter")
  for key in "end up up up enter".words() { tab.press(key) }
  tab.press_in("Name piece 3", "enter")
  for key in "s space 3 enter".words() { tab.press(key) }
  expect tab.is_focused("Name piece 3")
  for key in "tab tab tab enter tab enter escape".words() { tab.press(key) }
  expect tab.is_focused("Examples")
  expect menu(tab) == ["s 3", label(1)] and saved_in(tab) == "2400_o"
}

test "many pieces with the longest names can be reached on the narrowest phone" {
  tab = open_tab("/")
  tab.resize(320, 640)
  texts = List.filled_by(24, i => "\"{900 + i}_A_A.oo\"").join(",")
  tab.store(:unsent, "earlier-pieces", "\{\"texts\": [{texts}]}")
  give_name(tab, 1, "W".repeat(40))
  tab.tap("Examples")
  expect_on_screen(tab, role(:menu))
  tab.tap(name_or_delete)
  expect_on_screen(tab, css("dialog.kept-pieces"))
  tab.tap("Delete piece 1")
  expect_on_screen(tab, css("dialog.confirm"))
  tab.tap(css("dialog.confirm button", text: "Delete"))
  tab.tap("Close")
  expect menu(tab).size == 23
}

fn expect_on_screen(tab: BrowserTab, target: Str) {
  box = tab.bounding_box(target)
  expect box.x >= 0.0 and box.x + box.width <= 320.0 and box.y + box.height <= 640.0
  expect not tab.overflows_horizontally(target)
}

test "whatever two tabs do in turn, both menus have just the pieces that weren't deleted" {
  set_time_limit(2m)
  var dice = random.new(u32(each(0..4)))
  tabs = [with_three_kept(), open_tab("/")]

  // Each has its number, its dolls and what the menu calls it.
  var expected: List<(Int, Int, Text)> = [(3, 3, label(3)), (2, 2, label(2)), (1, 5, label(1))]
  var last_number = 3
  for _ in 0..10 {
    (tab, count) = (tabs[dice.below(2)], 2 + dice.below(6))
    at = dice.below(max(expected.size, 1))
    match if expected.is_empty() { 0 } else { dice.below(4) } {
      0 => {
        keep(tab, count)
        if expected.any(it => it.1 == count) { continue }
        last_number += 1
        expected.insert(0, (last_number, count, label(last_number)))
      }
      1 => {
        expected[at].2 = "Tune {count}"
        give_name(tab, expected[at].0, expected[at].2)
      }
      2 => throw_out(tab, expected.remove(at).0)
      else => tab.reload()
    }

    for each_tab in tabs { expect menu(each_tab) == expected.map(it => it.2) }
  }
}

fn storage_of(tab: BrowserTab) -> Map<Text, Text?> {
  Map.of(tab.stored_keys(:unsent), key => (key, tab.stored(:unsent, key)))
}

// A browser has no lock on its storage, so two tabs can both act before either hears of the other.
// Here the second is in a browser of its own, and what it wrote arrives afterward.
fn at_the_same_moment(tab: BrowserTab, first: fn(BrowserTab), second: fn(BrowserTab)) {
  before = storage_of(tab)
  other = open_tab("/", browser: "unheard")
  for key, text in before { other.store(:unsent, key, text) }
  first(tab)
  second(other)
  for key, text in storage_of(other) {
    if before.get(key) != some(text) { tab.store(:unsent, key, text) }
  }
}

test "two pieces that are kept at the same moment both stay, with numbers of their own" {
  tab = open_tab("/")
  at_the_same_moment(tab, it => keep(it, 6), it => keep(it, 7))
  for (number, dolls) in [(1, "oooooo"), (2, "ooooooo")] {
    pick(tab, label(number))
    expect shown_in(tab) == "2400_A_A.{dolls}"
  }
}

test "a piece that's kept just as another tab names or deletes one isn't lost" {
  (tab, is_naming) = (with_three_kept(), each(true, false))
  at_the_same_moment(
    tab,
    it => keep(it, 7),
    it => if is_naming { give_name(it, 1, "Slow five") } else { throw_out(it, 1) },
  )
  var expected: List<Text> = [label(4), label(3), label(2)]
  if is_naming { expected.push("Slow five") }
  expect menu(tab) == expected
}
