// Naming and deleting the pieces that are kept.
import test_tabs { BrowserTab, css, open_tab, role }
import ./page_helpers { pick, saved_in, shown_in }

with test_tabs

const tidying = "Name or delete your pieces…"

fn label(number: Int) -> Text { "Your piece {number}: 1 family, 1 paint" }

// Keeps a doll that's opened into this many.
fn keep(tab: BrowserTab, count: Int) {
  tab.click("Open into {count}")
  pick(tab, "Start again with one doll")
}

fn with_three_kept() -> BrowserTab {
  tab = open_tab("/")
  for count in [5, 2, 3] { keep(tab, count) }
  tab
}

fn menu(tab: BrowserTab) -> List<Text> {
  tab.click("Examples")
  items = tab.texts(role(:menuitem))
  tab.press("escape")
  items[(items.find(tidying) else return []) + 1..]
}

fn begin_naming(tab: BrowserTab, number: Int, name: Str) {
  pick(tab, tidying)
  tab.click("Name piece {number}")
  tab.type(role(:field, "Name"), name)
}

fn give_name(tab: BrowserTab, number: Int, name: Str) {
  begin_naming(tab, number, name)
  tab.click("Save")
  tab.click("Close")
}

fn throw_out(tab: BrowserTab, number: Int, answer: Str = "Delete") {
  pick(tab, tidying)
  tab.click("Delete piece {number}")
  tab.click(css("dialog.confirm button", text: answer))
  tab.click("Close")
}

test "a name takes the label's place, in every tab, until it's blank" {
  (tab, other) = (with_three_kept(), open_tab("/"))
  give_name(tab, 1, "  Slow five ")
  expect menu(other) == [label(3), label(2), "Slow five"]
  give_name(other, 1, " \u{a0}\u{3000}")
  expect menu(tab) == [label(3), label(2), label(1)]
}

test "names and deletions outlast a reload, and no number is used again" {
  tab = with_three_kept()
  give_name(tab, 1, "  Slow five ")
  throw_out(tab, 2, answer: "Cancel")
  throw_out(tab, 3)
  keep(tab, 4)
  tab.reload()
  expect menu(tab) == [label(4), label(2), "Slow five"]
  for (item, dolls) in [(label(4), "oooo"), (label(2), "oo"), ("Slow five", "ooooo")] {
    pick(tab, item)
    expect shown_in(tab) == "2400_A_A.{dolls}"
  }
}

test "a name lands on its own piece, though another tab deletes one meanwhile" {
  (tab, other) = (with_three_kept(), open_tab("/"))
  give_name(tab, 1, "Slow five")
  begin_naming(tab, 1, "Slower five")
  throw_out(other, 2)
  tab.click("Save")
  expect menu(other) == [label(3), "Slower five"]
}
