// Nothing that someone has made should be lost, unless they change it themselves.
import test_tabs { BrowserTab, open_tab, role }
import ./page_helpers { shown_in }

with test_tabs

const friends_piece = "900_A_A.ooooo"

fn pick(tab: BrowserTab, item: Str) {
  tab.click("Examples")
  tab.click(role(:menuitem, item))
}

// Brings back each of their own pieces that the menu offers.
fn pieces_offered(tab: BrowserTab) -> List<Text> {
  tab.click("Examples")
  items = tab.texts(role(:menuitem)).filter(item => item.starts_with("Your piece"))
  tab.press("escape")
  items.map(item => {
    pick(tab, item)
    shown_in(tab)
  })
}

test "a piece that gave way to an example or a fresh start can be had back on another visit" {
  tab = open_tab("/")
  tab.click("Open into 7")
  pick(tab, each("Son clave", "Start again with one doll"))
  tab.reload()
  expect pieces_offered(tab) == ["2400_A_A.ooooooo"]
}

test "a piece that gave way to a friend's can be had back once that tab has closed" {
  own = open_tab("/")
  own.click("Open into 7")
  linked = open_tab("/?piece={friends_piece}")
  linked.type("Length of a bar", "1100")
  linked.close()
  expect pieces_offered(own) == ["2400_A_A.ooooooo"]
}
