// The moves of a generated session, in which pieces are changed and give way to one another.
import random
import test_tabs { BrowserTab, role }
import ./examples { Example }
import ./page_helpers { pick, shown_in }

pub const friends_piece = "900_A_A.ooooo"

pub type Act = change | undo | redo | example | start_again | open_link | open_bad_link | reload

// A change is likelier than the rest, so that there's work to lose.
pub fn random_act(edit dice: random.Rng, acts: [Act]) -> Act {
  if dice.below(3) == 0 { :change } else { acts[dice.below(acts.size)] }
}

pub fn carry_out(tab: BrowserTab, act: Act, make_change: fn()) {
  match act {
    :change => make_change()
    :undo => tab.press("ctrl+z")
    :redo => tab.press("ctrl+shift+z")
    :example => pick(tab, Example.hemiola.title)
    :start_again => pick(tab, "Start again with one doll")
    :open_link => tab.visit("/?piece={friends_piece}")
    :open_bad_link => tab.visit("/?piece=900_A")
    :reload => tab.reload()
  }
}

// Brings back each of their own pieces that the menu offers.
pub fn pieces_offered(tab: BrowserTab) -> List<Text> {
  tab.click("Examples")
  items = tab.texts(role(:menuitem)).filter(item => item.starts_with("Your piece"))
  tab.press("escape")
  items.map(item => {
    pick(tab, item)
    shown_in(tab)
  })
}
