// Rearranging dolls, at the workbench and by the keys.
import test_tabs { BrowserTab, css }
import ./helpers { piece_of }
import ./page_helpers { choose, open_piece, saved_in }
import ./score { Score }

with test_tabs

fn chosen_in(tab: BrowserTab) -> Text { tab.texts(css("aside h2")).join("") }

fn offered_in(tab: BrowserTab) -> List<Text> { tab.texts(css(".rearranging button:enabled")) }

// The threads of the saved piece, which the page has to draw as many of.
fn threads_in(tab: BrowserTab) -> List<Text> {
  threads = Score(piece_of(saved_in(tab))).threads
  expect tab.count(css("#stage .thread")) == threads.size
  threads.map(thread => thread.time.text())
}

test "a doll that's moved stays chosen, in the round that she was chosen in" {
  tab = open_piece("2400_A2o_A.2o3o4o")
  tab.click("Oak 2, round 2")
  steps = [("Later", "2o4o3o", 3), ("Start here", "3o2o4o", 1), ("Later", "2o3o4o", 2)]
  for (button, row, number) in steps {
    tab.click(button)
    expect saved_in(tab) == "2400_A2o_A.{row}" and chosen_in(tab) == "Oak {number}, round 2"
  }

  tab.click("Earlier")
  tab.reload()
  expect saved_in(tab) == "2400_A2o_A.3o2o4o"
}

test "a button with nothing to act on is disabled" {
  tab = open_piece("2400_A_A.oBo_B.oo")
  expect offered_in(tab).is_empty()
  tab.click("Oak 1")
  expect offered_in(tab) == ["Later", "Twin", "Take out"]
  choose(tab, "Oak 2")
  expect offered_in(tab) == ["Earlier", "Later", "Start here", "Twin", "Take out"]
  tab.click("Oak 3")
  expect offered_in(tab) == ["Earlier", "Start here", "Twin", "Take out"]
}

test "a doll who swaps with one just like her stays chosen, and there's nothing to undo" {
  tab = open_piece("2400_A_A.oo")
  tab.click("Oak 1")
  tab.click("Later")
  expect chosen_in(tab) == "Oak 2"
  tab.click("Undo")
  expect tab.is_disabled("Undo") and tab.count(css(".doll")) == 1
}

test "the keys move her, and the focus goes with her" {
  tab = open_piece("2400_A_A.2o3o4o5o")
  for key in "down shift+left shift+right shift+right shift+left right h".words() { tab.press(key) }
  expect saved_in(tab) == "2400_A_A.4o5o3o2o" and tab.is_focused("Oak 1")
}

test "case 2: Earlier, Twin and Take out echo in every doll of her parent's paint" {
  tab = open_piece("2400_AB_A.3o-o2o_B.AA")
  tab.click("Cherry 2.3")
  tab.click("Earlier")
  expect saved_in(tab) == "2400_AB_A.3o2o-o_B.AA" and threads_in(tab) == ["0", "1/2"]
  tab.click("Twin")
  expect saved_in(tab) == "2400_AB_A.3o2o2o-o_B.AA" and chosen_in(tab) == "Cherry 2.3"
  tab.click("Cherry 2.4")
  tab.click("Take out")
  expect saved_in(tab) == "2400_AB_A.3o2o2o_B.AA" and chosen_in(tab) == "Cherry 2.3"
  expect threads_in(tab) == ["0", "5/7"]
}

test "the keys twin her and take her out, which chooses the next sister" {
  tab = open_piece("2400_A_A.2o3o4o")
  for key in "down w right x".words() { tab.press(key) }
  expect saved_in(tab) == "2400_A_A.2o2o4o" and tab.texts(css("#girth")) == ["4 of 8 shares"]
  for key in "left x".words() { tab.press(key) }
  expect saved_in(tab) == "2400_A_A.2o4o" and chosen_in(tab) == "Oak 2"
}
