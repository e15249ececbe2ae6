import test_tabs { css, open_tab }
import ./page_helpers { saved_in }

with test_tabs

test "the welcome opens the first doll and plays her" {
  tab = open_tab("/")
  tab.click("Open her and listen")
  expect saved_in(tab) == "2400_A_A.ooo" and tab.is_visible("Stop")
  expect tab.count(css(".welcome")) == 0
}

test "an example or a fresh start can be undone" {
  tab = open_tab("/")
  tab.click("Open into 5")
  tab.click("Examples")
  tab.click("Three against two")
  expect saved_in(tab) == "1400_AB_A.oo_B.ooo" and tab.is_visible("Stop")
  tab.click("Examples")
  tab.click("Start again with one doll")
  expect tab.is_visible("This doll lasts one bar.")
  tab.click("Undo")
  tab.click("Undo")
  expect saved_in(tab) == "2400_A_A.ooooo"
}

test "doing what each hint says leads to the next" {
  tab = open_tab("/")
  steps: List<(Str, List<Str>)> = [
    ("Open her", ["Open into 3"]),
    ("fatten her", ["Oak 1", "Fatter"]),
    ("Choose a small doll", ["Open into 2"]),
    ("another doll's paint", ["Oak 3", "Paint cobalt"]),
    ("Add a family", ["Add a family"]),
    ("Enclose", ["Twice as long"]),
    ("hear it echo", []),
  ]
  for (hint, clicks) in steps {
    expect tab.has_text(css("#hint"), hint)
    for target in clicks { tab.click(target) }
  }
}

test "keys that are pressed in the menu or the help leave the dolls alone" {
  tab = open_tab("/")
  tab.click(each("Examples", "Help"))
  for key in ["s", "3", "escape"] { tab.press(key) }
  expect tab.is_disabled("Undo")
}

test "the help lists a key for each way to rearrange a doll" {
  tab = open_tab("/")
  tab.click("Help")
  labels = "Move her earlier,Move her later,Start here,Twin,Take out,Group two,Ungroup,Backwards"
  for label in labels.split(',') { expect tab.texts(css(".keys dt")).has(label) }
}

test "the help lists C for Copy and V for Paste" {
  tab = open_tab("/")
  tab.click("Help")
  (labels, keys) = (tab.texts(css(".keys dt")), tab.texts(css(".keys dd")))
  expect ["Copy", "Paste"].filter_map(label => labels.find(label)).map(at => keys[at]) == ["C", "V"]
}

test "the help opens at its top, though it's taller than the window" {
  tab = open_tab("/")
  tab.resize(1366, 768)
  tab.click("Help")
  expect tab.bounding_box(css(".help h2")).y > 0.0
}
