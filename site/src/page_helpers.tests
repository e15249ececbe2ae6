import test_tabs { BrowserTab, css, open_tab, role }
import ./helpers { piece_of }
import ./score { Score }
import ./speaker { Speaker }
import ./woodblock { Knock, Voice }

// An example plays when it's picked, and the real speaker would move a test to Chromium.
pub data Mute {}

pub Mute is Speaker {
  fn switch_on(self, _voices: List<Voice>) -> Bool { false }
  fn switch_off(self) {}
  fn now(self) -> F64 { 0.0 }
  fn latency(self) -> F64 { 0.0 }
  fn play(self, _knocks: List<Knock>) {}
}

pub fn open_piece(text: Str) -> BrowserTab { open_tab("/?piece={text}") }

// At this size a loop runs from x = 22 to 1022, and three shelves have beads at y = 189, 389
// and 589.
pub fn open_wide(text: Str) -> BrowserTab {
  tab = open_piece(text)
  tab.resize(1412, 776)
  tab
}

// The piece that the page has saved, without JSON's quotes.
pub fn saved_in(tab: BrowserTab) -> Text {
  (tab.stored(:unsent, "piece") else "").replace("\"", "")
}

// An open doll has others in her middle, so this clicks her face.
pub fn choose(tab: BrowserTab, name: Str) {
  tab.click(css(".doll[aria-label='{name}'] use[href='#face']"))
}

pub fn pick(tab: BrowserTab, item: Str) {
  tab.click("Examples")
  tab.click(role(:menuitem, item))
}

// The piece that's on the stage, which may not be the one that's saved.
pub fn shown_in(tab: BrowserTab) -> Text {
  tab.click("Copy link")
  link = tab.copied() else panic("nothing was copied")
  link.cut('=').1 else panic("the link has no piece")
}

pub fn chosen_in(tab: BrowserTab) -> Text { tab.texts(css("aside h2")).join("") }

pub fn hit_times_in(tab: BrowserTab, family: Int) -> Text {
  Score(piece_of(saved_in(tab))).tracks[family].hits.map(hit => hit.time.text()).join(" ")
}

// The threads of the saved piece, which the key under the stage has to agree with.
pub fn thread_times_in(tab: BrowserTab) -> List<Text> {
  threads = Score(piece_of(saved_in(tab))).threads
  expect tab.texts(css("#threads"))
    == ["{threads.size.with_noun("thread", "threads")}, where hits coincide exactly"]
  threads.map(thread => thread.time.text())
}

pub fn in_view(tab: BrowserTab) -> Text { tab.texts(css("#in-view")).join("") }

// Chooses a doll, however little of her shows, and presses a button.
pub fn press_on(tab: BrowserTab, doll: Str, button: Str) {
  tab.press_in(css(".doll[aria-label='{doll}']"), "enter")
  tab.click(button)
}

pub fn press_keys(tab: BrowserTab, keys: Str) {
  for key in keys.words() { tab.press(key) }
}

// The ways to rearrange her that can be pressed. This leaves out Copy and Paste, which are
// nested further in.
pub fn offered_in(tab: BrowserTab) -> List<Text> {
  tab.texts(css(".rearranging > .choices > button:enabled"))
}
