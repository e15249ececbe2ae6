// Whatever is done while the storage fills and empties, a piece that gave way is never lost.
import json
import random
import test_tabs { BrowserTab, css, open_tab }
import ./helpers { piece_of }
import ./kept { Kept }
import ./page_helpers { Mute, pick, saved_in, shown_in }
import ./sessions { Act, carry_out, pieces_offered, random_act }
import ./speaker { Speaker }

with test_tabs, Speaker = Mute {}

test "a full browser says that it couldn't keep a piece" {
  tab = open_tab("/")
  tab.click("Open into 7")
  tab.set_storage_full(true)
  pick(tab, "Start again with one doll")
  expect tab.is_visible("This browser couldn't save that.") and pieces_offered(tab).is_empty()
}

const seven = "2400_A_A.ooooooo"
const not_saving = "This piece isn't being saved, as there's no room to keep your last one."

// The seven give way in a full browser, and the piece that takes their place is changed twice.
fn with_no_room_for_seven(way: Str) -> BrowserTab {
  tab = open_tab("/")
  tab.click("Open into 7")
  tab.set_storage_full(true)
  if way.starts_with("/") { tab.visit(way) } else { pick(tab, way) }
  for count in [3, 2] { tab.click("Open into {count}") }
  tab
}

const ways_out = ["Start again with one doll", "Three against two", "/?piece=2400_A_A.oo"]

test "a piece that can't be kept comes back on a reload, and the page says that it isn't saving" {
  tab = with_no_room_for_seven(ways_out[each(0..3)])
  expect tab.is_visible("Oak 2") and not tab.is_visible("Oak 3") and tab.is_visible(not_saving)
  tab.reload()
  expect shown_in(tab) == seven and not tab.is_visible(not_saving)
}

test "once there's room, the next change keeps the piece that gave way, and is saved" {
  tab = with_no_room_for_seven(ways_out[each(0..3)])
  tab.set_storage_full(false)
  tab.click("Open into 3")
  shown = shown_in(tab)
  expect not tab.is_visible(not_saving)
  tab.reload()
  expect shown.contains("A.ooo") and shown_in(tab) == shown and pieces_offered(tab) == [seven]
}

test "Undo takes back a piece that couldn't be kept, and Redo doesn't lose it" {
  tab = with_no_room_for_seven(ways_out[each(0..3)])
  for _ in 0..3 { tab.click("Undo") }
  expect tab.is_visible("Oak 7") and not tab.is_visible(not_saving)
  tab.click("Redo")
  expect tab.is_visible(not_saving)
  tab.set_storage_full(false)
  tab.click("Redo")
  expect tab.is_visible("Oak 2") and pieces_offered(tab) == [seven]
}

test "a piece that couldn't be kept isn't forgotten when the new one happens to match it" {
  tab = with_no_room_for_seven(ways_out[0])
  tab.click("Open into 7")
  tab.set_storage_full(false)
  tab.click("Open into 3")
  expect saved_in(tab) == "2400_A_A.ooo" and pieces_offered(tab) == [seven]
}

test "a piece that isn't being saved is kept too, if another tab's save takes its place" {
  (tab, other) = (with_no_room_for_seven(ways_out[0]), open_tab("/"))
  tab.set_storage_full(false)
  other.click("Open into 6")
  expect tab.is_visible("Oak 6") and not tab.is_visible(not_saving)
  expect pieces_offered(tab).sorted() == ["2400_A_A.oo", seven]
}

test "Redo of a link saves the linked piece, and mine is kept once" {
  tab = open_tab("/")
  for target in ["Open into 3", "Oak 1", "Fatter"] { tab.click(target) }
  tab.visit("/?piece=900_A_A.oo")
  tab.click("Undo")
  expect shown_in(tab) == "2400_A_A.2ooo"
  tab.click("Redo")
  expect shown_in(tab) == "900_A_A.oo"
  tab.reload()
  expect shown_in(tab) == "900_A_A.oo" and pieces_offered(tab) == ["2400_A_A.2ooo"]
}

// Every change below is to a tempo that no piece has had, so a tempo tells which piece it is. Those
// from this one up are the person's own.
const first_own = 3000

fn set_tempo(tab: BrowserTab, tempo: Int) { tab.type("Length of a bar", "{tempo}") }

fn shown_tempo(tab: BrowserTab) -> Int {
  tab.value("Length of a bar").to_int() else panic("no tempo")
}

fn is_linked(tab: BrowserTab) -> Bool { tab.address().contains("piece") }

fn saved_tempo(tab: BrowserTab) -> Int { piece_of(saved_in(tab)).bar_ms }

fn kept_in(tab: BrowserTab) -> List<Int> {
  tab.stored_keys(:unsent)
    .filter_map(key => json.try_decode<Kept>(try tab.stored(:unsent, key)))
    .map(kept => Int(piece_of(kept.text).bar_ms))
}

test "a piece that gives way is kept as soon as there's room, and isn't saved over before that" {
  set_time_limit(2m)
  var dice = random.new(u32(each(0..12)))
  tab = open_tab("/")
  set_tempo(tab, first_own)
  var worked_on = Set<Int>(), owed = Set<Int>()
  for turn in 1..30 {
    act = random_act(edit dice, Act.all.filter(it => it != :open_bad_link))
    (shown, stored, was_linked) = (shown_tempo(tab), saved_tempo(tab), is_linked(tab))
    is_full = dice.below(2) == 0
    tab.set_storage_full(is_full)
    carry_out(tab, act, () => set_tempo(tab, first_own + 100 * turn))
    now = shown_tempo(tab)
    if act is :reload | :open_link {
      // What was never stored can't outlast the page.
      (worked_on, owed) = (Set(), Set())
    } else if now != shown {
      if act is :undo or now >= first_own { worked_on.add(shown) } else { owed.add(shown) }
      if was_linked { owed.add(stored) }
      worked_on.swap_remove(now)
      owed.swap_remove(now)
    }

    kept = kept_in(tab)
    expect Set.of(kept).size == kept.size
    if saved_tempo(tab) != stored and stored >= first_own {
      expect worked_on.has(stored) or kept.has(stored)
    }

    if not is_full and act is :change {
      expect saved_tempo(tab) == now
      for piece in owed { expect piece < first_own or kept.has(piece) }
    }

    if now != shown and not is_linked(tab) {
      says_so = tab.has_text(css("body"), "isn't being saved")
        or tab.has_text(css("body"), "couldn't be saved")
      if saved_tempo(tab) != now { expect says_so }
      if not is_full { expect not tab.has_text(css("body"), "isn't being saved") }
    }
  }
}
