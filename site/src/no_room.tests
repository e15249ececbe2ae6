// Whatever is done while the storage fills and empties, a piece that gave way is never lost.
import json
import random
import test_tabs { BrowserTab, css, open_tab }
import ./helpers { piece_of }
import ./kept { Kept }
import ./page_helpers { Mute, saved_in }
import ./sessions { Act, carry_out, random_act }
import ./speaker { Speaker }

with test_tabs, Speaker = Mute {}

// Every change here is to a tempo that no piece has had, so a tempo tells which piece it is. Those
// from this one up are the person's own.
const first_own = 3000

fn set_tempo(tab: BrowserTab, tempo: Int) { tab.type("Length of a bar", "{tempo}") }

fn shown_tempo(tab: BrowserTab) -> Int {
  tab.value("Length of a bar").to_int() else panic("no tempo")
}

fn is_linked(tab: BrowserTab) -> Bool { tab.address().contains("piece") }

fn saved_tempo(tab: BrowserTab) -> Int { piece_of(saved_in(tab)).bar_ms }

fn kept_in(tab: BrowserTab) -> List<Int> {
  tab.stored_keys(:unsent)
    .filter_map(key => json.try_decode<Kept>(try tab.stored(:unsent, key)))
    .map(kept => Int(piece_of(kept.text).bar_ms))
}

test "a piece that gives way is kept as soon as there's room, and isn't saved over before that" {
  set_time_limit(2m)
  var dice = random.new(u32(each(0..12)))
  tab = open_tab("/")
  set_tempo(tab, first_own)
  var worked_on = Set<Int>(), owed = Set<Int>()
  for turn in 1..30 {
    act = random_act(edit dice, Act.all.filter(it => it != :open_bad_link))
    (shown, stored, was_linked) = (shown_tempo(tab), saved_tempo(tab), is_linked(tab))
    is_full = dice.below(2) == 0
    tab.set_storage_full(is_full)
    carry_out(tab, act, () => set_tempo(tab, first_own + 100 * turn))
    now = shown_tempo(tab)
    if act is :reload | :open_link {
      // What was never stored can't outlast the page.
      (worked_on, owed) = (Set(), Set())
    } else if now != shown {
      if act is :undo or now >= first_own { worked_on.add(shown) } else { owed.add(shown) }
      if was_linked { owed.add(stored) }
      worked_on.swap_remove(now)
      owed.swap_remove(now)
    }

    kept = kept_in(tab)
    expect Set.of(kept).size == kept.size
    if saved_tempo(tab) != stored and stored >= first_own {
      expect worked_on.has(stored) or kept.has(stored)
    }

    if not is_full and act is :change {
      expect saved_tempo(tab) == now
      for piece in owed { expect piece < first_own or kept.has(piece) }
    }

    if now != shown and not is_linked(tab) {
      says_so = tab.has_text(css("body"), "isn't being saved")
        or tab.has_text(css("body"), "couldn't be saved")
      if saved_tempo(tab) != now { expect says_so }
      if not is_full { expect not tab.has_text(css("body"), "isn't being saved") }
    }
  }
}
