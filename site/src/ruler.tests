// Finding one's place in a long loop.
import test_tabs { BoundingBox, BrowserTab, css }
import ./bounds
import ./page_helpers { open_piece, open_wide }
import ./span { Span }

with test_tabs

const long_loop = "1500_5A7B4C_A.DoDoD_B.oooDooo_C.DDDD_D.2oo-oo"

fn numbers(tab: BrowserTab) -> List<Text> { tab.texts(css(".bar text")) }

fn expect_names_clear(tab: BrowserTab) {
  if tab.count(css("#stage .thread")) == 0 { return }
  threads = tab.bounding_boxes(css("#stage .thread"))
  for name in tab.bounding_boxes(css("#stage .name")) {
    // A plucked thread is four pixels wide.
    expect not threads.any(it => name.overlaps(BoundingBox { ..it, x: it.x - 2.0, width: 4.0 }))
  }
}

test "a loop's bars are marked from 0, in line with its threads, unless it has only one" {
  tab = open_wide("2000_4A2B_A.CCCo_B.ooo_C.3o3o2o")
  expect numbers(tab) == ["0", "1", "2", "3"]
  expect tab.attribute(css(".bar:nth-child(3) path"), "d") == "M522.0 0v7"
  expect tab.count(css("#stage .thread[d^='M522.0 ']")) == 1
  tab.visit("/?piece=2000_AB_A.oo_B.ooo")
  expect tab.count(css(".bar")) == 0
}

test "a close look has the bars that are in view" {
  tab = open_wide("2000_6A_A.o2o5oo")
  for (doll, bars) in [("Oak 2", "1 2"), ("Oak 3", "2 3 4 5"), ("Oak 4", ""), ("Oak 1", "0")] {
    tab.click(doll)
    tab.click("Look closer")
    expect numbers(tab).join(" ") == bars
    tab.click("Show all")
  }
}

test "the narrowest stage has room for the numbers of any loop" {
  for loop_bars in 2..=bounds.max_loop_bars {
    window = Span { from: 0, to: loop_bars }
    frame = Frame { width: 280.0, height: 190.0, shelves: 1, window, loop_bars }
    expect 2 <= marked_bars(frame).size <= 13
  }
}

test "no thread crosses a shelf's name in a loop of 140 bars" {
  set_time_limit(2m)
  tab = open_piece(long_loop)
  tab.resize(each(1366, 390), 768)
  expect_names_clear(tab)
}

test "a thread that's just past a close look breaks off around a shelf's name" {
  // The look ends at 9/10 of the bar, and the threads are there and at 41/45.
  tab = open_wide("8000_AA_A.9-oB_B.o8o")
  tab.click("Oak 1")
  tab.click("Look closer")
  expect tab.count(css("#stage .thread[d='M1022.0 289V589']")) == 1
  expect tab.count(css("#stage .thread[d='M1034.3 289V310M1034.3 362V589']")) == 1
  (stage, name) = (tab.bounding_box(css("#stage")), tab.bounding_box(css("text", text: "Cherry")))
  expect 310.0 < name.y - stage.y and name.y + name.height - stage.y < 362.0
}

test "at any width, the numbers are even and overlap nothing, and the names are clear" {
  set_time_limit(2m)
  tab = open_piece(each(long_loop, "900_7o8o9o", "900_5A2A_A.oo", "900_2A2A_A.9oB_B.oo"))
  for width in [320, 390, 900, 1366] {
    tab.resize(width, 768)
    expect_names_clear(tab)
    shown = numbers(tab)
    step = shown.get(1)?.to_int() else panic("there should be two numbers at least")
    expect shown == List.filled_by(shown.size, i => "{i * step}")
    boxes = tab.bounding_boxes(css(".bar text"))
    others = tab.bounding_boxes(css(".doll, #stage .name"))
    for i, box in boxes {
      expect not (boxes[..i] + others).any(other => box.overlaps(other))
    }
  }
}
