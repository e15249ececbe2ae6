import test_tabs { css, open_tab }
import ./examples { Example }
import ./helpers { random_piece }
import ./notation
import ./page_helpers { chosen_in, hit_times_in, shown_in, thread_times_in }

with test_tabs

test "the page begins with one doll, which opens into dolls that open in turn" {
  tab = open_tab("/")
  expect tab.count(css(".doll")) == 1
  tab.click("Open into 3")
  expect tab.attribute(css(".doll[aria-label=Oak]"), "aria-description") == "poppy doll"
  tab.click("Oak 2")
  tab.click("Open into 7")
  expect tab.count(css(".doll")) == 11 and tab.is_visible("Oak 2.7")
}

test "README.md's first rhythm works as it's shown there" {
  tab = open_tab("/")
  tab.click("Open into 2")
  expect hit_times_in(tab, 0) == "0 1/2"
  for target in ["Oak 1", "Fatter"] { tab.click(target) }
  expect tab.texts(css("#girth")) == ["2 of 3 shares"] and hit_times_in(tab, 0) == "0 2/3"
  tab.click("Add a family")
  expect chosen_in(tab) == "Cherry" and thread_times_in(tab) == ["0"]
  tab.click("Open into 3")
  expect hit_times_in(tab, 1) == "0 1/3 2/3" and thread_times_in(tab) == ["0", "2/3"]
  expect shown_in(tab) == "2400_AB_A.2oo_B.ooo"
}

test "the page fits a phone" {
  tab = open_tab(each("/", "/?piece=600_ABC_A.ooDoo_B.oooDooo_C.DDD_D.ooo"))
  tab.resize(360, 740)
  expect not tab.overflows_horizontally(css("html"))
}

test "the longest warning fits a phone" {
  tab = open_tab("/?piece=500_A_A.B9o_B.C9o_C.D9o_D.o9o")
  tab.resize(360, 740)
  expect tab.has_text(css("#buzzes"), "under 0.1 ms")
  expect not tab.overflows_horizontally(css("html"))
}

test "the whole key and the lens fit a laptop's window" {
  tab = open_tab("/?piece=500_2A2B2A_A.CCCo_B.DDDDD_C.ooooooo_D.-oooo")
  tab.resize(1366, 768)
  expect tab.count(css("#threads, #near-misses, #buzzes, #together")) == 4
  box = tab.bounding_box(css("main > footer"))
  expect box.y + box.height <= 768.0
}

test "a close look at any piece fits the narrowest phone" {
  set_time_limit(2m)
  tab = open_tab("/?piece={notation.write(random_piece(u32(each(0..8))))}")
  tab.resize(320, 640)
  for key in "down right down l".words() { tab.press(key) }
  expect not tab.overflows_horizontally(css("html"))
}

test "random use breaks nothing" {
  set_time_limit(3m)
  open_tab("/?piece=2400_AB_A.oBo_B.oo").run_random_steps(60)
}

test "Son clave's workbench needs no scrolling in a laptop's window, whichever doll is chosen" {
  set_time_limit(2m)
  tab = open_tab("/?piece={Example.clave.text}")
  tab.resize(1366, 768)
  names = [
    "Oak", "Oak 2", "Oak 2.1", "Oak 2.2", "Cherry", "Cherry 4", "Cherry 4.3", "Birch", "Birch 2",
  ]
  for name in names {
    tab.press_in(css(".doll[aria-label='{name}']"), "enter")
    box = tab.bounding_box(css(".app"))
    expect tab.texts(css("aside h2")) == [name] and box.y == 0.0 and box.height <= 768.0
  }
}
