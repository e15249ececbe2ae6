import test_tabs { BrowserTab, css }
import ./helpers { random_piece }
import ./model
import ./notation
import ./page_helpers { open_wide }

with test_tabs

fn has_one(tab: BrowserTab, selector: Str) -> Bool { tab.count(css("#stage {selector}")) == 1 }

test "threads run between the beads that coincide, and break around a shelf that they skip" {
  tab = open_wide("2400_ABC_A.oo_B.ooooo_C.4oo5o")
  expect tab.texts(css("#threads")) == ["3 threads, where hits coincide exactly"]
  expect tab.count(css("#stage .thread")) == 4
  for path in ["M22.0 189V389", "M22.0 389V589", "M422.0 389V589", "M522.0 189V367M522.0 411V589"] {
    expect has_one(tab, ".thread[d='{path}']")
  }

  expect tab.count(css(".bead")) == 10 and tab.count(css(".bead.threaded")) == 7
  expect has_one(tab, ".bead[cx='222.0'][cy='389']:not(.threaded)")
}

test "a family that repeats has threads in every round" {
  tab = open_wide("2400_o2A_A.oo")
  expect tab.count(css("#stage .thread")) == 2
  expect has_one(tab, ".thread[d='M22.0 289V589']") and has_one(tab, ".thread[d='M522.0 289V589']")
}

// Deep dolls' marks may fall on the same tenth of a pixel, so a selector may be listed twice.
fn expect_drawn(tab: BrowserTab, kind: Str, selectors: [Text]) {
  expect tab.count(css("#stage {kind}")) == selectors.size
  for selector in Set.of(selectors) {
    expect tab.count(css("#stage {kind}{selector}")) == selectors.count(other => other == selector)
  }
}

test "the beads and threads that are drawn are the plain model's" {
  set_time_limit(2m)
  piece = random_piece(u32(each(0..30)))
  (hits, bars) = (model.hits(piece), model.loop_bars(piece))
  heights =
    List.filled_by(piece.families.size, shelf => 600 * (shelf + 1) / piece.families.size - 11)
  var beads = List<Text>(), threads = List<Text>()
  for hit in hits {
    x = (22.0 + F64(hit.start) / F64(hit.scale * bars) * 1000.0).to_fixed(1)
    y = heights[hit.place.family]
    together = hits.filter(other => hit.coincides_with(other)).map(other => other.place.family)
    beads.push(
      "[cx='{x}'][cy='{y}']{if together.size > 1 { ".threaded" } else { ":not(.threaded)" }}"
    )
    if together.first_where(family => family > hit.place.family) is some(below) {
      threads.push("[d^='M{x} {y}V'][d$='V{heights[below]}']")
    }
  }

  tab = open_wide(notation.write(piece))
  expect_drawn(tab, ".bead", beads)
  expect_drawn(tab, ".thread", threads)
}

test "silencing a doll takes away her bead and her thread" {
  tab = open_wide("2400_AA_A.oo")
  tab.click("Cherry 2")
  expect tab.texts(css("#sound")) == ["Knocks exactly with Oak."]
  tab.click("Silent")
  expect tab.count(css(".bead")) == 2 and tab.count(css("#stage .thread")) == 1
}

test "hits that are under a pixel apart are ringed, and not joined" {
  // 1/41 and 1/42 are 1/1722 of a bar apart.
  tab = open_wide("1722_AB_A.-o4o9-o9-o9-o9-o_B.-o5o9-o9-o9-o9-o")
  expect tab.count(css("#stage .thread")) == 0
  expect has_one(tab, ".near[cx='46.4']") and has_one(tab, ".near[cx='45.8']")
  tab.click("2 hits miss by under 20 ms")
  expect tab.texts(css("#sound")) == ["Cherry knocks 1.0 ms earlier."]
  tab.click("2 hits miss by under 20 ms")
  expect tab.texts(css("#sound")) == ["Oak knocks 1.0 ms later."]
}

test "detail that's too fast is hatched, and the warning leads to it" {
  tab = open_wide("1000_ooA_A.oBoo_B.ooooo")
  expect tab.count(css("#buzzes")) == 0
  page_helpers.choose(tab, "Birch 2")
  tab.click("Open into 6")
  expect has_one(tab, ".buzz[x='272'][width='250'][y='578']")
  tab.click("Too fast to hear in 1 place: down to 41.7 ms apart")
  expect tab.texts(css("aside h2")) == ["Birch 2.1"]
}

test "the warning counts every family's buzzes, and gives the worst gap" {
  tab = open_wide("800_AB_A.o9o9oo9o9o2-o_B.o9o9o-o")
  expect tab.texts(css("#buzzes")) == ["Too fast to hear in 3 places: down to 20.0 ms apart"]
}

test "a buzz that passes the loop's end is one place, which begins before the end" {
  tab = open_wide("1000_A_A.B9o9oB_B.oo")
  expect tab.count(css("#stage .buzz")) == 2
  expect has_one(tab, ".buzz[x='22'][width='50']") and has_one(tab, ".buzz[x='972'][width='50']")
  expect tab.texts(css("#buzzes")) == ["Too fast to hear in 1 place: down to 25.0 ms apart"]
  tab.click(css("#buzzes"))
  expect tab.texts(css("aside h2")) == ["Oak 4.1"]
}

test "the dolls that a change would echo in are outlined" {
  tab = open_wide("2400_AB_A.BoB_B.oo")
  tab.click("Oak 1.2")
  expect tab.count(css(".echo")) == 2
  expect has_one(tab, ".echo[aria-label='Oak 3.2']")
    and has_one(tab, ".echo[aria-label='Cherry 2']")
}
