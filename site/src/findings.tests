// The warning for families that are too fast together.
import test_tabs { BrowserTab, css }
import ./helpers { crowded_piece }
import ./model
import ./notation
import ./page_helpers { choose, open_wide }

with test_tabs

const taking_turns = "ACE_A.BBBBBBB_B.o2-o_C.DDDDDDD_D.-o2o_E.FFFFFFF_F.2-oo"

fn warning(tab: BrowserTab) -> List<Text> { tab.texts(css("#together")) }

// Where each mark begins and ends, to the nearest pixel.
fn marked(tab: BrowserTab) -> List<(F64, F64)> {
  List.filled_by(tab.count(css("#stage .together")), i => {
    read = css("#stage .together:nth-child({i + 1}) rect:first-child")
    [left, width] = ["x", "width"].filter_map(name => tab.attribute(read, name)?.to_float())
      else panic("a mark has a place and a width")
    (left.round(), (left + width).round())
  })
}

test "families that take turns too fast are warned of, all round the loop" {
  tab = open_wide("500_{taking_turns}")
  expect warning(tab) == ["Too fast together in 1 place: down to 23.8 ms apart"]
  expect marked(tab) == [(22.0, 1022.0)]
  expect tab.count(css(".buzz, .near, #stage .thread")) == 0
  tab.type("Length of a bar", "1000")
  expect warning(tab) == ["Too fast together in 1 place: down to 47.6 ms apart"]
  tab.type("Length of a bar", "1100")
  expect warning(tab).is_empty() and marked(tab).is_empty()
}

test "six moments are too fast together, and five aren't" {
  tab = open_wide("500_AC_A.BBB3-o_B.o-o_C.DDD3-o_D.-oo")
  expect warning(tab) == ["Too fast together in 1 place: down to 41.7 ms apart"]
  expect marked(tab) == [(22.0, 439.0)]
  tab.click(css("#together"))
  expect tab.texts(css("aside h2")) == ["Oak 1.1"]
  choose(tab, "Cherry 3")
  tab.click("Silent")
  expect warning(tab).is_empty() and marked(tab).is_empty()
}

test "a run that passes the loop's end is one place, which begins before the end" {
  tab = open_wide("500_AC_A.BB3-oB_B.o-o_C.DD3-oD_D.-oo")
  expect warning(tab) == ["Too fast together in 1 place: down to 41.7 ms apart"]
  expect marked(tab) == [(855.0, 1022.0), (22.0, 272.0)]
  tab.click(css("#together"))
  expect tab.texts(css("aside h2")) == ["Oak 4.1"]
}

test "there's no warning at just 50 ms, for short runs, or for one family's buzz" {
  tab = open_wide(
    each(
      "600_AC_A.BBBBBB_B.o-o_C.DDDDDD_D.-oo",
      "2000_ACE_A.BBBB_B.oooo_C.DDDD_D.ooo_E.FFFF_F.ooooo",
      "1000_A_A.B9o9oB_B.oo",
      "500_AAA_A.BBBBBBB_B.CCCCCCC_C.ooooooo",
    )
  )
  expect warning(tab).is_empty() and marked(tab).is_empty()
}

test "a buzz in three families is three places, and a tie goes to the top shelf" {
  tab = open_wide("500_AAA_A.BBBBBBB_B.CCCCCCC_C.ooooooo")
  expect tab.texts(css("#buzzes")) == ["Too fast to hear in 3 places: down to 1.5 ms apart"]
  tab.visit("/?piece=500_-oAC_A.BBB3-o_B.o-o_C.DEE3-o_D.oo_E.-oo")
  tab.click(css("#together"))
  expect tab.texts(css("aside h2")) == ["Cherry 1.1"]
}

test "the mark is drawn before every bead and thread, and Help explains it" {
  tab = open_wide("500_-oAC_A.BBB3-o_B.o-o_C.DEE3-o_D.oo_E.-oo")
  expect tab.count(css("g:has(> .together) ~ g > .bead")) == 7
  expect tab.count(css("g:has(> .together) ~ g > .thread")) == 1
  tab.click("Help")
  expect tab.has_text(css("dialog"), "too fast together")
}

test "the key counts the plain model's runs, and leads to each in turn and round again" {
  set_time_limit(2m)
  piece = crowded_piece(u32(each(0..16)))
  firsts = model.runs_together(piece).map(run => words.place_name(run[0].place))
  tab = open_wide(notation.write(piece))
  expect warning(tab).size == min(firsts.size, 1)
  for first in firsts + firsts {
    expect tab.has_text(css("#together"), "together in {firsts.size} place")
    tab.click(css("#together"))
    expect tab.texts(css("aside h2")) == [first]
  }
}
