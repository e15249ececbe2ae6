// Whatever is done, a close look stays with its own doll, or ends.
import random
import test_tabs { BrowserTab, css, open_tab }
import ./changes { Change }
import ./examples { Example }
import ./helpers { deep_and_late, piece_of }
import ./layout { is_around_view }
import ./page_helpers {
  Mute, choose, chosen_in, in_view, offered_in, open_piece, pick, press_on, saved_in,
}
import ./palette { paint_name, wood_of }
import ./piece { Piece, Place }
import ./place_model { Went, dolls_in, stayed, stayed_outside, went_by }
import ./speaker { Speaker }
import ./timeline { Timed }

with test_tabs, Speaker = Mute {}

fn looking_closely() -> BrowserTab {
  tab = open_piece("2400_AB_A.oBo_B.oo")
  tab.resize(1412, 776)
  expect tab.is_disabled("Look closer")
  choose(tab, "Oak 2")
  tab.click("Look closer")
  expect tab.texts(css("#in-view")) == ["From 1/3 to 2/3"]
  tab
}

test "a close look stretches every shelf, and the threads too" {
  tab = looking_closely()
  expect tab.count(css(".bead[cx='22.0']")) == 1 and tab.count(css(".bead[cx='1022.0']")) == 1
  expect tab.attribute(css("#stage .thread"), "d") == "M522.0 289V589"
  tab.click("Show all")
  expect tab.count(css("#stage .thread")) == 2
}

test "a close look ends when the choice walks out of it, and doesn't come back" {
  tab = looking_closely()
  tab.press("right")
  tab.press("left")
  expect tab.texts(css("#in-view")) == ["A loop of 1 bar"]
}

test "a close look ends when its doll has gone" {
  tab = looking_closely()
  tab.press("up")
  tab.press("1")
  expect tab.texts(css("#in-view")) == ["A loop of 1 bar"]
}

test "a close look ends when the family is enclosed, to show the larger doll" {
  tab = looking_closely()
  tab.click("Twice as long")
  expect tab.texts(css("#in-view")) == ["A loop of 2 bars"]
}

test "the thinnest doll can be reached and seen, but not opened" {
  var text = "2400_A"
  for i in 0..8 {
    text.add("_{Char("ABCDEFGH"[i])}.9o{Char("BCDEFGHo"[i])}9o9o9o9o9o")
  }

  tab = open_piece(text)
  tab.resize(1412, 776)
  for key in "down right ".repeat(8).words() { tab.press(key) }
  tab.press("l")
  expect tab.has_text(css("#timing"), "Lasts 1/83733937890625 of a bar (under 0.1 ms)")
  expect tab.count(css(".bead")) == 2 and tab.count(css(".bead[cx='1022.0']")) == 1
  tab.press("2")
  expect tab.has_text(css(".toast"), "Dolls nest only eight deep.")
}

// The other tests of large numbers run as native code, and this runs the page's JavaScript.
test "a deep doll at the end of a long loop can be seen, at her exact time" {
  set_time_limit(2m)
  tab = open_piece(deep_and_late())
  tab.resize(1412, 776)
  tab.click("Oak 7.7.7.7.7.7.7.7, round 20")
  tab.click("Look closer")
  expect tab.texts(css("#in-view")) == ["From 34507316287627371/191707312997281 to 180"]
  expect tab.count(css(".bead")) == 1 and tab.count(css(".bead.near[cx='22.0']")) == 1
  expect tab.texts(css("#sound"))
    == ["Cherry knocks under 0.1 ms later. Birch knocks under 0.1 ms later."]
}

test "a close look ends when an example takes the stage, and when that's undone" {
  tab = open_piece(Example.clave.text)
  choose(tab, "Cherry 2")
  tab.click("Look closer")
  expect in_view(tab) == "From 1/4 to 1/2"
  pick(tab, "Three against two")
  expect in_view(tab) == "A loop of 1 bar"
  tab.click("Cherry 2")
  tab.click("Look closer")
  expect in_view(tab) == "From 1/3 to 2/3"
  tab.click("Undo")
  expect tab.is_visible("Birch 5") and in_view(tab) == "A loop of 1 bar"
}

test "a close look follows its doll up a shelf when a family is removed, and back" {
  tab = open_piece("2400_ABC_A.oooo_B.ooo_C.oo")
  for target in ["Cherry 1", "Look closer", "Oak 1", "Remove Oak"] { tab.click(target) }
  expect in_view(tab) == "From 0 to 1/3" and chosen_in(tab) == "Oak 1"
  tab.click("Undo")
  expect in_view(tab) == "From 0 to 1/3" and chosen_in(tab) == "Cherry 1"
}

test "a close look and the choice follow their doll when enclosing is undone and redone" {
  tab = open_piece("2400_A_A.Boo_B.oo")
  for target in ["Twice as long", "Oak 1.2", "Look closer"] { tab.click(target) }
  expect in_view(tab) == "From 1/3 to 2/3"
  for (button, chosen) in [("Undo", "Oak 2"), ("Redo", "Oak 1.2")] {
    tab.click(button)
    expect in_view(tab) == "From 1/3 to 2/3" and chosen_in(tab) == chosen
  }
}

test "a close look keeps its time when enclosing is undone, and ends if Redo fills her round" {
  tab = open_piece("2400_A4o_A.oo")
  for target in ["Twice as long", "Oak 1.2, round 2", "Look closer", "Undo"] { tab.click(target) }
  expect in_view(tab) == "From 5/2 to 3" and chosen_in(tab) == "Oak 2, round 3"
  for target in ["Show all", "Oak 2, round 2", "Look closer", "Redo"] { tab.click(target) }
  expect in_view(tab) == "A loop of 4 bars"
}

test "a close look goes on when Undo or Redo takes away the chosen doll's family" {
  tab = open_piece("2400_A_A.ooo")
  for target in ["Oak 2", "Look closer", "Add a family", "Undo"] { tab.click(target) }
  expect in_view(tab) == "From 1/3 to 2/3" and chosen_in(tab) == "Oak 2"
  tab.visit("/?piece=2400_AB_A.oo_B.oooo")
  for target in ["Remove Oak", "Undo", "Cherry 4", "Look closer", "Oak 2", "Redo"] {
    tab.click(target)
  }

  expect in_view(tab) == "From 3/4 to 1" and chosen_in(tab) == "Oak 4"
}

test "a close look at a doll ends when the paint or the paste that brought her is undone" {
  tab = open_piece("2400_A_A.BC_B.3oo_C.ooo")
  for key in "down c right".words() { tab.press(key) }
  for target in [each("Paste", "Paint cobalt"), "Oak 2.2", "Look closer"] { tab.click(target) }
  expect in_view(tab) == "From 7/8 to 1"
  tab.click("Undo")
  expect in_view(tab) == "A loop of 1 bar"
}

test "another tab's save ends a close look, unless a linked piece stays on the stage" {
  (own, other, linked) = (open_tab("/"), open_tab("/"), open_piece("900_A_A.oo"))
  own.click("Open into 2")
  for tab in [own, linked] {
    for target in ["Oak 2", "Look closer"] { tab.click(target) }
  }

  other.click("Open into 3")
  expect in_view(own) == "A loop of 1 bar" and in_view(linked) == "From 1/2 to 1"
  linked.click("Undo")
  expect linked.is_visible("Oak 3") and in_view(linked) == "A loop of 1 bar"
}

fn pasted_around_look(text: Str) -> BrowserTab {
  tab = open_piece(text)
  choose(tab, "Oak 2")
  for target in ["Copy", "Cherry 1.1", "Look closer"] { tab.click(target) }
  choose(tab, "Oak 1")
  expect in_view(tab) == "From 0 to 1/4"
  tab.click("Paste")
  tab
}

test "a close look goes on through a paste that keeps its doll's parent's paint, and its Undo" {
  tab = pasted_around_look("2400_A2A_A.B3B_B.oo")
  expect saved_in(tab) == "2400_A2A_A.3B3B_B.oo" and in_view(tab) == "From 0 to 1/2"
  tab.click("Undo")
  expect in_view(tab) == "From 0 to 1/4"
}

test "a close look ends when a paste gives its doll's parent another paint" {
  tab = pasted_around_look("2400_A2A_A.B3C_B.oo_C.ooo")
  expect saved_in(tab) == "2400_A2A_A.3C3C_C.ooo" and in_view(tab) == "A loop of 2 bars"
}

test "removing the chosen family chooses a doll who's drawn, through Undo and Redo too" {
  tab = open_piece("2400_ABC_A.oo_B.ooo_C.oooo")
  for target in ["Birch 4", "Look closer", "Cherry 3"] { tab.click(target) }
  for (button, chosen) in [
    ("Remove Cherry", "Cherry 4"), ("Undo", "Birch 4"), ("Redo", "Cherry 4"),
  ] {
    tab.click(button)
    expect chosen_in(tab) == chosen and in_view(tab) == "From 3/4 to 1"
    expect saved_in(tab)
      == if button == "Undo" { "2400_ABC_A.oo_B.ooo_C.oooo" } else { "2400_AC_A.oo_C.oooo" }
  }
}

test "a close look follows a new girth and its Undo, and a new tempo leaves it alone" {
  tab = open_piece("2400_A_A.oo")
  for target in ["Oak 2", "Look closer", "Fatter"] { tab.click(target) }
  expect in_view(tab) == "From 1/3 to 1"
  tab.press_in("Length of a bar", "right")
  expect tab.texts(css("#tempo")) == ["2.5 s a bar"] and in_view(tab) == "From 1/3 to 1"
  for view in ["From 1/3 to 1", "From 1/2 to 1"] {
    tab.click("Undo")
    expect in_view(tab) == view
  }
}

test "a close look follows its doll when she moves" {
  text = "2400_A_A.BC_B.3o3o2o_C.ooooo"
  tab = open_piece(text)
  choose(tab, "Oak 1")
  for button in ["Look closer", "Later"] { tab.click(button) }
  expect saved_in(tab) == "2400_A_A.CB_B.3o3o2o_C.ooooo" and chosen_in(tab) == "Oak 2"
  expect in_view(tab) == "From 1/2 to 1" and tab.is_disabled("Later")
  tab.click("Take out")
  expect tab.has_text(css(".toast"), "would leave one doll") and in_view(tab) == "From 1/2 to 1"
  tab.click("Undo")
  expect saved_in(tab) == text
  tab.press("up")
  expect chosen_in(tab) == "Oak" and offered_in(tab) == ["Backwards"]
}

test "a close look stays on its doll while those inside her are rearranged" {
  tab = open_piece("2400_A_A.oB_B.2ooo")
  for key in "down right l down shift+right h w x g b u".words() {
    tab.press(key)
    if key != "down" and key != "right" { expect in_view(tab) == "From 1/2 to 1" }
  }
}

// Cherry 1.1 is an echo of Oak 1, at half the length, and stays in view.
test "a close look follows a doll that's moved by an echo, from another shelf" {
  (button, after) = each(("Later", "From 3/8 to 1"), ("Backwards", "From 0 to 5/8"))
  tab = open_piece("2400_AC_A.7Bo_B.2o5o_C.Ao")
  for target in ["Oak 1.2", "Look closer"] { tab.click(target) }
  expect in_view(tab) == "From 1/4 to 7/8"
  choose(tab, "Cherry 1.1")
  tab.click(button)
  expect in_view(tab) == after
}

test "a close look ends if its doll is gone, though another takes her place" {
  tab = open_piece("2400_A_A.Boo_B.oo")
  for key in ["down", "l"] { tab.press(key) }
  expect in_view(tab) == "From 0 to 1/3"
  tab.click(each("Take out", "Ungroup"))
  expect in_view(tab) == "A loop of 1 bar"
}

test "a close look ends if the doll that's chosen next isn't drawn there" {
  tab = open_piece("2400_A_A.Boo_B.oo")
  for key in ["down", "l"] { tab.press(key) }
  tab.click(each("Twin", "Group 2"))
  expect in_view(tab) == "A loop of 1 bar"
}

test "the choice and a close look follow their doll through Undo and Redo" {
  tab = open_piece("2400_A_A.B2o5o_B.oo")
  for key in "down l shift+right s shift+right".words() { tab.press(key) }
  steps = [
    ("ctrl+z", "Oak 2", "From 1/4 to 3/8"),
    ("ctrl+z", "Oak 2", "From 1/4 to 3/8"),
    ("ctrl+z", "Oak 1", "From 0 to 1/8"),
    ("ctrl+shift+z", "Oak 2", "From 1/4 to 3/8"),
    ("ctrl+shift+z", "Oak 2", "From 1/4 to 3/8"),
    ("ctrl+shift+z", "Oak 3", "From 7/8 to 1"),
  ]
  for (key, chosen, view) in steps {
    tab.press(key)
    expect chosen_in(tab) == chosen and in_view(tab) == view
  }
}

test "undoing a twin or a group ends a close look at her, and chooses the doll that she came from" {
  tab = open_piece("2400_A_A.o2o3o")
  for key in ["down", "right", each("w", "g"), "l"] { tab.press(key) }
  expect in_view(tab).starts_with("From")
  tab.click("Undo")
  expect chosen_in(tab) == "Oak 2" and in_view(tab) == "A loop of 1 bar"
}

// Cherry 2.2 is an echo of Oak 2, and is drawn in each of these close looks.
test "a paste does to a close look what repainting does" {
  (watched, view) = each(
    ("Cherry 2.2", "From 7/8 to 1"),
    ("Oak 2", "From 1/2 to 1"),
    ("Oak 2.3", "A loop of 1 bar"),
  )
  tab = open_piece("2400_AD_A.BC_B.3oo_C.ooo_D.3oA")
  press_on(tab, "Oak 1", "Copy")
  press_on(tab, watched, "Look closer")
  tab.press_in(css(".doll[aria-label='Cherry 2.2']"), "enter")
  expect in_view(tab).starts_with("From")
  tab.click(each("Paste", "Paint cobalt"))
  expect saved_in(tab) == "2400_AD_A.BB_B.3oo_D.3oA" and in_view(tab) == view
}

// It has echoes on other shelves, and families that go round twice.
const first_piece = "2400_A2BC_A.BCo_B.oC2o_C.o2oo"

const buttons: List<(Text, Change)> = [
  ("Open into 2", :open(2)),
  ("Open into 4", :open(4)),
  ("Fatter", :set_girth(2)),
  ("Silent", :toggle_silence),
  ("Bare wood", :repaint(none)),
  ("Paint {paint_name(1)}", :repaint(1)),
  ("Paint {paint_name(2)}", :repaint(2)),
  ("Fresh paint", :give_own_paint),
  ("Twice as long", :enclose(2)),
  ("Add a family", :add_family),
  ("Later", :rearrange(:later)),
  ("Twin", :rearrange(:twin)),
  ("Take out", :rearrange(:take_out)),
  ("Group 2", :rearrange(:group(2))),
  ("Ungroup", :rearrange(:ungroup)),
  ("Backwards", :backwards),
]

// This is the model's own, apart from the page's `is_drawn`.
fn is_in_sight(doll: Timed, window: Span) -> Bool {
  window.overlaps(doll.span) and not is_around_view(doll, window)
}

// Presses what's asked, if it's there to be pressed.
fn press(tab: BrowserTab, button: Str) -> Bool {
  is_offered = tab.count(button) == 1 and tab.is_enabled(button)
  if is_offered { tab.click(button) }
  is_offered
}

// Chooses one of the dolls that are drawn in `window`.
fn choose_any(tab: BrowserTab, piece: Piece, window: Span, edit dice: random.Rng) -> Timed {
  drawn = dolls_in(piece).filter(doll => is_in_sight(doll, window))
  doll = drawn[dice.below(drawn.size)]
  tab.press_in(css(".doll[aria-label='{words.place_name(doll.place)}']"), "enter")
  doll
}

fn expect_look_at(tab: BrowserTab, watched: Place?) {
  dolls = dolls_in(piece_of(saved_in(tab)))
  chosen =
    dolls.first_where(it => words.place_name(it.place) == chosen_in(tab)) else panic("nobody")
  if dolls.first_where(it => it.place == watched) is some(her) and is_in_sight(chosen, her.span) {
    expect in_view(tab) == "From {her.span.start().text()} to {her.span.end().text()}"
  } else {
    expect in_view(tab).starts_with("A loop of")
  }
}

test "through any changes, switches, Undo and Redo, a close look is on its own doll or has ended" {
  set_time_limit(3m)
  var dice = random.new(u32(each(0..16)))
  tab = open_tab("/")
  tab.store(:unsent, "piece", "\"{first_piece}\"")
  var done = List<Went>(), undone = List<Went>()
  for _ in 0..14 {
    was = piece_of(saved_in(tab))
    tab.press("a")
    watched = choose_any(tab, was, Span { from: 0, to: was.loop_bars() }, edit dice)
    if dice.below(3) == 0 { tab.press("c") }
    is_looking = press(tab, "Look closer")
    place = choose_any(tab, was, watched.span, edit dice).place
    var went = stayed(was, was), is_new_step = true
    match dice.below(16) {
      0..=3 if done.pop() is some(step) => {
        tab.click("Undo")
        (went, is_new_step) = (step.map(((from, to)) => (to, from)), false)
        undone.push(step)
      }
      0..=6 if undone.pop() is some(step) => {
        tab.click("Redo")
        (went, is_new_step) = (step, false)
        done.push(step)
      }
      7 => {
        pick(tab, [Example.hemiola, Example.canon][dice.below(2)].title)
        went = []
      }
      8 if saved_in(tab) != first_piece => {
        tab.store(:unsent, "piece", "\"{first_piece}\"")
        (went, is_new_step, done, undone) = ([], false, [], [])
      }
      9 | 10 => if press(tab, "Paste") {
        went = stayed_outside(was, piece_of(saved_in(tab)), place)
      }
      else => {
        removing = ("Remove {wood_of(place.family).title}", Change.remove_family)
        (button, change) = buttons.get(dice.below(buttons.size + 3)) else removing
        if press(tab, button) { went = went_by(was, piece_of(saved_in(tab)), place, change) }
      }
    }

    if is_new_step and piece_of(saved_in(tab)) != was {
      done.push(went)
      undone.clear()
    }

    expect_look_at(tab, went.first_where(it => is_looking and it.0 == watched.place)?.1)
  }
}
