import test_tabs { BrowserTab, css, open_tab, wait }
import ./notation
import ./page_helpers { open_piece, saved_in }

with test_tabs

test "a rhythm can be made with the keys alone" {
  tab = open_tab("/")
  for key in "3 down f f t right 2 down s up right 7 1 e ctrl+z ctrl+shift+z".words() {
    tab.press(key)
  }

  expect saved_in(tab) == "2400_2C_A.2oBo_B.-oo_C.Ao"
}

test "the arrows reach every shelf and repeat, and stop at the edges" {
  tab = open_piece("2400_A2o_A.oo")
  var visited = List<Text>()
  for key in "up left down right right right down down down up".words() {
    tab.press(key)
    visited.extend(tab.texts(css("aside h2")))
  }

  expect visited == [
    "Oak", "Oak", "Oak 1", "Oak 2", "Oak, round 2", "Oak, round 2", "Oak 1, round 2", "Cherry",
    "Cherry", "Oak",
  ]
  expect tab.is_focused(css(".doll[aria-label=Oak]"))
}

test "the tempo's slider keeps its arrows" {
  tab = open_piece("2400_A_A.oo")
  tab.press_in("Length of a bar", "down")
  expect tab.texts(css("aside h2")) == ["Oak"] and saved_in(tab) == "2300_A_A.oo"
}

test "Space plays, and doesn't press the last button again" {
  tab = open_tab("/")
  tab.click("Fatter")
  tab.press("space")
  expect tab.is_visible("Stop") and saved_in(tab) == "2400_2o"
}

// A doll of paint A comes to 400 dolls, so she can go round at most three times in a loop.
const crowd = "A.BBBBBBB_B.CCCCCCC_C.ooooooo"

test "the keys get past a length that's refused, as a drag does" {
  set_time_limit(2m)
  tab = open_piece("2400_4o4A_{crowd}")
  tab.press("f")
  expect tab.texts(css("#girth")) == ["6 bars"]
  for _ in 0..2 { tab.press("f") }
  expect tab.texts(css("#girth")) == ["8 bars"] and tab.has_text(css(".toast"), "1,500 dolls")
}

test "the keys step through every length that a piece may have, up and then down" {
  set_time_limit(2m)
  others = "{each(1..=9)}A_{crowd}"
  allowed =
    [1, 2, 3, 4, 5, 6, 7, 8, 9].filter(bars => notation.parse("2400_{bars}o{others}") is not none)
  tab = open_piece("2400_o{others}")
  for (key, lengths) in [("f", allowed), ("t", allowed.reversed())] {
    for bars in lengths[1..] {
      tab.press(key)
      expect tab.texts(css("#girth")) == [bars.with_noun("bar", "bars")]
    }
  }
}

// There are steps to undo and to redo, and room for each key to act several times.
fn ready_to_hold(browser: Str, focus: Str) -> BrowserTab {
  tab = open_tab("/?piece=2400_A_A.BBBBBB_B.CC_C.oo", browser: browser)
  for key in "down right right c f f f f f f f f ctrl+z ctrl+z ctrl+z ctrl+z".words() {
    tab.press(key)
  }

  tab.focus(focus)
  tab
}

// Presses the last of these keys with the others down, and has it repeat after each gap.
fn hold(tab: BrowserTab, keys: Str, repeats: Int, gap: Duration) {
  held = keys.replace("mod", "ctrl").split('+').list()
  for key in held { tab.key_down(key) }
  for _ in 0..repeats {
    if gap > 0s { wait(gap) }
    tab.key_repeat(held[held.size - 1])
  }

  for key in reverse held { tab.key_up(key) }
}

fn made_in(tab: BrowserTab) -> List<Text> { tab.texts(css("aside, #tempo, #in-view")) }

const chosen = css(".doll[aria-pressed=true]")
const slider = "Length of a bar"

// Space is left out, since it would need a speaker.
const holds: List<(Text, Text)> = commands[1..].map(command => (chosen, "{command.keys}"))
  + [(slider, "left"), (slider, "up"), ("Fatter", "enter"), ("Undo", "enter")]

// Repeats pile up like this behind a step that's slow to draw, and the player waits behind them.
test "whichever key is held, repeats that come before the page has drawn do no more than one press" {
  set_time_limit(2m)
  (focus, keys) = holds[each(0..holds.size)]
  (pressed, held) = (ready_to_hold("pressed", focus), ready_to_hold("held", focus))
  hold(pressed, keys, 0, 0s)
  hold(held, keys, 3, 0s)
  wait(1s)
  expect made_in(held) == made_in(pressed)
}

test "a key that repeats goes on stepping while it's held, and stops when it's let go" {
  set_time_limit(2m)
  (focus, keys) = each(
    (chosen, "mod+z"),
    (chosen, "mod+shift+z"),
    (chosen, "f"),
    (chosen, "t"),
    (chosen, "right"),
    (slider, "left"),
  )
  (pressed, held) = (ready_to_hold("pressed", focus), ready_to_hold("held", focus))
  for _ in 0..3 { hold(pressed, keys, 0, 0s) }
  hold(held, keys, 2, 200ms)
  wait(1s)
  expect made_in(held) == made_in(pressed)
}

test "Undo that's held for two seconds undoes many steps, and so does Redo" {
  set_time_limit(2m)
  tab = open_piece("2400_o")
  for step in 1..=20 { tab.type(slider, "{2400 + 100 * step}") }
  hold(tab, "mod+z", 60, 33ms)
  expect saved_in(tab) == "2400_o"
  hold(tab, "mod+shift+z", 60, 33ms)
  expect saved_in(tab) == "4400_o"
}

test "a held key that changes her acts once, however slowly it repeats" {
  keys = each("s", "w", "shift+right", "e")
  (pressed, held) = (ready_to_hold("pressed", chosen), ready_to_hold("held", chosen))
  hold(pressed, keys, 0, 0s)
  hold(held, keys, 3, 200ms)
  expect made_in(held) == made_in(pressed)
}
