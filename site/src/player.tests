import test_tabs { css, wait }
import ./page_helpers { open_piece, saved_in }
import ./woodblock { Knock, Voice }

// Its clock jumps by 200 ms once it has run for `busy_at`, as it does for a page that's been busy.
type Listener { started: Moment? = none, busy_at: Duration? = none }

Listener is Speaker {
  fn switch_on(edit self, _voices: List<Voice>) -> Bool {
    @started = Clock.now()
    true
  }

  fn switch_off(edit self) { @started = none }

  fn now(self) -> F64 {
    running = Clock.now() - (@started else panic("it's off"))
    missed = if @busy_at is some(at) and running >= at { 200ms } else { 0ms }
    F64((running + missed).ms()) / 1000.0
  }

  fn latency(self) -> F64 { 0.2 }
  fn play(self, _knocks: List<Knock>) {}
}

// The listener goes by the test's clock, which only catches up with the page's as a wait ends.
fn listen(time: Duration) {
  for _ in 0..time.ms() / 50 { wait(50ms) }
}

fn played() -> List<Knock> { Speaker.play.calls.flat_map(call => call.args.knocks) }

// When each knock was heard, in seconds from the first beat.
fn heard() -> List<Text> {
  played().map(knock => (knock.time - lead_in).to_fixed(2)).sorted()
}

test "three plays against two, until it's stopped" with test_tabs, Speaker = Listener {} {
  tab = open_piece("3000_AB_A.oo_B.ooo")
  tab.click("Play")
  listen(3200ms)
  tab.click("Stop")
  listen(5s)
  expect heard() == ["0.00", "0.00", "1.00", "1.50", "2.00", "3.00", "3.00"]
  expect tab.count(css("#playhead")) == 0
}

test "a change is heard without stopping, even in a hidden tab"
    with test_tabs, Speaker = Listener {} {
  tab = open_piece("4000_o")
  tab.click("Play")
  listen(1500ms)
  tab.click("Open into 4")
  tab.hide()
  listen(2s)
  expect heard() == ["0.00", "2.00", "3.00"]
}

test "a rearrangement is heard without stopping" with test_tabs, Speaker = Listener {} {
  tab = open_piece("4000_A_A.o3o")
  tab.click("Play")
  listen(1500ms)
  for key in each("b", "down shift+right").words() { tab.press(key) }
  tab.hide()
  listen(2s)
  expect heard() == ["0.00", "1.00", "3.00"] and Speaker.switch_on.calls.size == 1
}

test "a paste is heard without stopping" with test_tabs, Speaker = Listener {} {
  tab = open_piece("4000_A_A.Bo_B.oo")
  tab.click("Play")
  listen(1500ms)
  for key in "down c right v".words() { tab.press(key) }
  tab.hide()
  listen(2s)
  expect heard() == ["0.00", "1.00", "2.00", "3.00"] and Speaker.switch_on.calls.size == 1
}

test "a buzz goes round twenty times in ten seconds, with all 1,029 hits in each"
    with test_tabs, Speaker = Listener {} {
  set_time_limit(2m)
  tab = open_piece("500_AAA_A.BBBBBBB_B.CCCCCCC_C.ooooooo")
  tab.click("Play")
  tab.hide()
  listen(10s)
  rounds = played().map(knock => ((knock.time - lead_in + 0.000_1) / 0.5).floor())
  for round in 0..20 { expect rounds.count(it => it == F64(round)) == 1029 }
}

// A hidden tab has only its timer. The busy spell starts at each point between two of its turns,
// and between two knocks.
test "a page that's busy for 200 ms drops no knock"
    with test_tabs, Speaker = Listener { busy_at: 1200ms + 10ms * each(0..19) } {
  tab = open_piece("1000_A_A.BBBB_B.oooo")
  tab.click("Play")
  tab.hide()
  for _ in 0..200 { wait(10ms) }
  times = played().map(knock => knock.time - lead_in).filter(time => 0.99 < time < 1.99)
  expect times.map(time => time.to_fixed(4))
    == List.filled_by(16, i => (1.0 + 0.0625 * F64(i)).to_fixed(4))
}

test "a held key has knocks sent further ahead, and none is sent twice or left out"
    with test_tabs, Speaker = Listener {} {
  tab = open_piece("1000_A_A.BBBB_B.oooo")
  tab.click("Play")
  listen(500ms)
  tab.key_down("a")
  sent = played().size
  tab.key_repeat("a")
  expect played().size >= sent + 2
  tab.key_up("a")
  listen(1s)
  expect heard()[..16] == List.filled_by(16, i => (0.0625 * F64(i)).to_fixed(2))
}

test "dolls hop and their thread shines as they knock" with test_tabs, Speaker = Listener {} {
  tab = open_piece("4000_AB_A.oooo_B.o3o")
  tab.resize(1412, 776)
  tab.click("Play")

  // After the lead-in and the latency, this is 50 ms past the second beat.
  listen(1350ms)
  expect tab.count(css(".sounding")) == 2 and tab.count(css(".sounding[aria-label$=' 2']")) == 2
  expect tab.attribute(css(".plucked"), "d") == "M272.0 289V589"
  expect tab.attribute(css("#playhead"), "x")?.to_float() is some(x) and 272.0 < x < 290.0
  listen(300ms)
  expect tab.count(css(".sounding")) == 0
}

test "a browser that has no sound says so, and doesn't play" with test_tabs, Speaker = Listener {} {
  tab = open_piece("2400_o")
  Speaker.switch_on.answer_next(false)
  tab.click("Play")
  expect tab.is_visible("This browser can't make sound.") and tab.is_visible("Play")
  expect heard().is_empty()
}

test "slowing down clears the warning, and can be undone" with test_tabs {
  tab = open_piece("1000_A_A.BBB_B.ooooooo")
  tab.type("Length of a bar", "1100")
  expect tab.texts(css("#tempo")) == ["1.1 s a bar"] and tab.count(css("#buzzes")) == 0
  tab.click("Undo")
  expect saved_in(tab) == "1000_A_A.BBB_B.ooooooo" and tab.count(css("#buzzes")) == 1
}

test "the browser's own speaker starts, stops and starts again" with test_tabs {
  tab = open_piece("1000_AB_A.oo_B.ooo")
  for _ in 0..2 {
    tab.click("Play")
    expect test_tabs.becomes_true(60s, () => tab.count(css("#playhead")) == 1)
    tab.click("Stop")
  }
}
