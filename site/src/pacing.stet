// Lets a held key step only as fast as the page can draw.

const quick_step_ms = 35.0
const longest_rest_ms = 300.0

// A held key makes its next step only after this time, on the clock of events and frames.
var ready_at = 0.0

// A held key's repeats are dropped until its last step is drawn. A separate press never is.
pub fn may_step(event: KeyEvent) -> Bool {
  if event.repeat and (let_page_draw.running or event.time_stamp <= @ready_at) { return false }
  let_page_draw(event.time_stamp)
  true
}

// The second frame can't begin until the first is drawn, and the player has a turn in each. A slow
// step leaves the browser more to paint after that, so it's given as long again. That doesn't go by
// a timer, which a held key could keep waiting too.
action let_page_draw(pressed_at: F64) {
  restart if running

  _ = await Window.next_frame()
  drawn_at = await Window.next_frame()
  @ready_at = drawn_at + (drawn_at - pressed_at - quick_step_ms).clamp(0.0, longest_rest_ms)
}
