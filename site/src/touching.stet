// A finger or a pen may be about to scroll or pinch. So its press waits here until it has turned
// out to be a tap or a sideways drag, and a drag is given back if it becomes a pinch after all.
import browser
import ./dragging { Press }
import ./piece { BarMs, Place }

// A finger that has gone this many pixels, more sideways than up or down, is dragging.
const least_drag = 12.0

// What the fingers are doing. A mouse leaves them `idle`.
pub type Fingers = idle | undecided(Press) | sideways | scroll_or_pinch

pub var fingers = Fingers.idle

// A second finger may land anywhere, so this listens to the whole page, ahead of its handlers.
task watch_fingers {
  document.on_pointerdown(event => land(event), capture: true)
  document.on_pointermove(event => stray(event), capture: true)
  document.on_pointerup(_ => lift(), capture: true)
  document.on_pointercancel(_ => yield_to_browser(), capture: true)

  // The slider goes on following a finger that the browser has taken over, until it's lifted.
  document.on_touchend(event => if event.touches.is_empty() { @fingers = :idle })
  document.on_keydown(_ => if @fingers is :scroll_or_pinch { @fingers = :idle }, capture: true)
}

// These two say what an undecided finger has landed on.
pub fn wait_with_doll(place: Place) {
  if edit @fingers is :undecided(press) { press.doll = place }
}

pub fn wait_with_tempo(tempo: BarMs) {
  if edit @fingers is :undecided(press) { press.tempo = tempo }
}

fn land(event: browser.PointerEvent) {
  if not event.is_primary { return yield_to_browser() }
  @fingers = if event.pointer_type == "mouse" {
    :idle
  } else {
    :undecided(Press { pointer: event.pointer_id, x: event.client_x, y: event.client_y })
  }
}

fn stray(event: browser.PointerEvent) {
  :undecided(press) = @fingers else return
  (across, down) = ((event.client_x - press.x).abs(), (event.client_y - press.y).abs())
  if event.pointer_id != press.pointer or across < least_drag or across <= down { return }
  @fingers = :sideways
  dragging.begin(press)
}

// A tap on a doll needs nothing here, since it ends in a click.
fn lift() {
  if @fingers is :undecided(press) and press.tempo is some(tempo) { dragging.slide_to(tempo) }
  if @fingers is not :scroll_or_pinch { @fingers = :idle }
}

fn yield_to_browser() {
  if @fingers is :sideways { dragging.restore_all() }
  if @fingers is not :idle { @fingers = :scroll_or_pinch }
}
