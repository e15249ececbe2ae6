// A finger or a pen may be about to scroll or pinch. So it changes nothing until it has turned out
// to be a tap or a sideways drag, and a drag is taken back if it becomes a pinch after all.
import browser
import ./dragging
import ./history
import ./piece { BarMs, Place }
import ./studio

// A finger that has gone this many pixels, more sideways than up or down, is dragging.
const least_drag = 12.0

// It has the doll that it landed on, or the tempo that the slider asks for there.
data Landing { pointer: Int, x: F64, y: F64, doll: Place? = none, tempo: BarMs? = none }

type Gesture = idle | undecided(Landing) | sideways | scroll_or_pinch

var gesture = Gesture.idle

// A second finger may land anywhere, so this listens to the whole page, ahead of its handlers.
task watch_fingers {
  document.on_pointerdown(event => land(event), capture: true)
  document.on_pointermove(event => stray(event), capture: true)
  document.on_pointerup(_ => lift(), capture: true)
  document.on_pointercancel(_ => give_up(), capture: true)

  // The slider goes on following a finger that the browser has taken over, until it's lifted.
  document.on_touchend(event => if event.touches.is_empty() { @gesture = :idle })
  document.on_keydown(_ => if @gesture is :scroll_or_pinch { @gesture = :idle }, capture: true)
}

pub fn press_doll(place: Place, event: PointerEvent) {
  if not event.touch and not event.pen { return dragging.take_hold(place, event) }
  if edit @gesture is :undecided(landing) { landing.doll = place }
}

pub fn slide_to(tempo: BarMs) {
  match edit @gesture {
    :undecided(landing) => landing.tempo = tempo
    :idle | :sideways => try_tempo(tempo)
    :scroll_or_pinch => {}
  }
}

fn land(event: browser.PointerEvent) {
  if not event.is_primary { return give_up() }
  @gesture = if event.pointer_type == "mouse" {
    :idle
  } else {
    :undecided(Landing { pointer: event.pointer_id, x: event.client_x, y: event.client_y })
  }
}

fn stray(event: browser.PointerEvent) {
  :undecided(landing) = @gesture else return
  (across, down) = ((event.client_x - landing.x).abs(), (event.client_y - landing.y).abs())
  if event.pointer_id != landing.pointer or across < least_drag or across <= down { return }
  @gesture = :sideways
  if landing.doll is some(place) { dragging.grasp(place, landing.pointer, landing.x) }
  if landing.tempo is some(tempo) { try_tempo(tempo) }
}

// A tap on a doll needs nothing here, since it ends in a click.
fn lift() {
  if @gesture is :undecided(landing) and landing.tempo is some(tempo) { try_tempo(tempo) }
  if @gesture is not :scroll_or_pinch { @gesture = :idle }
}

fn give_up() {
  if @gesture is :sideways {
    dragging.take_back()
    history.discard_drag()
  }

  if @gesture is not :idle { @gesture = :scroll_or_pinch }
}

fn try_tempo(tempo: BarMs) { studio.try_out(studio.piece.at_tempo(tempo)) }
