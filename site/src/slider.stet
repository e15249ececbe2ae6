// The tempo's slider, under a mouse, a finger or the keys.
import ./dragging
import ./history
import ./pacing
import ./piece { BarMs, longest_bar, shortest_bar }
import ./player
import ./studio
import ./touching

pub view Slider() {
  <input
    type="range"
    aria-label="Length of a bar"
    min={shortest_bar}
    max={longest_bar}
    step="100"
    value={studio.piece.bar_ms}
    on.input={ask_for(value)}
    on.change={history.commit_drag()}
    on.keydown={press_key(event)}
    on.pointercancel={history.commit_drag()}
    on.pointerup={history.commit_drag()}
  />
}

// The browser moves it as soon as a finger lands, though that may be about to scroll.
fn ask_for(tempo: BarMs) {
  match touching.fingers {
    :idle | :sideways => dragging.slide_to(tempo)
    :undecided(_) => touching.wait_with_tempo(tempo)
    :scroll_or_pinch => {}
  }
}

// It keeps these keys from the shortcuts, and the browser moves it by them.
fn press_key(event: KeyEvent) {
  if not event.key.starts_with("Arrow") and not event.key.starts_with("Page") { return }
  event.stop_propagation()
  player.keep_ahead_of(event)
  if not pacing.may_step(event) { event.prevent_default() }
}
