// Dragging a doll to the right fattens her, and to the left thins her.
import ./doll { Girth, max_girth }
import ./piece { Piece, Place }
import ./studio

const pixels_per_girth = 26.0

// `left_as` is the piece and the choice as the drag last left them. If anything else changes
// either, the drag is over.
data Grip { pointer: Int, x: F64, girth: Girth, left_as: (Piece, Place) }

var grip: Grip? = none

pub fn take_hold(place: Place, event: PointerEvent) {
  if event.button != 0 { return }
  let_go()
  studio.choose(place)
  @grip = Grip {
    pointer: event.id,
    x: event.client_x,
    girth: studio.chosen_doll.girth,
    left_as: (studio.piece, studio.chosen),
  }
}

pub fn pull(event: PointerEvent) {
  held = @grip else return
  if event.id != held.pointer { return }
  if held.left_as != (studio.piece, studio.chosen) { return let_go() }
  steps = ((event.client_x - held.x) / pixels_per_girth).round()
  girth = (F64(held.girth) + steps).to_int_clamped(1, max_girth)
  if girth == studio.chosen_doll.girth { return }
  studio.try_girth(girth)
  @grip = Grip { ..held, left_as: (studio.piece, studio.chosen) }
}

pub fn let_go() {
  if @grip.take() is not none { studio.settle() }
}

pub fn cancel() {
  if @grip.take() is not none { studio.abandon() }
}
