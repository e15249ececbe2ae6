// Dragging a doll to the right fattens her, and to the left thins her.
import ./changes
import ./doll { Girth, max_girth }
import ./history
import ./piece { Piece, Place }
import ./studio

const pixels_per_girth = 26.0

// `left_as` is the piece and the choice as the drag last left them. If anything else changes
// either, the drag is over. `chosen` and `subject` are the choice and the close look from before
// it.
data Grip {
  pointer: Int,
  x: F64,
  girth: Girth,
  left_as: (Piece, Place),
  chosen: Place,
  subject: Place?,
}

var grip: Grip? = none

pub fn take_hold(place: Place, event: PointerEvent) {
  if event.button == 0 { grasp(place, event.id, event.client_x) }
}

pub fn grasp(place: Place, pointer: Int, x: F64) {
  let_go()
  (chosen, subject) = (studio.chosen, studio.subject)
  studio.choose(place)
  @grip = Grip {
    pointer,
    x,
    girth: studio.chosen_doll.girth,
    left_as: (studio.piece, studio.chosen),
    chosen,
    subject,
  }
}

pub fn pull(event: PointerEvent) {
  held = @grip else return
  if event.id != held.pointer { return }
  if held.left_as != (studio.piece, studio.chosen) { return let_go() }
  steps = ((event.client_x - held.x) / pixels_per_girth).round()
  girth = (F64(held.girth) + steps).to_int_clamped(1, max_girth)
  if girth == studio.chosen_doll.girth { return }

  // A girth that would be refused is passed over, since the drag may go on to one that isn't.
  studio.try_out(changes.apply(studio.piece, studio.chosen, :set_girth(girth))) catch _ {}
  @grip = Grip { ..held, left_as: (studio.piece, studio.chosen) }
}

pub fn let_go() {
  if @grip.take() is not none { history.commit_drag() }
}

pub fn cancel() {
  if @grip.take() is not none { history.discard_drag() }
}

// Where `cancel` leaves her chosen, this puts back the choice and the close look too.
pub fn take_back() {
  held = @grip else return
  if held.left_as != (studio.piece, studio.chosen) { return let_go() }
  cancel()
  studio.choose(held.chosen)
  studio.look_at(held.subject)
}
