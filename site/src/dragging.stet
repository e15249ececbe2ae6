// A drag fattens or thins a doll, or slides the tempo. The stage shows what it does at once, and it
// becomes one step of the history when it's finished.
import ./changes
import ./doll { Girth, max_girth }
import ./history
import ./piece { BarMs, Piece, Place }
import ./studio

const pixels_per_girth = 26.0

// Where a pointer went down, with the doll that's there or the tempo that the slider asks for.
pub data Press { pointer: Int, x: F64, y: F64, doll: Place? = none, tempo: BarMs? = none }

// The browser follows a drag of the slider by itself, so only a doll's needs this.
data Drag {
  press: Press,
  girth_before: Girth,
  chosen_before: Place,
  subject_before: Place?,
  // The piece and the choice as the drag last left them.
  left_as: (Piece, Place),
}

var drag: Drag? = none

pub fn begin(press: Press) {
  if press.doll is some(place) {
    finish()
    (chosen_before, subject_before) = (studio.chosen, studio.subject)
    studio.choose(place)
    girth_before = studio.chosen_doll.girth
    @drag = Drag { press, girth_before, chosen_before, subject_before, left_as: on_stage() }
  }

  if press.tempo is some(tempo) { slide_to(tempo) }
}

pub fn slide_to(tempo: BarMs) { studio.try_out(studio.piece.at_tempo(tempo)) }

// Pulling her to the right fattens her, and to the left thins her.
pub fn pull(event: PointerEvent) {
  if @drag?.press.pointer != event.id { return }
  held = unless_overtaken() else return
  steps = ((event.client_x - held.press.x) / pixels_per_girth).round()
  girth = (F64(held.girth_before) + steps).to_int_clamped(1, max_girth)
  if girth == studio.chosen_doll.girth { return }

  // A girth that would be refused is passed over, since the drag may go on to one that isn't.
  studio.try_out(changes.apply(studio.piece, studio.chosen, :set_girth(girth))) catch _ {}
  @drag = Drag { ..held, left_as: on_stage() }
}

// Lets go of the doll, and keeps her new girth.
pub fn finish() {
  if @drag.take() is not none { history.commit_drag() }
}

// Lets go of the doll, and gives her back her girth. She stays chosen.
pub fn restore_girth() {
  if @drag.take() is not none { history.discard_drag() }
}

// Gives back whatever a drag has changed: the girth or the tempo, the choice and the close look.
pub fn restore_all() {
  if unless_overtaken() is some(held) {
    restore_girth()
    studio.choose(held.chosen_before)
    studio.look_at(held.subject_before)
  } else {
    history.discard_drag()
  }
}

// The drag, unless something else has changed the piece or the choice, which finishes it.
fn unless_overtaken() -> Drag? {
  if @drag?.left_as != on_stage() { finish() }
  @drag
}

fn on_stage() -> (Piece, Place) { (studio.piece, studio.chosen) }
