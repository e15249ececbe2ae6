// Dragging a doll to the right fattens her, and to the left thins her.
import ./doll { Girth, max_girth }
import ./piece { Place }
import ./studio

const pixels_per_girth = 26.0

data Grip { pointer: Int, x: F64, girth: Girth }

var grip: Grip? = none

pub fn take_hold(place: Place, event: PointerEvent) {
  if event.button != 0 { return }
  let_go()
  studio.choose(place)
  @grip = Grip { pointer: event.id, x: event.client_x, girth: studio.chosen_doll.girth }
}

pub fn pull(event: PointerEvent) {
  held = @grip else return
  if event.id != held.pointer { return }
  steps = ((event.client_x - held.x) / pixels_per_girth).round()
  girth = (F64(held.girth) + steps).to_int_clamped(1, max_girth)
  if girth != studio.chosen_doll.girth { studio.try_girth(girth) }
}

pub fn let_go() {
  if @grip.take() is not none { studio.settle() }
}

pub fn cancel() {
  if @grip.take() is not none { studio.abandon() }
}
