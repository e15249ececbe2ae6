// What the workbench and the keys do to the chosen doll.
import widgets/toasts
import ./changes { Change, refusal_of }
import ./choosing
import ./doll { Girth }
import ./following { step_of }
import ./history
import ./studio

// Changes the chosen doll, or says why it can't.
pub fn make(change: Change) {
  (piece, chosen) = (studio.piece, studio.chosen)
  changed = changes.apply(piece, chosen, change) catch refusal {
    return toasts.show(refusal.reason)
  }

  choice = choosing.after_change(piece, chosen, change)
  history.commit(changed, step_of(piece, chosen, change), choice)
}

// This passes over girths that would be refused, as a drag does, unless there's none beyond them.
pub fn fatten(amount: Int) {
  var girth = Girth.of(studio.chosen_doll.girth + amount) else return
  while refusal_of(studio.piece, studio.chosen, :set_girth(girth)) is not none {
    girth = Girth.of(girth + amount) else break
  }

  make(:set_girth(girth))
}
