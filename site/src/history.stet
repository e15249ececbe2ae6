// The steps that Undo and Redo go through. The piece is saved whenever one is taken.
import extra/undo
import ./choosing
import ./following { Step }
import ./piece { Piece, Place }
import ./saving { Cause }
import ./studio

// A piece in the history, and the step that led to it from the one before.
data Version { piece: Piece, step: Step }

// The stage shows this piece, except in the middle of a drag.
var present = Version { piece: studio.piece, step: :switch }
var others = undo.History<Version>.new()

pub live can_undo = @others.can_undo()
pub live can_redo = @others.can_redo()

// Puts `next` on the stage, as one step to undo, or none if it's there already.
pub fn commit(next: Piece, step: Step, choice: Place) {
  commit_drag()
  studio.show(next, step, choice)
  commit_shown(step)
}

// A drag only shows its pieces. This makes all that it has done so far one step.
pub fn commit_drag() { commit_shown(:in_place) }

// This shows the piece as it was before the drag, and leaves no step.
pub fn discard_drag() {
  if studio.piece != @present.piece { studio.try_out(@present.piece) }
}

fn commit_shown(step: Step) {
  if studio.piece == @present.piece { return }
  saving.save(@present.piece, studio.piece, cause_of(step))
  record(step)
}

// Adds the step that led to the piece on the stage, and doesn't save it.
pub fn record(step: Step) {
  @others.record(replace(edit @present, Version { piece: studio.piece, step }))
}

// Forgets every step, and begins again from this piece.
pub fn start_from(piece: Piece) {
  @others.clear()
  @present = Version { piece, step: :switch }
}

pub fn step_back() {
  commit_drag()
  Version { piece: was, step } = @present
  if not @others.undo(edit @present) { return }
  studio.show(@present.piece, step.opposite(), choosing.after_undo(was, studio.chosen, step))
  saving.save(was, @present.piece, if step is :switch { :undone_switch } else { :change })
}

pub fn step_forward() {
  commit_drag()
  was = @present.piece
  if not @others.redo(edit @present) { return }
  Version { piece: now, step } = @present
  studio.show(now, step, choosing.after_redo(was, studio.chosen, step))
  saving.save(was, now, cause_of(step))
}

fn cause_of(step: Step) -> Cause {
  if step is :switch { :switch } else { :change }
}
