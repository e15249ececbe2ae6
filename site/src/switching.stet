// The ways that another piece takes the stage: a pick from the menu, a link or another tab's save.
import ./choosing
import ./history
import ./link
import ./piece { Piece }
import ./saving
import ./studio

// Goes on to an example, a kept piece or a fresh start.
pub fn pick(other: Piece) {
  history.commit_drag()

  // Picking the piece that's on the stage saves nothing, but it still counts as giving way.
  if other == studio.piece { saving.give_way(other, :switch) }
  history.commit(other, :switch, choosing.first_doll)
}

// A piece from a link isn't saved over the person's own until they change it.
task open_link {
  restart on link.text

  linked = link.piece else return
  is_new = linked != studio.piece
  studio.show(linked, :switch, studio.chosen)
  if is_new { history.record(:switch) }
}

// A linked piece stays on the stage, and Undo leads from it to the other tab's.
task follow_other_tabs {
  run while saving.saves_by_other_tabs > 0
  restart on saving.saves_by_other_tabs

  saved = saving.saved_piece()
  history.start_from(saved)
  if link.piece is not none { return history.record(:switch) }
  saving.accept_other_save(studio.piece)
  studio.show(saved, :switch, studio.chosen)
}
