// The piece that's being made, and the doll that's chosen.
import widgets/toasts
import ./changes { Change }
import ./piece { Piece, Place }
import ./score { Score }

pub var piece = Piece.one_doll()
pub var chosen = Place { family: 0 }

pub live score = Score(@piece)
pub live chosen_doll = @piece.doll_at(@chosen) else panic("the chosen doll is in the piece")

pub fn choose(place: Place) {
  if @piece.doll_at(place) is not none { @chosen = place }
}

// Changes the chosen doll, or says why it can't.
pub fn make(change: Change) {
  @piece = changes.apply(@piece, @chosen, change) catch refusal {
    return toasts.show(refusal.reason)
  }
}
