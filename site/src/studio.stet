// What's on the stage: the piece, the doll who's chosen, and the one who's looked at closely.
import ./choosing
import ./following { Step }
import ./piece { Piece, Place }
import ./saving
import ./score { Score }
import ./timeline { timed_at }

pub var piece = saving.saved_piece()
pub var chosen = choosing.first_doll

// The doll whose time fills the stage, in a close look.
pub var subject: Place? = none

pub live score = Score(@piece)

pub live chosen_timed =
  timed_at(@score.dolls, @chosen) else panic("the chosen doll is in the piece")

pub live chosen_doll = @chosen_timed.doll
pub live echoes = @score.echoes_of(@piece, @chosen)

pub live subject_span = if @subject is some(place) {
  timed_at(@score.dolls, place)?.span
} else {
  none
}

pub fn choose(place: Place) { @chosen = @piece.nearest_place(place) }

pub fn look_at(place: Place?) { @subject = place }

// Every piece comes to the stage this way, so that a close look always follows its doll. It isn't
// saved, and can't be undone, until history.stet makes it a step.
pub fn show(next: Piece, step: Step, choice: Place) {
  loses_family = next.families.size < @piece.families.size
  if @subject is some(place) { @subject = step.destination(@piece, place) }
  @piece = next
  choose(choice)
  if loses_family and @subject_span is some(window) {
    choose(choosing.in_sight(@score.dolls, @chosen_timed, window))
  }
}

// Shows and plays a piece in the middle of a drag, which moves no doll from her place.
pub fn try_out(tried: Piece) { show(tried, :in_place, @chosen) }
