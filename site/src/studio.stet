// The piece that's being made, its history, the doll that's chosen and the one that's copied.
import extra/undo
import widgets/toasts
import ./changes { Change }
import ./choosing
import ./following { Step, step_of, step_of_paste }
import ./link
import ./pasting { Copied, copy_of }
import ./piece { BarMs, Piece, Place }
import ./saving
import ./score { Score }
import ./timeline { timed_at }
import ./words
import ./doll { Girth }

// A piece in the history, and the step that led to it from the one before.
data Version { piece: Piece, step: Step }

pub var piece = saving.saved_piece()
pub var chosen = choosing.first_doll

// The doll whose time fills the stage, in a close look.
pub var subject: Place? = none

var history = undo.History<Version>.new()
var last_step = Step.switch
var copied: Copied? = none

// The piece as it was when a drag began, for as long as that lasts.
var before_trial: Piece? = none

pub live score = Score(@piece)

pub live chosen_timed =
  timed_at(@score.dolls, @chosen) else panic("the chosen doll is in the piece")

pub live chosen_doll = @chosen_timed.doll
pub live echoes = @score.echoes_of(@piece, @chosen)

pub live subject_span = if @subject is some(place) {
  timed_at(@score.dolls, place)?.span
} else {
  none
}

pub live can_undo = @history.can_undo()
pub live can_redo = @history.can_redo()
pub live can_paste = @copied is not none

// A piece from a link isn't saved over the person's own until they change it.
task open_link {
  restart on link.text

  linked = link.piece else return
  if linked != @piece { record(@piece, :switch) }
  show(linked, :switch, @chosen)
}

task follow_other_tabs {
  run while saving.saves_by_other_tabs > 0
  restart on saving.saves_by_other_tabs

  @before_trial = none
  @history.clear()
  if link.piece is not none { return record(saving.saved_piece(), :switch) }
  saving.accept_other_save(@piece)
  show(saving.saved_piece(), :switch, @chosen)
}

pub fn choose(place: Place) { @chosen = @piece.nearest_place(place) }

pub fn look_at(place: Place?) { @subject = place }

// Changes the chosen doll, or says why it can't.
pub fn make(change: Change) {
  changed = changes.apply(@piece, @chosen, change) catch refusal {
    return toasts.show(refusal.reason)
  }

  commit(changed, step_of(@piece, @chosen, change), choosing.after_change(@piece, @chosen, change))
}

// This passes over girths that would be refused, as a drag does, unless there's none beyond them.
pub fn fatten(step: Int) {
  var girth = Girth.of(@chosen_doll.girth + step) else return
  while changes.refusal_of(@piece, @chosen, :set_girth(girth)) is not none {
    girth = Girth.of(girth + step) else break
  }

  make(:set_girth(girth))
}

pub fn copy_chosen() {
  @copied = copy_of(@piece, @chosen)

  // It's brief, since on a phone it may cover Paste.
  toasts.show("Copied {words.place_name(@chosen)}.", kind: :success, duration: 2s)
}

// Puts the copy in place of the chosen doll, or says why it can't.
pub fn paste() {
  if edit @copied is some(her) {
    changed = pasting.paste(@piece, @chosen, edit her) catch refusal {
      return toasts.show(refusal.reason)
    }

    commit(changed, step_of_paste(@piece, changed, @chosen), @chosen)
  }
}

// Goes on to a piece that isn't made from this one.
pub fn switch_to(other: Piece) {
  settle()
  if other == @piece { saving.give_way(other, :switch) }
  commit(other, :switch, choosing.first_doll)
}

// Makes this the piece, as one step to undo.
fn commit(changed: Piece, step: Step, choice: Place) {
  settle()
  @before_trial = @piece
  show(changed, step, choice)
  settle(step: step)
}

// Shows and plays a piece in the middle of a drag. The whole drag is one step, once it's settled.
fn try_out(tried: Piece) {
  if @before_trial is none { @before_trial = @piece }
  show(tried, :in_place, @chosen)
}

pub fn try_tempo(bar_ms: BarMs) { try_out(@piece.at_tempo(bar_ms)) }

// A girth that would be refused is passed over, since the drag may go on to one that isn't.
pub fn try_girth(girth: Girth) {
  try_out(changes.apply(@piece, @chosen, :set_girth(girth))) catch _ {}
}

pub fn abandon() {
  if @before_trial.take() is some(before) { show(before, :in_place, @chosen) }
}

pub fn settle(step: Step = :in_place) {
  before = @before_trial.take() else return
  if before == @piece { return }
  record(before, step)
  saving.save(before, @piece, if step is :switch { :switch } else { :change })
}

fn record(before: Piece, step: Step) {
  @history.record(Version { piece: before, step: @last_step })
  @last_step = step
}

pub fn step_back() {
  settle()
  var earlier = Version { piece: @piece, step: @last_step }
  if not @history.undo(edit earlier) { return }
  was = @piece
  undone = replace(edit @last_step, earlier.step)
  show(earlier.piece, undone.opposite(), choosing.after_undo(@piece, @chosen, undone))
  saving.save(was, @piece, if undone is :switch { :undone_switch } else { :change })
}

pub fn step_forward() {
  settle()
  var later = Version { piece: @piece, step: @last_step }
  if not @history.redo(edit later) { return }
  was = @piece
  @last_step = later.step
  show(later.piece, later.step, choosing.after_redo(@piece, @chosen, later.step))
  saving.save(was, @piece, if later.step is :switch { :switch } else { :change })
}

// Every piece comes to the stage this way, so that a close look always follows its doll.
fn show(next: Piece, step: Step, choice: Place) {
  loses_family = next.families.size < @piece.families.size
  if @subject is some(place) { @subject = step.destination(@piece, place) }
  @piece = next
  choose(choice)
  if loses_family and @subject_span is some(window) {
    choose(choosing.in_sight(@score.dolls, @chosen_timed, window))
  }
}
