// The piece that's being made, its history, the doll that's chosen and the one that's copied.
import json
import router
import storage
import extra/undo
import widgets/toasts
import ./changes { Change }
import ./choosing
import ./cupboard
import ./following { Step, step_of, step_of_paste }
import ./notation
import ./pasting { Copied, copy_of }
import ./piece { BarMs, Piece, Place }
import ./score { Score }
import ./timeline { timed_at }
import ./words
import ./doll { Girth }

// A piece in the history, and the step that led to it from the one before.
data Version { piece: Piece, step: Step }

// Only the area `:unsent` outlasts a browser that's killed.
live saved = storage.slot(
  "piece",
  "",
  from_text: read_save,
  area: :unsent,
  on.outside_change: follow_other_tab(),
)

// This is where earlier versions of the page saved. It stands in until the first save by this one.
live old_save = storage.slot("piece", "")

pub var piece = saved_piece()
pub var chosen = choosing.first_doll

// The doll whose time fills the stage, in a close look.
pub var subject: Place? = none

var history = undo.History<Version>.new()
var last_step = Step.switch
var copied: Copied? = none

// The piece as it was when a drag began, for as long as that lasts.
var before_trial: Piece? = none

// The saved piece has given way and couldn't be kept, so the one on the stage isn't being saved.
pub var is_held_back = false

pub live score = Score(@piece)

pub live chosen_timed =
  timed_at(@score.dolls, @chosen) else panic("the chosen doll is in the piece")

pub live chosen_doll = @chosen_timed.doll
pub live echoes = @score.echoes_of(@piece, @chosen)

pub live subject_span = if @subject is some(place) {
  timed_at(@score.dolls, place)?.span
} else {
  none
}

pub live can_undo = @history.can_undo()
pub live can_redo = @history.can_redo()
pub live can_paste = @copied is not none
live linked_text = router.query("piece")
live linked_piece = notation.parse(@linked_text else "")

// A piece from a link isn't saved over the person's own until they change it.
task open_link {
  restart on @linked_text

  if @linked_text is none { return }
  linked = @linked_piece else return toasts.show("That link's rhythm can't be read.")
  if linked != @piece { record(@piece, :switch) }
  show(linked, :switch, @chosen)
}

task report_unreadable_save {
  run while @saved.is_unreadable

  toasts.show("Your saved rhythm can't be read.", kind: :error)
}

// Before it saves over a text that this refuses, the slot copies that to "piece.unread".
fn read_save(stored: Str) -> Text? {
  text = try json.try_decode<Text>(stored)
  if notation.parse(text) is none { none } else { text }
}

fn saved_piece() -> Piece {
  notation.parse(@saved.found else @old_save.value) else Piece.one_doll()
}

fn follow_other_tab() {
  @before_trial = none
  @history.clear()
  if @linked_piece is not none { return record(saved_piece(), :switch) }
  if @is_held_back { give_way() }
  @is_held_back = false
  show(saved_piece(), :switch, @chosen)
}

pub fn choose(place: Place) { @chosen = @piece.nearest_place(place) }

pub fn look_at(place: Place?) { @subject = place }

// Changes the chosen doll, or says why it can't.
pub fn make(change: Change) {
  changed = changes.apply(@piece, @chosen, change) catch refusal {
    return toasts.show(refusal.reason)
  }

  commit(changed, step_of(@piece, @chosen, change), choosing.after_change(@piece, @chosen, change))
}

// This passes over girths that would be refused, as a drag does, unless there's none beyond them.
pub fn fatten(step: Int) {
  var girth = Girth.of(@chosen_doll.girth + step) else return
  while changes.refusal_of(@piece, @chosen, :set_girth(girth)) is not none {
    girth = Girth.of(girth + step) else break
  }

  make(:set_girth(girth))
}

pub fn copy_chosen() {
  @copied = copy_of(@piece, @chosen)

  // It's brief, since on a phone it may cover Paste.
  toasts.show("Copied {words.place_name(@chosen)}.", kind: :success, duration: 2s)
}

// Puts the copy in place of the chosen doll, or says why it can't.
pub fn paste() {
  if edit @copied is some(her) {
    changed = pasting.paste(@piece, @chosen, edit her) catch refusal {
      return toasts.show(refusal.reason)
    }

    commit(changed, step_of_paste(@piece, changed, @chosen), @chosen)
  }
}

// Goes on to a piece that isn't made from this one.
pub fn switch_to(other: Piece) {
  settle()
  give_way()
  commit(other, :switch, choosing.first_doll)
}

// Puts the person's own piece away. That's the one on the stage, unless it came from a link.
fn give_way() {
  cupboard.put_away(if @linked_piece is none { @piece } else { saved_piece() })
}

// Makes this the piece, as one step to undo.
fn commit(changed: Piece, step: Step, choice: Place) {
  settle()
  @before_trial = @piece
  show(changed, step, choice)
  settle(step: step)
}

// Shows and plays a piece in the middle of a drag. The whole drag is one step, once it's settled.
fn try_out(tried: Piece) {
  if @before_trial is none { @before_trial = @piece }
  show(tried, :in_place, @chosen)
}

pub fn try_tempo(bar_ms: BarMs) { try_out(@piece.at_tempo(bar_ms)) }

// A girth that would be refused is passed over, since the drag may go on to one that isn't.
pub fn try_girth(girth: Girth) {
  try_out(changes.apply(@piece, @chosen, :set_girth(girth))) catch _ {}
}

pub fn abandon() {
  if @before_trial.take() is some(before) { show(before, :in_place, @chosen) }
}

pub fn settle(step: Step = :in_place) {
  before = @before_trial.take() else return
  if before == @piece { return }
  record(before, step)
  save()
}

fn record(before: Piece, step: Step) {
  @history.record(Version { piece: before, step: @last_step })
  @last_step = step
}

pub fn step_back() {
  settle()
  var earlier = Version { piece: @piece, step: @last_step }
  if not @history.undo(edit earlier) { return }
  undone = replace(edit @last_step, earlier.step)
  show(earlier.piece, undone.opposite(), choosing.after_undo(@piece, @chosen, undone))
  save(is_taken_back: undone is :switch)
}

pub fn step_forward() {
  settle()
  var later = Version { piece: @piece, step: @last_step }
  if not @history.redo(edit later) { return }
  if later.step is :switch { give_way() }
  @last_step = later.step
  show(later.piece, later.step, choosing.after_redo(@piece, @chosen, later.step))
  save()
}

// `is_taken_back` means that the piece had given way, and that Undo has just brought it back.
fn save(is_taken_back: Bool = false) {
  if @linked_piece is not none { give_way() }
  if is_taken_back { cupboard.take_back(@piece) }
  cupboard.keep_waiting()
  @is_held_back = cupboard.is_waiting(saved_piece())
  if not @is_held_back { @saved.set(notation.write(@piece)) }

  // The link goes even so, for a reload to show the saved piece.
  if @linked_text is not none { router.replace("?") }
}

// Every piece comes to the stage this way, so that a close look always follows its doll.
fn show(next: Piece, step: Step, choice: Place) {
  loses_family = next.families.size < @piece.families.size
  if @subject is some(place) { @subject = step.destination(@piece, place) }
  @piece = next
  choose(choice)
  if loses_family and @subject_span is some(window) {
    choose(choosing.in_sight(@score.dolls, @chosen_timed, window))
  }
}
