// Saves the piece in the browser, and says when one is put away.
import json
import storage
import widgets/toasts
import ./cupboard
import ./link
import ./notation
import ./piece { Piece }

// Why one piece takes another's place on the stage. Redo has the cause of the step that it repeats.
pub type Cause = change | switch | undone_switch | other_tab

// Only the area `:unsent` outlasts a browser that's killed.
live saved = storage.slot(
  "piece",
  "",
  from_text: read_save,
  area: :unsent,
  on.outside_change: @saves_by_other_tabs += 1,
)

// This is where earlier versions of the page saved. It stands in until the first save by this one.
live old_save = storage.slot("piece", "")

pub var saves_by_other_tabs = 0

// The saved piece has given way and couldn't be kept, so the one on the stage isn't being saved.
pub var is_held_back = false

task report_unreadable_save {
  run while @saved.is_unreadable

  toasts.show("Your saved rhythm can't be read.", kind: :error)
}

// Before it saves over a text that this refuses, the slot copies that to "piece.unread".
fn read_save(stored: Str) -> Text? {
  text = try json.try_decode<Text>(stored)
  if notation.parse(text) is none { none } else { text }
}

pub fn saved_piece() -> Piece {
  notation.parse(@saved.found else @old_save.value) else Piece.one_doll()
}

// This alone says when a piece is put away, and which. `shown` is the one that leaves the stage.
pub fn give_way(shown: Piece, cause: Cause) {
  match cause {
    // A linked piece isn't the person's own. Theirs is the saved one, which it's about to replace.
    _ if link.piece is not none => cupboard.put_away(saved_piece())
    :switch => cupboard.put_away(shown)
    :other_tab if @is_held_back => cupboard.put_away(shown)
    :other_tab | :change | :undone_switch => {}
  }
}

// Saves `now` in place of `was`, unless that would lose a piece that there's no room to keep.
pub fn save(was: Piece, now: Piece, cause: Cause) {
  give_way(was, cause)
  if cause is :undone_switch { cupboard.take_back(now) }
  cupboard.keep_waiting()
  @is_held_back = cupboard.is_waiting(saved_piece())
  if not @is_held_back { @saved.set(notation.write(now)) }

  // The link goes even so, for a reload to show the saved piece.
  link.forget()
}

// Another tab's save takes the place of `shown`, so there's nothing left to hold back.
pub fn accept_other_save(shown: Piece) {
  give_way(shown, :other_tab)
  @is_held_back = false
}
