// Keeps someone's own pieces after they've given way to an example, a link or a fresh start.
import json { Json }
import storage
import widgets/toasts
import ./examples { Example }
import ./kept { Kept, Name, next_number, renumbered, with_listed }
import ./notation
import ./piece { Piece }

// A browser has no lock on its storage, so each piece has a key of its own. Then no tab's save can
// undo what another did to a different piece.
const key_prefix = "kept/"

// Earlier versions of the page kept all the pieces in this one list, which is now only read.
data Cupboard { texts: List<Text> = [] }
Cupboard is Json

live old_list = storage.slot("earlier-pieces", Cupboard {}, area: :unsent)
live other_tabs = storage.watch(key_prefix, on.outside_change: read_again())
var stored = read_stored()
live all = with_listed(@stored, @old_list.value.texts)

// The newest is first.
pub live pieces: List<(Kept, Piece)> = @all
  .filter(it => not it.is_deleted)
  .sorted_by(it => -it.number)
  .filter_map(it => notation.parse(it.text).map(piece => (it, piece)))

// These have given way, but there's been no room to keep them yet. The oldest is first.
var waiting: List<Piece> = []

task keep_numbers_apart {
  restart on @all

  read_again()
  if renumbered(@all) is some(moved) { store(moved) }
}

pub fn put_away(piece: Piece) {
  if @waiting.has(piece) { return }
  @waiting.push(piece)
  keep_waiting()
  if @waiting.has(piece) { report_no_room() }
}

// Keeps each waiting piece that there's now room for.
pub fn keep_waiting() { @waiting = @waiting.filter(piece => not try_to_keep(piece)) }

pub fn is_waiting(piece: Piece) -> Bool { @waiting.has(piece) }

// A piece that's taken back on the stage needs no copy, until it next gives way.
pub fn take_back(piece: Piece) { @waiting.retain(it => it != piece) }

// Returns false if it needs a copy, and there's no room for one.
fn try_to_keep(piece: Piece) -> Bool {
  read_again()
  if is_ready_made(piece) or @pieces.any(it => it.1 == piece) { return true }
  is_stored = try_to_store(Kept(next_number(@all), notation.write(piece)))
  if is_stored { toasts.show("A copy of your piece is kept under Examples.") }
  is_stored
}

pub fn rename(id: Str, name: Name) {
  found = find(id) else return toasts.show("That piece has been deleted in another tab.")
  store(Kept { ..found, name })
}

pub fn delete(id: Str) {
  found = find(id) else return
  store(Kept { ..found, name: "", is_deleted: true })
}

fn find(id: Str) -> Kept? {
  read_again()
  @all.first_where(it => it.id == id and not it.is_deleted)
}

fn is_ready_made(piece: Piece) -> Bool {
  piece == Piece.one_doll() or Example.all.any(example => example.piece() == piece)
}

fn store(changed: Kept) {
  if not try_to_store(changed) { report_no_room() }
}

fn report_no_room() {
  toasts.show("This browser couldn't save that.", kind: :error)
}

fn try_to_store(changed: Kept) -> Bool {
  is_stored = Storage.set(:unsent, key_prefix + changed.id, json.encode(changed))
  read_again()
  is_stored
}

// A tab that was asleep hasn't heard of the others' saves, so every change starts with this.
fn read_again() {
  @old_list.read_again()
  @stored = read_stored()
}

fn read_stored() -> List<Kept> {
  Storage.keys(:unsent)
    .filter(key => key.starts_with(key_prefix))
    .filter_map(key => json.try_decode<Kept>(try Storage.get(:unsent, key)))
}
