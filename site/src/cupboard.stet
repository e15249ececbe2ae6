// Keeps someone's own pieces after they've given way to an example, a link or a fresh start.
import json { Json }
import storage
import widgets/toasts
import ./examples { Example }
import ./notation
import ./piece { Piece }

// The pieces are kept as text, so that one which can't be read doesn't cost the others.
data Cupboard { texts: List<Text> = [] }
Cupboard is Json

live cupboard = storage.slot("earlier-pieces", Cupboard {}, area: :unsent)

// The oldest is first. None is ever taken out, since Undo can't be relied on to put it back.
pub live pieces = @cupboard.value.texts.filter_map(text => notation.parse(text))

pub fn put_away(piece: Piece) {
  if is_ready_made(piece) or @pieces.has(piece) { return }
  text = notation.write(piece)
  @cupboard.change(it => it.texts.push(text))
  if not @cupboard.has_failed { toasts.show("A copy of your piece is kept under Examples.") }
}

fn is_ready_made(piece: Piece) -> Bool {
  piece == Piece.one_doll() or Example.all.any(example => example.piece() == piece)
}
