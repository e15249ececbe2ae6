// Keeps someone's own pieces after they've given way to an example, a link or a fresh start.
import storage
import widgets/toasts
import ./examples { Example }
import ./notation
import ./piece { Piece }

live texts = storage.slot("earlier-pieces", List<Text>(), area: :unsent)

// The oldest is first. None is ever taken out, since Undo can't be relied on to put it back.
pub live pieces = @texts.value.filter_map(text => notation.parse(text))

pub fn put_away(piece: Piece) {
  if is_ready_made(piece) or @pieces.has(piece) { return }
  text = notation.write(piece)
  @texts.change(it => it.push(text))
  if not @texts.has_failed { toasts.show("A copy of your piece is kept under Examples.") }
}

fn is_ready_made(piece: Piece) -> Bool {
  piece == Piece.one_doll() or Example.all.any(example => example.piece() == piece)
}
