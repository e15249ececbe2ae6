// Copies a doll, and pastes her in place of another, in the same piece or a different one.
import ./doll { Doll, Insides, Paint, Refusal, paint_count }
import ./draft { Draft, paints_elsewhere, repainted }
import ./paintbox { Paintbox }
import ./piece { Piece, Place, paints_in_use }

// She has a paintbox of her own, so nothing that happens to the original reaches her.
pub type Copied { doll: Doll, box: Paintbox, is_outermost: Bool }

pub fn copy_of(piece: Piece, place: Place) -> Copied {
  doll = piece.doll_at(place) else panic("a doll of the piece is copied")
  Copied { doll, box: piece.box, is_outermost: place.path.is_empty() }
}

// From then on, the copy wears the paints that she was pasted in.
pub fn paste(piece: Piece, place: Place, edit copied: Copied) -> Piece {
  replaced = piece.doll_at(place) else panic("she takes the place of a doll of the piece")
  given = paints_given(piece.box, copied, paints_elsewhere(piece, place))
  var draft = Draft { families: piece.families, insides: piece.box.insides }
  for paint, new in given {
    draft.insides[new] = copied.box.insides[paint].map(doll => repainted(doll, given))
  }

  // Bars aren't shares.
  her = repainted(copied.doll, given)
  girth = if copied.is_outermost == place.path.is_empty() { her.girth } else { replaced.girth }
  draft.put(piece, place, Doll { ..her, girth })
  changed = Piece(draft.families, draft.insides, piece.bar_ms)
  copied = Copied { ..copied, doll: her, box: changed.box }
  changed
}

// Gives each of her paints one to be pasted in, which is itself if `box` still has it as it was.
fn paints_given(
  box: Paintbox,
  copied: Copied,
  elsewhere: Map<Paint, Insides>,
) -> Map<Paint, Paint> {
  hers = paints_in_use([copied.doll], copied.box.insides)
  var given = Map<Paint, Paint>()
  for paint, _ in hers {
    if is_unchanged(copied.box, box, Doll { paint }) { given[paint] = paint }
  }

  for paint, _ in hers {
    if not given.has(paint) { given[paint] = fresh_paint(box, elsewhere, given) }
  }

  given
}

// Insides are the same only if their paints are too.
fn is_unchanged(was: Paintbox, now: Paintbox, doll: Doll) -> Bool {
  dolls = was.inside(doll)
  dolls == now.inside(doll) and dolls.all(inner => is_unchanged(was, now, inner))
}

// A paint that only the replaced doll wore will be free too, but it's used last.
fn fresh_paint(box: Paintbox, elsewhere: Map<Paint, Insides>, given: Map<Paint, Paint>) -> Paint {
  var free = List<Paint>()
  for paint in 0..paint_count {
    if not elsewhere.has(paint) and given.all((_, new) => new != paint) { free.push(paint) }
  }

  free.min_by(paint => box.insides.has(paint)) else fail Refusal.too_many_paints
}
