// Copies a doll, and pastes her in place of another, in the same piece or a different one.
import ./doll { Doll, Insides, Paint, Refusal, paint_count }
import ./paintbox { Paintbox }
import ./pasted { are_given_as_needed, is_alike, is_intact }
import ./piece { Piece, Place, paints_in_use }
import ./renamed { are_given_apart, is_replaced }
import ./renaming { paints_elsewhere, put_renamed }

// She has a paintbox of her own, so nothing that happens to the original reaches her.
pub type Copied { doll: Doll, box: Paintbox, is_outermost: Bool }

pub fn copy_of(piece: Piece, place: Place) -> Copied {
  claim piece.doll_at(place) == result.doll and result.box == piece.box
  claim result.is_outermost == place.path.is_empty()

  doll = piece.doll_at(place) else panic("a doll of the piece is copied")
  Copied { doll, box: piece.box, is_outermost: place.path.is_empty() }
}

// From then on, the copy wears the paints that she was pasted in.
pub fn paste(piece: Piece, place: Place, edit copied: Copied) -> Piece {
  // The copy holds the rhythm that she did, however often she's pasted.
  claim if fails {
    identical(copied, old copied)
  } else {
    is_alike(old copied.box, old copied.doll, copied.box, copied.doll)
      and copied.is_outermost == old copied.is_outermost
  }

  // It's that copy who's pasted, and no doll changes but the chosen one and her echoes.
  claim if succeeds { result.bar_ms == piece.bar_ms and result.box == copied.box }
  claim if succeeds {
    piece.doll_at(place) is some(chosen)
      and is_replaced(piece, result, place, as_pasted(copied, chosen, place))
  }

  replaced = piece.doll_at(place) else panic("she takes the place of a doll of the piece")
  elsewhere = paints_elsewhere(piece, place)
  given = paints_given(piece.box, copied, elsewhere)

  // Bars aren't shares.
  her = copied.doll
  girth = if copied.is_outermost == place.path.is_empty() { her.girth } else { replaced.girth }
  (changed, image) = put_renamed(piece, place, her, girth, copied.box, given, :forwards, elsewhere)
  copied = Copied { ..copied, doll: image, box: changed.box }
  changed
}

// She brings her girth, unless just one of the two dolls is outermost.
spec fn as_pasted(copied: Copied, chosen: Doll, place: Place) -> Doll {
  if copied.is_outermost == place.path.is_empty() { return copied.doll }
  Doll { ..copied.doll, girth: chosen.girth }
}

// Gives each of her paints one to be pasted in, which is itself if `box` still has it as it was.
fn paints_given(
  box: Paintbox,
  copied: Copied,
  elsewhere: Map<Paint, Insides>,
) -> Map<Paint, Paint> {
  claim if succeeds {
    copied.doll.paint is none or copied.doll.paint is some(paint) and result.has(paint)
  }

  claim if succeeds { are_given_apart(copied.box, result) }
  claim if succeeds { are_given_as_needed(copied.box, box, result, elsewhere) }

  hers = paints_in_use([copied.doll], copied.box.insides)
  var given = Map<Paint, Paint>()
  for paint, _ in hers {
    invariant every done: Paint {
      given.get(done)
        == if hers.has(done) and not _rest.has(done) and is_intact(copied.box, box, done) {
          some(done)
        } else {
          none
        }
    }

    if is_unchanged(copied.box, box, Doll { paint }) { given[paint] = paint }
  }

  for paint, _ in hers {
    invariant every worn: Paint {
      given.has(worn)
        == (hers.has(worn) and (not _rest.has(worn) or is_intact(copied.box, box, worn)))
    }

    invariant are_given_as_needed(copied.box, box, given, elsewhere)
    invariant every done, new in given {
      every other, other_new in given { other == done or other_new != new }
    }

    if not given.has(paint) { given[paint] = fresh_paint(box, elsewhere, given) }
  }

  given
}

// Whether the doll at `place` holds the dolls that she did, once she has been pasted over.
pub fn keeps_her_dolls(was: Piece, now: Piece, place: Place) -> Bool {
  // Her own round may have gone from the loop.
  first = Place { ..place, repeat: 0 }
  (some(replaced), some(her)) = (was.doll_at(first), now.doll_at(first)) else return false
  her.paint == replaced.paint and is_unchanged(was.box, now.box, replaced)
}

// Insides are the same only if their paints are too.
fn is_unchanged(was: Paintbox, now: Paintbox, doll: Doll) -> Bool {
  claim result == is_intact(was, now, doll.paint)

  dolls = was.inside(doll)
  dolls == now.inside(doll) and dolls.all(inner => is_unchanged(was, now, inner))
}

// A paint that only the replaced doll wore will be free too, but it's used last.
fn fresh_paint(box: Paintbox, elsewhere: Map<Paint, Insides>, given: Map<Paint, Paint>) -> Paint {
  claim if succeeds {
    not elsewhere.has(result) and every _, new in given { new != result }
  }

  var free = List<Paint>()
  for paint in 0..paint_count {
    if not elsewhere.has(paint) and given.all((_, new) => new != paint) { free.push(paint) }
  }

  free.min_by(paint => box.insides.has(paint)) else fail Refusal.too_many_paints
}
