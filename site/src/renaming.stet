// Puts a doll in another's place, with each of her paints renamed. Backwards and Paste both do
// that, and differ in the paints that they give her and in the order of her dolls.
import ./doll { Doll, Girth, Insides, Order, Paint }
import ./draft { Draft }
import ./paintbox { Paintbox }
import ./piece { Piece, Place, paints_in_use }
import ./renamed {
  are_given_apart, are_worn_around, families_take_her, filling_keeps_the_rest, is_filled, is_image,
  is_renamed_row, is_replaced, renaming_makes_an_image, slot_of, spares_the_rest,
}

// These are the paints that would be left if the doll at `place` and her echoes were closed.
pub fn paints_elsewhere(piece: Piece, place: Place) -> Map<Paint, Insides> {
  claim if succeeds { are_worn_around(piece, place, result) }

  var closed = Draft { families: piece.families, insides: piece.box.insides }
  closed.put(piece, place, Doll {})
  paints_in_use(closed.families, closed.insides)
}

// `hers` says what's inside `doll`, and `given` has the new name of each paint in her. She takes
// the place with this `girth`. It returns the piece, and her in her new paints and her own girth.
pub fn put_renamed(
  piece: Piece,
  place: Place,
  doll: Doll,
  girth: Girth,
  hers: Paintbox,
  given: Map<Paint, Paint>,
  order: Order,
  elsewhere: Map<Paint, Insides>,
) -> (Piece, Doll) {
  proved require piece.doll_at(place) is not none and are_worn_around(piece, place, elsewhere)
  proved require doll.paint is none or doll.paint is some(paint) and given.has(paint)
  proved require are_given_apart(hers, given)
  proved require spares_the_rest(hers, piece.box, given, order, elsewhere)
  claim if succeeds {
    result.0.bar_ms == piece.bar_ms
      and is_image(hers, doll, result.0.box, result.1, order)
      and is_replaced(piece, result.0, place, Doll { ..result.1, girth })
  }

  var draft = Draft { families: piece.families, insides: filled(piece.box, hers, given, order) }
  proof filling_keeps_the_rest(hers, piece.box, draft.insides, given, order, elsewhere)
  image = repainted(doll, given)
  draft.put(piece, place, Doll { ..image, girth })
  changed = Piece(draft.families, draft.insides, piece.bar_ms)
  spec slot = slot_of(piece, place)
  proof families_take_her(piece, changed, place, elsewhere, Doll { ..image, girth })
  proof renaming_makes_an_image(hers, doll, changed.box, image, given, order, slot.paint)
  (changed, image)
}

fn repainted(doll: Doll, given: Map<Paint, Paint>) -> Doll {
  Doll { ..doll, paint: doll.paint.map(paint => given[paint]) }
}

fn filled(
  box: Paintbox,
  hers: Paintbox,
  given: Map<Paint, Paint>,
  order: Order,
) -> Map<Paint, Insides> {
  proved require are_given_apart(hers, given)
  claim is_filled(hers, box, result, given, order)

  var insides = copy box.insides
  for paint, new in given {
    invariant every done, taken in given {
      _rest.has(done)
        or insides.get(taken) is some(holds)
          and is_renamed_row(hers.insides[done], holds, given, order)
    }

    invariant every worn, dolls in box.insides {
      (any _, taken in given { taken == worn }) or insides.get(worn) == dolls
    }

    row = hers.insides[paint].map(doll => repainted(doll, given))
    insides[new] = if order is :backwards { row.reversed() } else { row }
  }

  insides
}
