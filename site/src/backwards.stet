// Reverses all that's inside a doll, and leaves alone the dolls elsewhere that share her paints.
import ./doll { Doll, Insides, Paint }
import ./draft { Draft, paints_elsewhere, repainted }
import ./mirrored {
  are_copied_as_needed, are_turned_apart, families_turn, has_reverses, is_reverse, is_symmetric,
  is_turned, slot_of, turning_keeps_the_rest,
}
import ./paintbox { Paintbox }
import ./piece { Piece, Place, paints_in_use }

// Dolls read alike only if they're painted alike, even where two paints have the same insides.
pub fn reads_both_ways(box: Paintbox, doll: Doll) -> Bool {
  claim result == is_symmetric(box, doll.paint)

  dolls = box.inside(doll)
  for position, inner in dolls {
    if inner != dolls[dolls.size - 1 - position] or not reads_both_ways(box, inner) { return false }
  }

  true
}

pub fn turn_backwards(piece: Piece, place: Place) -> Piece {
  claim if succeeds {
    result.bar_ms == piece.bar_ms and is_turned(piece, result, place)
  }

  her = piece.doll_at(place) else panic("a change is made to a doll of the piece")

  elsewhere = paints_elsewhere(piece, place)
  turned = turned_paints(piece, her, elsewhere)
  var draft = Draft { families: piece.families, insides: with_reverses(piece.box, turned) }
  spec reversed = draft.insides
  image = repainted(her, turned)
  draft.put(piece, place, image)
  spec slot = slot_of(piece, place)
  spec written = draft.insides
  proof turning_keeps_the_rest(piece.box, reversed, written, elsewhere, slot, turned, her, image)
  changed = Piece(draft.families, draft.insides, piece.bar_ms)
  proof families_turn(piece, changed, place, written, elsewhere, turned)
  changed
}

// Gives each of her paints one to be reversed in, which is itself unless that would show elsewhere.
fn turned_paints(piece: Piece, her: Doll, elsewhere: Map<Paint, Insides>) -> Map<Paint, Paint> {
  claim if succeeds {
    her.paint is none or her.paint is some(paint) and result.has(paint)
  }

  claim if succeeds { are_turned_apart(piece.box, result) }
  claim if succeeds { are_copied_as_needed(piece.box, result, elsewhere) }

  var draft = Draft { families: piece.families, insides: piece.box.insides }
  var turned = Map<Paint, Paint>()
  hers = paints_in_use([her], piece.box.insides)
  for paint, dolls in hers {
    invariant every worn, _ in piece.box.insides { draft.insides.has(worn) }
    invariant every worn: Paint { turned.has(worn) == (hers.has(worn) and not _rest.has(worn)) }
    invariant every done, new in turned {
      draft.insides.has(new)
        and (new == done or not piece.box.insides.has(new))
        and (new == done) == (not elsewhere.has(done) or is_symmetric(piece.box, done))
        and every other, other_new in turned { other == done or other_new != new }
    }

    needs_copy = elsewhere.has(paint) and not reads_both_ways(piece.box, Doll { paint })
    new = if needs_copy { draft.unused_paint() } else { paint }
    draft.insides[new] = dolls
    turned[paint] = new
  }

  turned
}

fn with_reverses(box: Paintbox, turned: Map<Paint, Paint>) -> Map<Paint, Insides> {
  proved require are_turned_apart(box, turned)
  claim has_reverses(box, result, turned)

  var insides = copy box.insides
  for paint, new in turned {
    invariant every done, given in turned {
      _rest.has(done)
        or insides.get(given) is some(holds) and is_reverse(box.insides[done], holds, turned)
    }

    invariant every worn, dolls in box.insides {
      turned.get(worn) == worn or insides.get(worn) == dolls
    }

    insides[new] = box.insides[paint].reversed().map(doll => repainted(doll, turned))
  }

  insides
}
