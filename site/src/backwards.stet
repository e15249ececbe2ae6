// Reverses all that's inside a doll, and leaves alone the dolls elsewhere that share her paints.
import ./doll { Doll, Insides, Paint }
import ./draft { Draft }
import ./mirrored {
  are_kept, are_reversed, families_turn, is_renamed, is_reverse, is_turned, slot_of,
}
import ./paintbox { Paintbox, is_described, level_of }
import ./piece { Piece, Place, paints_in_use }

// Dolls read alike only if they're painted alike, even where two paints have the same insides.
pub fn reads_both_ways(box: Paintbox, doll: Doll) -> Bool {
  claim result == is_symmetric(box, doll.paint)

  dolls = box.inside(doll)
  for position, inner in dolls {
    if inner != dolls[dolls.size - 1 - position] or not reads_both_ways(box, inner) { return false }
  }

  true
}

spec fn is_symmetric(box: Paintbox, paint: Paint?) -> Bool {
  decreases level_of(box, Doll { paint })

  dolls = box.inside(Doll { paint })
  every i, inner in dolls {
    inner == dolls[dolls.size - 1 - i] and is_symmetric(box, inner.paint)
  }
}

pub fn turn_backwards(piece: Piece, place: Place) -> Piece {
  claim if succeeds {
    result.bar_ms == piece.bar_ms and is_turned(piece, result, place)
  }

  her = piece.doll_at(place) else panic("a change is made to a doll of the piece")

  // With her and her echoes closed, the paints that are left are those that are worn elsewhere.
  var closed = Draft { families: piece.families, insides: piece.box.insides }
  closed.put(piece, place, Doll {})
  elsewhere = paints_in_use(closed.families, closed.insides)

  turned = turned_paints(piece, her, elsewhere)
  var draft = Draft { families: piece.families, insides: with_reverses(piece.box, turned) }
  spec reversed = draft.insides
  prove every paint, _ in elsewhere {
    piece.box.insides.get(paint) is some(held) and reversed.get(paint) == held
  }

  draft.put(piece, place, repainted(her, turned))
  spec slot = slot_of(piece, place)
  prove if slot.paint is some(paint) and elsewhere.has(paint) and turned.get(paint) == paint {
    repainted(her, turned) == her
  }

  prove if not (slot.paint is some(paint) and not elsewhere.has(paint)) {
    are_reversed(piece.box.insides, draft.insides, turned)
  }

  prove are_kept(piece.box.insides, draft.insides, elsewhere, slot, turned)
  changed = Piece(draft.families, draft.insides, piece.bar_ms)
  proof families_turn(piece, changed, place, elsewhere, turned)
  changed
}

// Gives each of her paints one to be reversed in, which is itself unless that would show elsewhere.
fn turned_paints(piece: Piece, her: Doll, elsewhere: Map<Paint, Insides>) -> Map<Paint, Paint> {
  claim if succeeds {
    her.paint is none or her.paint is some(paint) and result.has(paint)
  }

  claim if succeeds { are_turned_apart(piece.box, result) }
  claim if succeeds {
    every paint, new in result {
      (new == paint) == (not elsewhere.has(paint) or is_symmetric(piece.box, paint))
    }
  }

  var draft = Draft { families: piece.families, insides: piece.box.insides }
  var turned = Map<Paint, Paint>()
  hers = paints_in_use([her], piece.box.insides)
  for paint, dolls in hers {
    invariant every worn, _ in piece.box.insides { draft.insides.has(worn) }
    invariant every worn: Paint { turned.has(worn) == (hers.has(worn) and not _rest.has(worn)) }
    invariant every done, new in turned {
      draft.insides.has(new)
        and (new == done or not piece.box.insides.has(new))
        and (new == done) == (not elsewhere.has(done) or is_symmetric(piece.box, done))
        and every other, other_new in turned { other == done or other_new != new }
    }

    needs_copy = elsewhere.has(paint) and not reads_both_ways(piece.box, Doll { paint })
    new = if needs_copy { draft.unused_paint() } else { paint }
    draft.insides[new] = dolls
    turned[paint] = new
  }

  turned
}

// Each paint is turned into itself or into a fresh one of its own, and so is each paint inside it.
spec fn are_turned_apart(box: Paintbox, turned: Map<Paint, Paint>) -> Bool {
  every paint, new in turned {
    box.insides.get(paint) is some(dolls)
      and (new == paint or not box.insides.has(new))
      and (every other, other_new in turned { other == paint or other_new != new })
      and every doll in dolls {
        if doll.paint is some(inner) { turned.has(inner) }
      }
  }
}

fn with_reverses(box: Paintbox, turned: Map<Paint, Paint>) -> Map<Paint, Insides> {
  proved require are_turned_apart(box, turned)
  claim every paint, new in turned {
    result.get(new) is some(holds) and is_reverse(box.insides[paint], holds, turned)
  }

  claim every paint, dolls in box.insides {
    turned.get(paint) == paint or result.get(paint) == dolls
  }

  var insides = copy box.insides
  for paint, new in turned {
    insides[new] = box.insides[paint].reversed().map(doll => repainted(doll, turned))
  }

  insides
}

fn repainted(doll: Doll, turned: Map<Paint, Paint>) -> Doll {
  Doll { ..doll, paint: doll.paint.map(paint => turned[paint]) }
}
