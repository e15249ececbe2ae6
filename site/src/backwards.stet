// Reverses all that's inside a doll, and leaves alone the dolls elsewhere that share her paints.
import ./doll { Doll, Insides, Paint }
import ./draft { Draft }
import ./mirrored { are_copied_as_needed, is_symmetric, is_turned }
import ./paintbox { Paintbox }
import ./piece { Piece, Place, paints_in_use }
import ./renamed { are_given_apart }
import ./renaming { paints_elsewhere, put_renamed }

// Dolls read alike only if they're painted alike, even where two paints have the same insides.
pub fn reads_both_ways(box: Paintbox, doll: Doll) -> Bool {
  claim result == is_symmetric(box, doll.paint)

  dolls = box.inside(doll)
  for position, inner in dolls {
    if inner != dolls[dolls.size - 1 - position] or not reads_both_ways(box, inner) { return false }
  }

  true
}

pub fn turn_backwards(piece: Piece, place: Place) -> Piece {
  claim if succeeds {
    result.bar_ms == piece.bar_ms and is_turned(piece, result, place)
  }

  her = piece.doll_at(place) else panic("a change is made to a doll of the piece")

  elsewhere = paints_elsewhere(piece, place)
  turned = turned_paints(piece, her, elsewhere)
  put_renamed(piece, place, her, her.girth, piece.box, turned, :backwards, elsewhere).0
}

// Gives each of her paints one to be reversed in, which is itself unless that would show elsewhere.
fn turned_paints(piece: Piece, her: Doll, elsewhere: Map<Paint, Insides>) -> Map<Paint, Paint> {
  claim if succeeds {
    her.paint is none or her.paint is some(paint) and result.has(paint)
  }

  claim if succeeds { are_given_apart(piece.box, result) }
  claim if succeeds { are_copied_as_needed(piece.box, result, elsewhere) }

  var draft = Draft { families: piece.families, insides: piece.box.insides }
  var turned = Map<Paint, Paint>()
  hers = paints_in_use([her], piece.box.insides)
  for paint, dolls in hers {
    invariant every worn, _ in piece.box.insides { draft.insides.has(worn) }
    invariant every worn: Paint { turned.has(worn) == (hers.has(worn) and not _rest.has(worn)) }
    invariant every done, new in turned {
      draft.insides.has(new)
        and (new == done or not piece.box.insides.has(new))
        and (new == done) == (not elsewhere.has(done) or is_symmetric(piece.box, done))
        and every other, other_new in turned { other == done or other_new != new }
    }

    needs_copy = elsewhere.has(paint) and not reads_both_ways(piece.box, Doll { paint })
    new = if needs_copy { draft.unused_paint() } else { paint }
    draft.insides[new] = dolls
    turned[paint] = new
  }

  turned
}
