// Reverses all that's inside a doll, and leaves alone the dolls elsewhere that share her paints.
import ./doll { Doll, Paint }
import ./draft { Draft }
import ./paintbox { Paintbox }
import ./piece { Piece, Place, paints_in_use }

// Dolls read alike only if they're painted alike, even where two paints have the same insides.
pub fn reads_both_ways(box: Paintbox, doll: Doll) -> Bool {
  dolls = box.inside(doll)
  dolls == dolls.reversed() and dolls.all(inner => reads_both_ways(box, inner))
}

pub fn turn_backwards(piece: Piece, place: Place) -> Piece {
  her = piece.doll_at(place) else panic("a change is made to a doll of the piece")
  var draft = Draft { families: piece.families, insides: piece.box.insides }

  // With her and her echoes closed, the paints that are left are those that are worn elsewhere.
  draft.put(piece, place, Doll {})
  elsewhere = paints_in_use(draft.families, draft.insides)
  hers = paints_in_use([her], piece.box.insides)

  // Each of her paints is given one to be reversed in, which is itself unless that would show.
  var turned = Map<Paint, Paint>()
  for paint, dolls in hers {
    needs_copy = elsewhere.has(paint) and not reads_both_ways(piece.box, Doll { paint })
    turned[paint] = if needs_copy { draft.unused_paint() } else { paint }
    draft.insides[turned[paint]] = dolls
  }

  for paint, dolls in hers {
    draft.insides[turned[paint]] = dolls.reversed().map(doll => repainted(doll, turned))
  }

  draft.put(piece, place, repainted(her, turned))
  Piece(draft.families, draft.insides, piece.bar_ms)
}

fn repainted(doll: Doll, turned: Map<Paint, Paint>) -> Doll {
  Doll { ..doll, paint: doll.paint.map(paint => turned[paint]) }
}
