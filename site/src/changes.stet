// The ways to change a piece. Each builds a new piece, which is refused if it would break a rule.
import ./doll { Count, Doll, Girth, Insides, Paint, Refusal, paint_count }
import ./piece { Families, Piece, Place }

pub type Change =
  | open(Count)
  | set_girth(Girth)
  | toggle_silence
  | repaint(Paint?)
  | give_own_paint
  | enclose(Count)
  | add_family
  | remove_family

// A piece while it's being changed, before the rules are checked.
type Draft { families: Families, insides: Map<Paint, Insides> }

// Changes the doll at `place`, or its family.
pub fn apply(piece: Piece, place: Place, change: Change) -> Piece {
  doll = piece.doll_at(place) else panic("a change is made to a doll of the piece")
  var draft = Draft { families: piece.families, insides: piece.box.insides }
  match change {
    :open(count) => {
      // A doll that's already open keeps as many of its dolls as there's room for.
      paint = doll.paint else draft.unused_paint()
      draft.insides[paint] = List.filled_by(count, i => piece.box.inside(doll).get(i) else Doll {})
      draft.put(piece, place, Doll { ..doll, paint })
    }
    :set_girth(girth) => draft.put(piece, place, Doll { ..doll, girth })
    :toggle_silence => draft.put(piece, place, Doll { ..doll, is_silent: not doll.is_silent })
    :repaint(paint) => draft.put(piece, place, Doll { ..doll, paint })
    :give_own_paint => {
      shared = doll.paint else return piece
      paint = draft.unused_paint()
      draft.insides[paint] = piece.box.insides[shared]
      draft.put(piece, place, Doll { ..doll, paint })
    }
    :enclose(count) => draft.enclose(place.family, count)
    :add_family => draft.families.push(Doll {})
    :remove_family => _ = draft.families.remove(place.family)
  }

  Piece(draft.families, draft.insides, piece.bar_ms)
}

// Says why the change would be refused, if it would.
pub fn refusal_of(piece: Piece, place: Place, change: Change) -> Refusal? {
  _ = apply(piece, place, change) catch refusal { return refusal }
  none
}

// An inner doll belongs to its parent's paint, so this reaches every doll that wears that paint.
fn Draft.put(edit self, piece: Piece, place: Place, doll: Doll) {
  if place.parent() is some(parent) {
    paint = piece.doll_at(parent)?.paint else panic("a doll with another inside it is painted")
    @insides[paint][place.path[parent.path.size]] = doll
  } else {
    @families[place.family] = doll
  }
}

// The larger doll lasts `count` times as long, so the one that goes inside keeps its speed.
fn Draft.enclose(edit self, family: Int, count: Count) {
  inner = @families[family]
  girth = Girth.of(inner.girth * count) else fail Refusal.too_long
  paint = @unused_paint()
  @insides[paint] = [Doll { ..inner, girth: 1 }] + List.filled(count - 1, Doll {})
  @families[family] = Doll { paint, girth }
}

fn Draft.unused_paint(self) -> Paint {
  // So opening or enclosing a doll never writes over the insides of another.
  claim if succeeds { not @insides.has(result) }

  for paint in 0..paint_count {
    if not @insides.has(paint) { return paint }
  }

  fail Refusal.out_of_paint
}
