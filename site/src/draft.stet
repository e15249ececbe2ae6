// A piece while it's being changed, before the rules are checked.
import ./doll { Count, Doll, Girth, Insides, Paint, Refusal, paint_count }
import ./mirrored { are_worn_around, slot_of }
import ./paintbox { is_described }
import ./piece { Families, Piece, Place, paints_in_use }

pub data Draft { families: Families, insides: Map<Paint, Insides> }

// An inner doll belongs to its parent's paint, so this reaches every doll that wears that paint.
pub fn Draft.put(edit self, piece: Piece, place: Place, doll: Doll) {
  if place.parent() is some(parent) {
    paint = piece.doll_at(parent)?.paint else panic("a doll with another inside it is painted")
    @insides[paint][place.path[parent.path.size]] = doll
  } else {
    @families[place.family] = doll
  }
}

// The larger doll lasts `count` times as long, so the one that goes inside keeps its speed.
pub fn Draft.enclose(edit self, family: Int, count: Count) {
  inner = @families[family]
  girth = Girth.of(inner.girth * count) else fail Refusal.too_long
  paint = @unused_paint()
  @insides[paint] = [Doll { ..inner, girth: 1 }] + List.filled(count - 1, Doll {})
  @families[family] = Doll { paint, girth }
}

pub fn Draft.unused_paint(self) -> Paint {
  // So opening or enclosing a doll never writes over the insides of another.
  claim if succeeds { not @insides.has(result) }

  for paint in 0..paint_count {
    if not @insides.has(paint) { return paint }
  }

  fail Refusal.out_of_paint
}

// These are the paints that would be left if the doll at `place` and her echoes were closed.
pub fn paints_elsewhere(piece: Piece, place: Place) -> Map<Paint, Insides> {
  claim if succeeds { are_worn_around(piece.box, slot_of(piece, place), result) }
  claim if succeeds {
    every family, doll in piece.families {
      place == Place { family, repeat: place.repeat } or is_described(doll, result)
    }
  }

  var closed = Draft { families: piece.families, insides: piece.box.insides }
  closed.put(piece, place, Doll {})
  paints_in_use(closed.families, closed.insides)
}

pub fn repainted(doll: Doll, new_paints: Map<Paint, Paint>) -> Doll {
  Doll { ..doll, paint: doll.paint.map(paint => new_paints[paint]) }
}
