// A piece while it's being changed, before the rules are checked.
import ./doll { Count, Doll, Girth, Insides, Paint, Refusal, paint_count }
import ./piece { Families, Piece, Place }

pub data Draft { families: Families, insides: Map<Paint, Insides> }

// An inner doll belongs to her parent's paint, so this reaches every doll that wears that paint.
pub fn Draft.put(edit self, piece: Piece, place: Place, doll: Doll) {
  if place.parent() is some(parent) {
    paint = piece.doll_at(parent)?.paint else panic("a doll with another inside her is painted")
    @insides[paint][place.path[parent.path.size]] = doll
  } else {
    @families[place.family] = doll
  }
}

// The larger doll lasts `count` times as long, so the one that goes inside keeps her speed.
pub fn Draft.enclose(edit self, family: Int, count: Count) {
  inner = @families[family]
  girth = Girth.of(inner.girth * count) else fail Refusal.too_long
  paint = @unused_paint()
  @insides[paint] = [Doll { ..inner, girth: 1 }] + List.filled(count - 1, Doll {})
  @families[family] = Doll { paint, girth }
}

pub fn Draft.unused_paint(self) -> Paint {
  // So opening or enclosing a doll never writes over the insides of another.
  claim if succeeds { not @insides.has(result) }

  for paint in 0..paint_count {
    if not @insides.has(paint) { return paint }
  }

  fail Refusal.out_of_paint
}
