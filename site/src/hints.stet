// Suggests the first thing that the piece shows no sign of yet.
import ./piece { Piece }

pub fn hint_for(piece: Piece) -> Str {
  inner = piece.box.insides.values().flat_map(dolls => dolls)
  painted = (inner + piece.families).count(doll => doll.paint is not none)
  if painted == 0 {
    return "A bare doll knocks once, as her time begins. Open her to hear more."
  }

  if painted == 1 and inner.all(doll => doll.girth == 1 and not doll.is_silent) {
    return "Drag a small doll sideways to fatten her, or choose her and open her in turn."
  }

  if piece.families.size == 1 and painted == 1 {
    return "Choose a small doll, and open her in turn."
  }

  if painted == piece.box.insides.size {
    return "Give a bare doll another doll's paint, and they'll share their insides."
  }

  if piece.families.size == 1 {
    return "Add a family, and threads will join the hits that coincide."
  }

  if piece.loop_bars() == 1 {
    return "Enclose a family in a larger doll, to build outward too."
  }

  "Change one small doll, and hear it echo wherever her parent's paint is worn."
}
