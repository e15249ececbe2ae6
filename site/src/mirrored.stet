// What only Backwards' proofs need: what it is for a doll to be turned, and which paints are copied
// for that. The rest is in renamed.stet. None of this runs.
import ./doll { Doll, Insides, Paint }
import ./paintbox { Paintbox, level_of }
import ./piece { Piece, Place }
import ./renamed { is_image, is_replaced }

// She and her echoes are their own mirror images, and every doll outside them is just as she was.
pub spec fn is_turned(was: Piece, now: Piece, place: Place) -> Bool {
  opaque
  was.doll_at(place) is some(her) and any image: Doll {
    is_image(was.box, her, now.box, image, :backwards) and is_replaced(was, now, place, image)
  }
}

// A paint's dolls read the same both ways, at every depth.
pub spec fn is_symmetric(box: Paintbox, paint: Paint?) -> Bool {
  decreases level_of(box, Doll { paint })

  dolls = box.inside(Doll { paint })
  every i, inner in dolls {
    inner == dolls[dolls.size - 1 - i] and is_symmetric(box, inner.paint)
  }
}

// A paint gives way to a fresh one just when it's worn elsewhere and doesn't read the same both
// ways.
pub spec fn are_copied_as_needed(
  box: Paintbox,
  turned: Map<Paint, Paint>,
  elsewhere: Map<Paint, Insides>,
) -> Bool {
  every paint, new in turned {
    (new == paint or not box.insides.has(new))
      and (new == paint) == (not elsewhere.has(paint) or is_symmetric(box, paint))
  }
}
