// What it is for a doll to be turned backwards, and why renaming paints does that. None of this
// runs.
import ./doll { Doll, Insides, Paint }
import ./paintbox { Paintbox, is_described, level_of }
import ./piece { Piece, Place }

// She and her echoes are their own mirror images, and every doll outside them is just as she was.
pub spec fn is_turned(was: Piece, now: Piece, place: Place) -> Bool {
  opaque
  now.families.size == was.families.size and every family, doll in was.families {
    if place == Place { family, repeat: place.repeat } {
      is_mirror(was.box, doll, now.box, now.families[family])
    } else {
      doll == now.families[family] and is_turned_within(was.box, now.box, doll, slot_of(was, place))
    }
  }
}

// An inner doll and her echoes all stand at one position, in the dolls of one paint.
pub spec data Slot { paint: Paint?, position: Int? }

pub spec fn slot_of(piece: Piece, place: Place) -> Slot {
  parent = place.parent() else return Slot { paint: none, position: none }
  Slot { paint: piece.doll_at(parent)?.paint, position: place.path.last() }
}

// She has the same girth and silence, and the mirror images of the same dolls, last to first.
spec fn is_mirror(was: Paintbox, doll: Doll, now: Paintbox, image: Doll) -> Bool {
  decreases level_of(was, doll)

  (held, holds) = (was.inside(doll), now.inside(image))
  doll.girth == image.girth
    and doll.is_silent == image.is_silent
    and holds.size == held.size
    and every i, inner in held { is_mirror(was, inner, now, holds[held.size - 1 - i]) }
}

spec fn is_turned_within(was: Paintbox, now: Paintbox, doll: Doll, slot: Slot) -> Bool {
  decreases level_of(was, doll)

  (held, holds) = (was.inside(doll), now.inside(doll))
  holds.size == held.size and every i, inner in held {
    if slot.paint == doll.paint and slot.position == i {
      is_mirror(was, inner, now, holds[i])
    } else {
      holds[i] == inner and is_turned_within(was, now, inner, slot)
    }
  }
}

// A paint's dolls read the same both ways, at every depth.
pub spec fn is_symmetric(box: Paintbox, paint: Paint?) -> Bool {
  decreases level_of(box, Doll { paint })

  dolls = box.inside(Doll { paint })
  every i, inner in dolls {
    inner == dolls[dolls.size - 1 - i] and is_symmetric(box, inner.paint)
  }
}

// Each paint is turned into itself or into a fresh one of its own, and so is each paint inside it.
pub spec fn are_turned_apart(box: Paintbox, turned: Map<Paint, Paint>) -> Bool {
  every paint, new in turned {
    box.insides.get(paint) is some(dolls)
      and (new == paint or not box.insides.has(new))
      and (every other, other_new in turned { other == paint or other_new != new })
      and every doll in dolls {
        if doll.paint is some(inner) { turned.has(inner) }
      }
  }
}

// A paint gives way to a copy just when it's worn elsewhere and doesn't read the same both ways.
pub spec fn are_copied_as_needed(
  box: Paintbox,
  turned: Map<Paint, Paint>,
  elsewhere: Map<Paint, Insides>,
) -> Bool {
  every paint, new in turned {
    (new == paint) == (not elsewhere.has(paint) or is_symmetric(box, paint))
  }
}

// Every doll in these paints wears one of them too, unless she's in the slot.
pub spec fn are_worn_around(box: Paintbox, slot: Slot, elsewhere: Map<Paint, Insides>) -> Bool {
  every paint, _ in elsewhere {
    box.insides.get(paint) is some(held) and every i, doll in held {
      (slot.paint == paint and slot.position == i) or is_described(doll, elsewhere)
    }
  }
}

pub spec fn has_reverses(
  box: Paintbox,
  insides: Map<Paint, Insides>,
  turned: Map<Paint, Paint>,
) -> Bool {
  (every paint, new in turned {
    box.insides.get(paint) is some(held)
      and insides.get(new) is some(holds)
      and is_reverse(held, holds, turned)
  })
    and every paint, dolls in box.insides {
      turned.get(paint) == paint or insides.get(paint) == dolls
    }
}

pub spec fn is_renamed(doll: Doll, image: Doll, turned: Map<Paint, Paint>) -> Bool {
  image == Doll { ..doll, paint: image.paint }
    and if doll.paint is some(paint) {
      image.paint is some(new) and turned.get(paint) == new
    } else {
      image.paint is none
    }
}

pub spec fn is_reverse(held: [Doll], holds: [Doll], turned: Map<Paint, Paint>) -> Bool {
  holds.size == held.size
    and every i, doll in held { is_renamed(doll, holds[held.size - 1 - i], turned) }
}

// The paint that each is turned into holds its dolls in reverse, with their paints turned too.
spec fn are_reversed(
  was: Map<Paint, Insides>,
  now: Map<Paint, Insides>,
  turned: Map<Paint, Paint>,
) -> Bool {
  every paint, new in turned {
    was.get(paint) is some(held)
      and if now.get(new) is some(holds) { is_reverse(held, holds, turned) }
  }
}

// The paints that are worn elsewhere hold what they did, apart from her, and wear no others.
spec fn are_kept(
  was: Map<Paint, Insides>,
  now: Map<Paint, Insides>,
  elsewhere: Map<Paint, Insides>,
  slot: Slot,
  turned: Map<Paint, Paint>,
) -> Bool {
  every paint, _ in elsewhere {
    was.get(paint) is some(held)
      and if now.get(paint) is some(holds) {
        holds.size == held.size and every i, doll in held {
          if slot.paint == paint and slot.position == i {
            is_renamed(doll, holds[i], turned) and are_reversed(was, now, turned)
          } else {
            holds[i] == doll and is_described(doll, elsewhere)
          }
        }
      }
  }
}

spec fn stands_in(box: Paintbox, slot: Slot, her: Doll) -> Bool {
  paint = slot.paint else return true
  box.insides.get(paint) is some(row) and slot.position is some(at) and row.get(at) == her
}

// Reversing a paint where it's worn elsewhere changes nothing, since it reads the same both ways.
proof fn symmetry_is_kept(
  box: Paintbox,
  paint: Paint,
  holds: [Doll],
  elsewhere: Map<Paint, Insides>,
  turned: Map<Paint, Paint>,
) {
  spec held = box.inside(Doll { paint })

  require are_copied_as_needed(box, turned, elsewhere),
    is_symmetric(box, paint),
    is_reverse(held, holds, turned)

  claim holds == held and every doll in held { is_renamed(doll, doll, turned) }
}

// `written` is `reversed` with her image put in her slot.
pub proof fn turning_keeps_the_rest(
  box: Paintbox,
  reversed: Map<Paint, Insides>,
  written: Map<Paint, Insides>,
  elsewhere: Map<Paint, Insides>,
  slot: Slot,
  turned: Map<Paint, Paint>,
  her: Doll,
  image: Doll,
) {
  require are_turned_apart(box, turned), are_copied_as_needed(box, turned, elsewhere)
  require are_worn_around(box, slot, elsewhere), has_reverses(box, reversed, turned)
  require stands_in(box, slot, her), is_renamed(her, image, turned)
  require every paint: Paint {
    slot.paint == paint or written.get(paint) == reversed.get(paint)
  }

  require if slot.paint is some(paint) and slot.position is some(at) {
    reversed.get(paint) is some(row)
      and written.get(paint) is some(new_row)
      and 0 <= at < row.size
      and new_row == row.with_item_at(at, image)
  }

  claim are_kept(box.insides, written, elsewhere, slot, turned)
  claim if slot.paint is none { are_reversed(box.insides, written, turned) }

  prove every paint, _ in elsewhere {
    box.insides.has(paint) and reversed.get(paint) == box.insides.get(paint)
  } by {
    if turned.get(paint) == paint {
      symmetry_is_kept(box, paint, reversed[paint], elsewhere, turned)
    }
  }
}

proof fn renaming_mirrors(
  was: Paintbox,
  doll: Doll,
  now: Paintbox,
  image: Doll,
  turned: Map<Paint, Paint>,
) {
  require are_reversed(was.insides, now.insides, turned)
  require is_renamed(doll, image, turned), is_described(image, now.insides)
  claim is_mirror(was, doll, now, image)
  decreases level_of(was, doll)

  (held, holds) = (was.inside(doll), now.inside(image))
  prove every i, inner in held { is_mirror(was, inner, now, holds[held.size - 1 - i]) } by {
    renaming_mirrors(was, inner, now, holds[held.size - 1 - i], turned)
  }
}

proof fn only_she_turns(
  was: Paintbox,
  now: Paintbox,
  doll: Doll,
  elsewhere: Map<Paint, Insides>,
  slot: Slot,
  turned: Map<Paint, Paint>,
) {
  require are_kept(was.insides, now.insides, elsewhere, slot, turned)
  require is_described(doll, elsewhere), is_described(doll, now.insides)
  claim is_turned_within(was, now, doll, slot)
  decreases level_of(was, doll)

  (held, holds) = (was.inside(doll), now.inside(doll))
  prove every i, inner in held {
    if slot.paint == doll.paint and slot.position == i { is_mirror(was, inner, now, holds[i]) }
  } by {
    renaming_mirrors(was, inner, now, holds[i], turned)
  }

  prove every i, inner in held {
    if not (slot.paint == doll.paint and slot.position == i) {
      holds[i] == inner and is_turned_within(was, now, inner, slot)
    }
  } by {
    only_she_turns(was, now, inner, elsewhere, slot, turned)
  }
}

pub proof fn families_turn(
  was: Piece,
  now: Piece,
  place: Place,
  written: Map<Paint, Insides>,
  elsewhere: Map<Paint, Insides>,
  turned: Map<Paint, Paint>,
) {
  require every paint, dolls in now.box.insides { written.get(paint) == dolls }
  require are_kept(was.box.insides, written, elsewhere, slot_of(was, place), turned)
  require now.families.size == was.families.size
  require every family, doll in was.families {
    if place == Place { family, repeat: place.repeat } {
      is_renamed(doll, now.families[family], turned)
        and are_reversed(was.box.insides, written, turned)
    } else {
      doll == now.families[family] and is_described(doll, elsewhere)
    }
  }

  claim is_turned(was, now, place)

  prove every family, doll in was.families {
    if place == Place { family, repeat: place.repeat } {
      is_mirror(was.box, doll, now.box, now.families[family])
    }
  } by {
    renaming_mirrors(was.box, doll, now.box, now.families[family], turned)
  }

  prove every family, doll in was.families {
    if place != Place { family, repeat: place.repeat } {
      is_turned_within(was.box, now.box, doll, slot_of(was, place))
    }
  } by {
    only_she_turns(was.box, now.box, doll, elsewhere, slot_of(was, place), turned)
  }
}
