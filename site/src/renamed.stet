// What Backwards and Paste both do: a doll takes a place in renamed paints, and no other doll
// changes. This says what that is, and why it holds. None of this runs.
//
// One part stays double: the loop that gives out the paints, and what it's proved to do. Backwards
// keeps a paint that only she wears or that reads the same both ways (mirrored.stet), and Paste one
// whose insides haven't changed (pasted.stet). So each has its own reason why it `spares_the_rest`.
import ./doll { Doll, Insides, Order, Paint }
import ./paintbox { Paintbox, is_described, level_of }
import ./piece { Piece, Place, doll_along }

// The image has her girth and silence, whatever its paints, and holds the images of her dolls in
// that order.
pub spec fn is_image(was: Paintbox, doll: Doll, now: Paintbox, image: Doll, order: Order) -> Bool {
  decreases level_of(was, doll)

  (held, holds) = (was.inside(doll), now.inside(image))
  doll.girth == image.girth
    and doll.is_silent == image.is_silent
    and holds.size == held.size
    and every i, inner in held {
      is_image(was, inner, now, holds[position_in(i, held.size, order)], order)
    }
}

spec fn position_in(position: Int, size: Int, order: Order) -> Int {
  if order is :backwards { size - 1 - position } else { position }
}

// She stands at `place` and at each of its echoes, and every doll outside them is just as she was.
pub spec fn is_replaced(was: Piece, now: Piece, place: Place, her: Doll) -> Bool {
  opaque
  now.families.size == was.families.size and every family, doll in was.families {
    if place == Place { family, repeat: place.repeat } {
      now.families[family] == her
    } else {
      doll == now.families[family]
        and is_replaced_within(was.box, now.box, doll, slot_of(was, place), her)
    }
  }
}

spec fn is_replaced_within(
  was: Paintbox,
  now: Paintbox,
  doll: Doll,
  slot: Slot,
  her: Doll,
) -> Bool {
  decreases level_of(was, doll)

  (held, holds) = (was.inside(doll), now.inside(doll))
  holds.size == held.size and every i, inner in held {
    if slot.paint == doll.paint and slot.position == i {
      holds[i] == her
    } else {
      holds[i] == inner and is_replaced_within(was, now, inner, slot, her)
    }
  }
}

// An inner doll and her echoes all stand at one position, in the dolls of one paint.
pub spec data Slot { paint: Paint?, position: Int? }

pub spec fn slot_of(piece: Piece, place: Place) -> Slot {
  parent = place.parent() else return Slot { paint: none, position: none }
  Slot { paint: piece.doll_at(parent)?.paint, position: place.path.last() }
}

// These paints include each that's worn outside the doll at `place` and her echoes.
pub spec fn are_worn_around(piece: Piece, place: Place, elsewhere: Map<Paint, Insides>) -> Bool {
  slot = slot_of(piece, place)
  (every family, doll in piece.families {
    place == Place { family, repeat: place.repeat } or is_described(doll, elsewhere)
  })
    and every paint, _ in elsewhere {
      piece.box.insides.get(paint) is some(held) and every i, doll in held {
        (slot.paint == paint and slot.position == i) or is_described(doll, elsewhere)
      }
    }
}

// Each paint is given one of its own, and so is each paint inside it.
pub spec fn are_given_apart(hers: Paintbox, given: Map<Paint, Paint>) -> Bool {
  every paint, new in given {
    hers.insides.get(paint) is some(dolls)
      and (every other, other_new in given { other == paint or other_new != new })
      and every doll in dolls {
        if doll.paint is some(inner) { given.has(inner) }
      }
  }
}

pub spec fn is_renamed(doll: Doll, image: Doll, given: Map<Paint, Paint>) -> Bool {
  image == Doll { ..doll, paint: image.paint }
    and if doll.paint is some(paint) {
      image.paint is some(new) and given.get(paint) == new
    } else {
      image.paint is none
    }
}

pub spec fn is_renamed_row(
  held: [Doll],
  holds: [Doll],
  given: Map<Paint, Paint>,
  order: Order,
) -> Bool {
  holds.size == held.size and every i, doll in held {
    is_renamed(doll, holds[position_in(i, held.size, order)], given)
  }
}

// A paint that's worn elsewhere is given out only if it holds the right dolls already.
pub spec fn spares_the_rest(
  hers: Paintbox,
  box: Paintbox,
  given: Map<Paint, Paint>,
  order: Order,
  elsewhere: Map<Paint, Insides>,
) -> Bool {
  every paint, new in given {
    if elsewhere.has(new) {
      is_renamed_row(hers.inside(Doll { paint }), box.inside(Doll { paint: new }), given, order)
    }
  }
}

// `filled` is the insides of `box`, with those of her paints written into the ones they're given.
pub spec fn is_filled(
  hers: Paintbox,
  box: Paintbox,
  filled: Map<Paint, Insides>,
  given: Map<Paint, Paint>,
  order: Order,
) -> Bool {
  (every paint, new in given {
    hers.insides.get(paint) is some(held)
      and filled.get(new) is some(holds)
      and is_renamed_row(held, holds, given, order)
  })
    and every paint, dolls in box.insides {
      (any _, new in given { new == paint }) or filled.get(paint) == dolls
    }
}

pub proof fn filling_keeps_the_rest(
  hers: Paintbox,
  box: Paintbox,
  filled: Map<Paint, Insides>,
  given: Map<Paint, Paint>,
  order: Order,
  elsewhere: Map<Paint, Insides>,
) {
  require spares_the_rest(hers, box, given, order, elsewhere)
  require is_filled(hers, box, filled, given, order)
  claim every paint, dolls in box.insides {
    if elsewhere.has(paint) { filled.get(paint) == dolls }
  }

  prove every paint, new in given {
    if elsewhere.has(new) { filled[new] == box.inside(Doll { paint: new }) }
  } by {
    if elsewhere.has(new) {
      rows_agree(hers.insides[paint], filled[new], box.inside(Doll { paint: new }), given, order)
    }
  }
}

// A row can be renamed in only one way.
proof fn rows_agree(held: [Doll], a: [Doll], b: [Doll], given: Map<Paint, Paint>, order: Order) {
  require is_renamed_row(held, a, given, order), is_renamed_row(held, b, given, order)
  claim a == b

  prove every i in 0..held.size { a[i] == b[i] } by {
    doll = held[position_in(i, held.size, order)]
    prove is_renamed(doll, a[i], given) and is_renamed(doll, b[i], given)
  }
}

// The paints that are worn elsewhere hold what they did, apart from her, and wear no others.
spec fn are_kept(
  was: Paintbox,
  now: Paintbox,
  elsewhere: Map<Paint, Insides>,
  slot: Slot,
  her: Doll,
) -> Bool {
  every paint, _ in elsewhere {
    was.insides.get(paint) is some(held)
      and if now.insides.get(paint) is some(holds) {
        holds.size == held.size and every i, doll in held {
          if slot.paint == paint and slot.position == i {
            holds[i] == her
          } else {
            holds[i] == doll and is_described(doll, elsewhere)
          }
        }
      }
  }
}

proof fn only_she_changes(
  was: Paintbox,
  now: Paintbox,
  doll: Doll,
  elsewhere: Map<Paint, Insides>,
  slot: Slot,
  her: Doll,
) {
  require are_kept(was, now, elsewhere, slot, her)
  require is_described(doll, elsewhere), is_described(doll, now.insides)
  claim is_replaced_within(was, now, doll, slot, her)
  decreases level_of(was, doll)

  prove every i, inner in was.inside(doll) {
    if not (slot.paint == doll.paint and slot.position == i) {
      now.inside(doll)[i] == inner and is_replaced_within(was, now, inner, slot, her)
    }
  } by {
    only_she_changes(was, now, inner, elsewhere, slot, her)
  }
}

pub proof fn families_take_her(
  was: Piece,
  now: Piece,
  place: Place,
  elsewhere: Map<Paint, Insides>,
  her: Doll,
) {
  spec slot = slot_of(was, place)

  require was.doll_at(place) is not none, place.path.is_empty() or slot.paint is not none
  require are_kept(was.box, now.box, elsewhere, slot, her)
  require now.families.size == was.families.size
  require every family, doll in was.families {
    if place == Place { family, repeat: place.repeat } {
      now.families[family] == her
    } else {
      doll == now.families[family] and is_described(doll, elsewhere)
    }
  }

  claim is_replaced(was, now, place, her) and is_described(her, now.box.insides)
  claim place.path.is_empty() or now.box.inside(Doll { paint: slot.paint }).has(her)

  if place.parent() is some(parent) {
    way_in_is_kept(was.box, now.box, was.families[place.family], parent.path, elsewhere, slot, her)
  }

  prove every family, doll in was.families {
    if place != Place { family, repeat: place.repeat } {
      is_replaced_within(was.box, now.box, doll, slot, her)
    }
  } by {
    only_she_changes(was.box, now.box, doll, elsewhere, slot, her)
  }
}

// The dolls around her parent are of higher levels, so none of them wears her parent's paint.
proof fn way_in_is_kept(
  was: Paintbox,
  now: Paintbox,
  outermost: Doll,
  path: [Int],
  elsewhere: Map<Paint, Insides>,
  slot: Slot,
  her: Doll,
) {
  require are_kept(was, now, elsewhere, slot, her)
  require is_described(outermost, elsewhere), is_described(outermost, now.insides)
  require doll_along(was, outermost, path) is some(doll)
    and level_of(was, doll) >= level_of(was, Doll { paint: slot.paint })
  claim doll_along(was, outermost, path) is some(doll)
    and is_described(doll, elsewhere)
    and is_described(doll, now.insides)
  decreases path.size

  if path.size > 0 {
    way_in_is_kept(was, now, outermost, path[..path.size - 1], elsewhere, slot, her)
  }
}

// The paint that each is given holds its dolls renamed, unless it's her parent's.
spec fn are_renamed(
  hers: Paintbox,
  now: Paintbox,
  given: Map<Paint, Paint>,
  order: Order,
  parent: Paint?,
) -> Bool {
  every paint, new in given {
    hers.insides.get(paint) is some(held)
      and if now.insides.get(new) is some(holds) {
        parent == new or is_renamed_row(held, holds, given, order)
      }
  }
}

// No doll contains herself, so her parent's paint is nowhere inside her.
pub proof fn renaming_makes_an_image(
  hers: Paintbox,
  doll: Doll,
  now: Paintbox,
  image: Doll,
  given: Map<Paint, Paint>,
  order: Order,
  parent: Paint?,
) {
  require are_renamed(hers, now, given, order, parent)
  require is_renamed(doll, image, given), is_described(image, now.insides)
  require parent is none or level_of(now, image) < level_of(now, Doll { paint: parent })
  claim is_image(hers, doll, now, image, order)
  decreases level_of(hers, doll)

  (held, holds) = (hers.inside(doll), now.inside(image))
  prove every i, inner in held {
    is_image(hers, inner, now, holds[position_in(i, held.size, order)], order)
  } by {
    renaming_makes_an_image(
      hers,
      inner,
      now,
      holds[position_in(i, held.size, order)],
      given,
      order,
      parent,
    )
  }
}
