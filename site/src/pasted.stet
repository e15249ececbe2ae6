// What it is for a doll to be pasted, and why renaming her paints does that. None of this runs.
import ./doll { Doll, Insides, Paint }
import ./mirrored { Slot, is_renamed, slot_of }
import ./paintbox { Paintbox, is_described, level_of }
import ./piece { Piece, Place, doll_along }
import ./rhythm { Beat, beats_of_doll, beats_of_first, girth_of, share_of }

// They have the same girth and silence, and so do all the dolls inside them, whatever their paints.
pub spec fn is_alike(was: Paintbox, doll: Doll, now: Paintbox, image: Doll) -> Bool {
  decreases level_of(was, doll)

  (held, holds) = (was.inside(doll), now.inside(image))
  doll.girth == image.girth
    and doll.is_silent == image.is_silent
    and holds.size == held.size
    and every i, inner in held { is_alike(was, inner, now, holds[i]) }
}

// She stands at `place` and at each of its echoes, and every doll outside them is just as she was.
pub spec fn is_pasted(was: Piece, now: Piece, place: Place, her: Doll) -> Bool {
  opaque
  now.families.size == was.families.size and every family, doll in was.families {
    if place == Place { family, repeat: place.repeat } {
      now.families[family] == her
    } else {
      doll == now.families[family]
        and is_pasted_within(was.box, now.box, doll, slot_of(was, place), her)
    }
  }
}

spec fn is_pasted_within(was: Paintbox, now: Paintbox, doll: Doll, slot: Slot, her: Doll) -> Bool {
  decreases level_of(was, doll)

  (held, holds) = (was.inside(doll), now.inside(doll))
  holds.size == held.size and every i, inner in held {
    if slot.paint == doll.paint and slot.position == i {
      holds[i] == her
    } else {
      holds[i] == inner and is_pasted_within(was, now, inner, slot, her)
    }
  }
}

// The paint holds the same dolls in both, in the same paints, at every depth.
pub spec fn is_intact(was: Paintbox, now: Paintbox, paint: Paint?) -> Bool {
  decreases level_of(was, Doll { paint })

  dolls = was.inside(Doll { paint })
  dolls == now.inside(Doll { paint }) and every inner in dolls { is_intact(was, now, inner.paint) }
}

// Each paint is given one of its own, and so is each paint inside it.
pub spec fn are_given_apart(hers: Paintbox, given: Map<Paint, Paint>) -> Bool {
  every paint, new in given {
    hers.insides.get(paint) is some(dolls)
      and (every other, other_new in given { other == paint or other_new != new })
      and every doll in dolls {
        if doll.paint is some(inner) { given.has(inner) }
      }
  }
}

// A paint that's intact is kept, and any other gives way to one that's not worn elsewhere.
pub spec fn are_given_as_needed(
  hers: Paintbox,
  box: Paintbox,
  given: Map<Paint, Paint>,
  elsewhere: Map<Paint, Insides>,
) -> Bool {
  every paint, new in given {
    if is_intact(hers, box, paint) { new == paint } else { not elsewhere.has(new) }
  }
}

pub spec fn is_copy(held: [Doll], holds: [Doll], given: Map<Paint, Paint>) -> Bool {
  holds.size == held.size and every i, doll in held { is_renamed(doll, holds[i], given) }
}

// `filled` is the piece's insides, with those of her paints copied into the ones they're given.
pub spec fn has_copies(
  hers: Paintbox,
  box: Paintbox,
  filled: Map<Paint, Insides>,
  given: Map<Paint, Paint>,
) -> Bool {
  (every paint, new in given {
    hers.insides.get(paint) is some(held)
      and filled.get(new) is some(holds)
      and is_copy(held, holds, given)
  })
    and every paint, dolls in box.insides {
      (any _, new in given { new == paint }) or filled.get(paint) == dolls
    }
}

// A paint that's worn elsewhere is written over only with what it holds already.
pub proof fn copies_keep_the_rest(
  hers: Paintbox,
  box: Paintbox,
  filled: Map<Paint, Insides>,
  given: Map<Paint, Paint>,
  elsewhere: Map<Paint, Insides>,
) {
  require are_given_as_needed(hers, box, given, elsewhere), has_copies(hers, box, filled, given)
  claim every paint, dolls in box.insides {
    if elsewhere.has(paint) { filled.get(paint) == dolls }
  }
}

// The paints that are worn elsewhere hold what they did, apart from her, and wear no others.
spec fn are_kept(
  was: Paintbox,
  now: Paintbox,
  elsewhere: Map<Paint, Insides>,
  slot: Slot,
  her: Doll,
) -> Bool {
  every paint, _ in elsewhere {
    was.insides.get(paint) is some(held)
      and if now.insides.get(paint) is some(holds) {
        holds.size == held.size and every i, doll in held {
          if slot.paint == paint and slot.position == i {
            holds[i] == her
          } else {
            holds[i] == doll and is_described(doll, elsewhere)
          }
        }
      }
  }
}

proof fn only_she_changes(
  was: Paintbox,
  now: Paintbox,
  doll: Doll,
  elsewhere: Map<Paint, Insides>,
  slot: Slot,
  her: Doll,
) {
  require are_kept(was, now, elsewhere, slot, her)
  require is_described(doll, elsewhere), is_described(doll, now.insides)
  claim is_pasted_within(was, now, doll, slot, her)
  decreases level_of(was, doll)

  prove every i, inner in was.inside(doll) {
    if not (slot.paint == doll.paint and slot.position == i) {
      now.inside(doll)[i] == inner and is_pasted_within(was, now, inner, slot, her)
    }
  } by {
    only_she_changes(was, now, inner, elsewhere, slot, her)
  }
}

pub proof fn families_take_her(
  was: Piece,
  now: Piece,
  place: Place,
  elsewhere: Map<Paint, Insides>,
  her: Doll,
) {
  spec slot = slot_of(was, place)

  require was.doll_at(place) is not none, place.path.is_empty() or slot.paint is not none
  require are_kept(was.box, now.box, elsewhere, slot, her)
  require now.families.size == was.families.size
  require every family, doll in was.families {
    if place == Place { family, repeat: place.repeat } {
      now.families[family] == her
    } else {
      doll == now.families[family] and is_described(doll, elsewhere)
    }
  }

  claim is_pasted(was, now, place, her) and is_described(her, now.box.insides)
  claim place.path.is_empty() or now.box.inside(Doll { paint: slot.paint }).has(her)

  if place.parent() is some(parent) {
    way_in_is_kept(was.box, now.box, was.families[place.family], parent.path, elsewhere, slot, her)
  }

  prove every family, doll in was.families {
    if place != Place { family, repeat: place.repeat } {
      is_pasted_within(was.box, now.box, doll, slot, her)
    }
  } by {
    only_she_changes(was.box, now.box, doll, elsewhere, slot, her)
  }
}

// The dolls around her parent are of higher levels, so none of them wears her parent's paint.
proof fn way_in_is_kept(
  was: Paintbox,
  now: Paintbox,
  outermost: Doll,
  path: [Int],
  elsewhere: Map<Paint, Insides>,
  slot: Slot,
  her: Doll,
) {
  require are_kept(was, now, elsewhere, slot, her)
  require is_described(outermost, elsewhere), is_described(outermost, now.insides)
  require doll_along(was, outermost, path) is some(doll)
    and level_of(was, doll) >= level_of(was, Doll { paint: slot.paint })
  claim doll_along(was, outermost, path) is some(doll)
    and is_described(doll, elsewhere)
    and is_described(doll, now.insides)
  decreases path.size

  if path.size > 0 {
    way_in_is_kept(was, now, outermost, path[..path.size - 1], elsewhere, slot, her)
  }
}

// The paint that each is given holds copies of its dolls, unless it's her parent's.
spec fn are_copied(
  hers: Paintbox,
  now: Paintbox,
  given: Map<Paint, Paint>,
  parent: Paint?,
) -> Bool {
  every paint, new in given {
    hers.insides.get(paint) is some(held)
      and if now.insides.get(new) is some(holds) { parent == new or is_copy(held, holds, given) }
  }
}

// No doll contains itself, so her parent's paint is nowhere inside her.
pub proof fn renaming_is_alike(
  hers: Paintbox,
  doll: Doll,
  now: Paintbox,
  image: Doll,
  given: Map<Paint, Paint>,
  parent: Paint?,
) {
  require are_copied(hers, now, given, parent)
  require is_renamed(doll, image, given), is_described(image, now.insides)
  require parent is none or level_of(now, image) < level_of(now, Doll { paint: parent })
  claim is_alike(hers, doll, now, image)
  decreases level_of(hers, doll)

  (held, holds) = (hers.inside(doll), now.inside(image))
  prove every i, inner in held { is_alike(hers, inner, now, holds[i]) } by {
    renaming_is_alike(hers, inner, now, holds[i], given, parent)
  }
}

// Given the same time to fill, dolls that are alike have exactly the same hits.
pub proof fn alike_dolls_sound_alike(
  was: Paintbox,
  doll: Doll,
  now: Paintbox,
  image: Doll,
  whole: Beat,
) {
  require is_alike(was, doll, now, image)
  claim beats_of_doll(was, doll, whole) == beats_of_doll(now, image, whole)
  decreases (level_of(was, doll), was.inside(doll).size + 1)

  sisters_sound_alike(was, doll, now, image, whole, was.inside(doll).size)
}

proof fn sisters_sound_alike(
  was: Paintbox,
  doll: Doll,
  now: Paintbox,
  image: Doll,
  whole: Beat,
  count: Int,
) {
  spec held = was.inside(doll)
  spec holds = now.inside(image)

  require is_alike(was, doll, now, image), 0 <= count <= held.size

  claim beats_of_first(was, doll, whole, count) == beats_of_first(now, image, whole, count)

  decreases (level_of(was, doll), count)

  if count > 0 {
    last = count - 1
    sisters_sound_alike(was, doll, now, image, whole, last)
    prove every i, inner in held { inner.girth == holds[i].girth }
    prove every size in 0..=held.size { girth_of(held[..size]) == girth_of(holds[..size]) }
    alike_dolls_sound_alike(was, held[last], now, holds[last], share_of(whole, held, last))
  }
}
