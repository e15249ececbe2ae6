// What only Paste's proofs need: which paints she keeps, and that she sounds as she did. The rest
// is in renamed.stet. None of this runs.
import ./doll { Doll, Insides, Paint }
import ./paintbox { Paintbox, level_of }
import ./renamed { is_image }
import ./rhythm { Beat, beats_of_doll, beats_of_first, girth_of, share_of }

// They have the same girth and silence, and so do all the dolls inside them, whatever their paints.
pub spec fn is_alike(was: Paintbox, doll: Doll, now: Paintbox, image: Doll) -> Bool {
  is_image(was, doll, now, image, :forwards)
}

// The paint holds the same dolls in both, in the same paints, at every depth.
pub spec fn is_intact(was: Paintbox, now: Paintbox, paint: Paint?) -> Bool {
  decreases level_of(was, Doll { paint })

  dolls = was.inside(Doll { paint })
  dolls == now.inside(Doll { paint }) and every inner in dolls { is_intact(was, now, inner.paint) }
}

// A paint that's intact is kept, and any other gives way to one that's not worn elsewhere.
pub spec fn are_given_as_needed(
  hers: Paintbox,
  box: Paintbox,
  given: Map<Paint, Paint>,
  elsewhere: Map<Paint, Insides>,
) -> Bool {
  every paint, new in given {
    if is_intact(hers, box, paint) { new == paint } else { not elsewhere.has(new) }
  }
}

// Given the same time to fill, dolls that are alike have exactly the same hits.
pub proof fn alike_dolls_sound_alike(
  was: Paintbox,
  doll: Doll,
  now: Paintbox,
  image: Doll,
  whole: Beat,
) {
  require is_alike(was, doll, now, image)
  claim beats_of_doll(was, doll, whole) == beats_of_doll(now, image, whole)
  decreases (level_of(was, doll), was.inside(doll).size + 1)

  sisters_sound_alike(was, doll, now, image, whole, was.inside(doll).size)
}

proof fn sisters_sound_alike(
  was: Paintbox,
  doll: Doll,
  now: Paintbox,
  image: Doll,
  whole: Beat,
  count: Int,
) {
  spec held = was.inside(doll)
  spec holds = now.inside(image)

  require is_alike(was, doll, now, image), 0 <= count <= held.size

  claim beats_of_first(was, doll, whole, count) == beats_of_first(now, image, whole, count)

  decreases (level_of(was, doll), count)

  if count > 0 {
    last = count - 1
    sisters_sound_alike(was, doll, now, image, whole, last)
    prove every i, inner in held { inner.girth == holds[i].girth }
    prove every size in 0..=held.size { girth_of(held[..size]) == girth_of(holds[..size]) }
    alike_dolls_sound_alike(was, held[last], now, holds[last], share_of(whole, held, last))
  }
}
