// The ways to change a piece. Each builds a new piece, which is refused if it would break a rule.
import ./backwards { turn_backwards }
import ./doll { Count, Doll, Girth, Paint, Refusal }
import ./draft { Draft }
import ./mirrored { is_turned }
import ./piece { Piece, Place }
import ./rearranging { Rearrangement, is_rearranged, rearrange }
import ./regrouped { have_same_hits }

pub type Change =
  | open(Count)
  | set_girth(Girth)
  | toggle_silence
  | repaint(Paint?)
  | give_own_paint
  | enclose(Count)
  | add_family
  | remove_family
  | rearrange(Rearrangement)
  | backwards

// Backwards counts as one, as it does at the workbench.
pub fn Change.is_rearrangement(self) -> Bool { self is :rearrange(_) | :backwards }

// Changes the doll at `place`, or her family.
pub fn apply(piece: Piece, place: Place, change: Change) -> Piece {
  // A change does what's asked, and leaves every other doll and the tempo as they were.
  claim if succeeds { result.bar_ms == piece.bar_ms }
  claim if succeeds and not change.is_rearrangement() {
    are_families_as_asked(piece, result, place, change)
      and are_insides_as_asked(piece, result, place, change)
      and is_fresh_paint_as_asked(piece, result, place, change)
  }

  claim if succeeds and change is :rearrange(how) { is_rearranged(piece, result, place, how) }
  claim if succeeds and change is :backwards { is_turned(piece, result, place) }

  // Grouping and ungrouping never add, lose or move a hit, by however little, in any family.
  claim if succeeds and change is :rearrange(:group(_) | :ungroup) { have_same_hits(piece, result) }

  doll = piece.doll_at(place) else panic("a change is made to a doll of the piece")
  var draft = Draft { families: piece.families, insides: piece.box.insides }
  match change {
    :open(count) => {
      // A doll who's already open keeps as many of her dolls as there's room for.
      paint = doll.paint else draft.unused_paint()
      draft.insides[paint] = List.filled_by(count, i => piece.box.inside(doll).get(i) else Doll {})
      draft.put(piece, place, Doll { ..doll, paint })
    }
    :set_girth(girth) => draft.put(piece, place, Doll { ..doll, girth })
    :toggle_silence => draft.put(piece, place, Doll { ..doll, is_silent: not doll.is_silent })
    :repaint(paint) => draft.put(piece, place, Doll { ..doll, paint })
    :give_own_paint => {
      shared = doll.paint else return piece
      paint = draft.unused_paint()
      draft.insides[paint] = piece.box.insides[shared]
      draft.put(piece, place, Doll { ..doll, paint })
    }
    :enclose(count) => draft.enclose(place.family, count)
    :add_family => draft.families.push(Doll {})
    :remove_family => _ = draft.families.remove(place.family)
    :rearrange(how) => return rearrange(piece, place, how)
    :backwards => return turn_backwards(piece, place)
  }

  Piece(draft.families, draft.insides, piece.bar_ms)
}

spec fn is_doll_as_asked(piece: Piece, was: Doll, now: Doll, change: Change) -> Bool {
  has_fresh_paint = now.paint is some(fresh)
    and not piece.box.insides.has(fresh)
    and now == Doll { ..was, paint: fresh }
  match change {
    :open(_) => if was.paint is none { has_fresh_paint } else { now == was }
    :set_girth(girth) => now == Doll { ..was, girth }
    :toggle_silence => now == Doll { ..was, is_silent: not was.is_silent }
    :repaint(paint) => now == Doll { ..was, paint }
    :give_own_paint => if was.paint is none { now == was } else { has_fresh_paint }
    :enclose(_) | :add_family | :remove_family => now == was
    :rearrange(_) | :backwards => false
  }
}

spec fn are_families_as_asked(was: Piece, now: Piece, place: Place, change: Change) -> Bool {
  outermost = was.families.get(place.family) else return false
  if change is :add_family { return now.families == was.families + [Doll {}] }
  if change is :remove_family { return now.families == was.families.without(place.family) }

  changed = now.families.get(place.family) else return false
  if now.families != was.families.with_item_at(place.family, changed) { return false }
  if change is :enclose(count) {
    return is_enclosed(outermost, changed, now.box.inside(changed), count)
  }

  if place.path.is_empty() {
    is_doll_as_asked(was, outermost, changed, change)
  } else {
    changed == outermost
  }
}

// The old doll has one share in `count`, of `count` times as many bars, so she keeps her speed.
spec fn is_enclosed(inner: Doll, outer: Doll, inside: [Doll], count: Count) -> Bool {
  outer.girth == inner.girth * count
    and not outer.is_silent
    and inside.size == count
    and inside[0] == Doll { ..inner, girth: 1 }
    and every position in 1..count { inside[position] == Doll {} }
}

// It's about the paints that are worn both before and after.
spec fn are_insides_as_asked(was: Piece, now: Piece, place: Place, change: Change) -> Bool {
  every paint, held in was.box.insides {
    if now.box.insides.get(paint) is some(holds) {
      size = if change is :open(count) and was.doll_at(place)?.paint == paint {
        count
      } else {
        held.size
      }

      holds.size == size and every position, doll in holds {
        before = held.get(position) else Doll {}
        if stands_in(was, place, paint, position) {
          is_doll_as_asked(was, before, doll, change)
        } else {
          doll == before
        }
      }
    }
  }
}

spec fn is_fresh_paint_as_asked(was: Piece, now: Piece, place: Place, change: Change) -> Bool {
  every paint, holds in now.box.insides {
    was.box.insides.has(paint) or match change {
      :open(count) => holds.size == count and holds.all(doll => doll == Doll {})
      :give_own_paint => was.doll_at(place) is some(doll) and holds == was.box.inside(doll)
      :enclose(_) => now.families.get(place.family)?.paint == paint
      else => false
    }
  }
}

// Whether `place` is at this position inside a doll of this paint.
spec fn stands_in(piece: Piece, place: Place, paint: Paint, position: Int) -> Bool {
  place.parent() is some(parent)
    and piece.doll_at(parent)?.paint == paint
    and place.path.last() == position
}

// Says why the change would be refused, if it would.
pub fn refusal_of(piece: Piece, place: Place, change: Change) -> Refusal? {
  _ = apply(piece, place, change) catch refusal { return refusal }
  none
}
