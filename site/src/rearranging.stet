// The changes that rearrange a doll and her sisters. They're made to her parent's paint, and so
// echo wherever that's worn.
import ./doll { Count, Doll, Insides, Paint, Refusal, max_inside }
import ./draft { Draft }
import ./grouping { grouped, ungrouped }
import ./paintbox { is_described }
import ./piece { Piece, Place }
import ./regrouped { have_same_hits, is_spread, no_hit_moves }

pub type Rearrangement = earlier | later | start_here | twin | take_out | group(Count) | ungroup

// The dolls in a doll of this paint, and the position of one of them.
pub data Row { paint: Paint, dolls: List<Doll>, at: Int } where 0 <= at < dolls.size

// An outermost doll stands in no row.
pub fn row_of(piece: Piece, place: Place) -> Row? {
  parent = try piece.doll_at(try place.parent())
  Row { paint: try parent.paint, dolls: piece.box.inside(parent), at: try place.path.last() }
}

// Whether it has anything to act on. If it does, it may still be refused for breaking a limit.
pub fn is_offered(piece: Piece, place: Place, how: Rearrangement) -> Bool {
  row = row_of(piece, place) else return false
  match how {
    :earlier | :start_here => row.at > 0
    :later => row.at + 1 < row.dolls.size
    :twin | :take_out => true
    :group(count) => count < row.dolls.size and row.at + count <= row.dolls.size
    :ungroup => row.dolls[row.at].paint is not none
  }
}

// One that isn't offered changes nothing.
pub fn rearrange(piece: Piece, place: Place, how: Rearrangement) -> Piece {
  claim if succeeds {
    result.bar_ms == piece.bar_ms and is_rearranged(piece, result, place, how)
  }

  claim if succeeds and how is :group(_) | :ungroup { have_same_hits(piece, result) }

  if not is_offered(piece, place, how) { return piece }
  var draft = Draft { families: piece.families, insides: piece.box.insides }
  Row { paint, dolls, at } = row_of(piece, place) else panic("she has sisters")
  row = match how {
    :earlier => swapped(dolls, at - 1)
    :later => swapped(dolls, at)
    :start_here => dolls[at..] + dolls[..at]
    :twin => dolls[..at + 1] + dolls[at..]
    :take_out => dolls[..at] + dolls[at + 1..]
    :group(count) => {
      fresh = draft.unused_paint()
      (outside, inside) = grouped(dolls, at, count, fresh)
      draft.insides[fresh] = inside
      outside
    }
    :ungroup => {
      // A row that's too long is the plainer reason, where the shares wouldn't fit either.
      inside = piece.box.inside(dolls[at])
      if dolls.size - 1 + inside.size > max_inside { fail Refusal.row_too_long }
      ungrouped(dolls, at, inside)
    }
  }

  if row.size > max_inside { fail Refusal.row_too_long }
  draft.insides[paint] = Insides.of(row) else fail Refusal.row_too_short
  changed = Piece(draft.families, draft.insides, piece.bar_ms)
  prove if how is :group(_) { have_same_hits(piece, changed) } by {
    no_hit_moves(changed, piece, paint, at)
  }

  prove if how is :ungroup { have_same_hits(piece, changed) } by {
    no_hit_moves(piece, changed, paint, at)
  }

  changed
}

// Only her row changes, among the paints that are worn both before and after.
pub spec fn is_rearranged(was: Piece, now: Piece, place: Place, how: Rearrangement) -> Bool {
  opaque
  if not is_offered(was, place, how) { return now == was }
  row = row_of(was, place) else return false
  now.families == was.families and every paint, held in was.box.insides {
    if now.box.insides.get(paint) is some(holds) {
      if paint == row.paint {
        is_row_as_asked(was, now, held, holds, row.at, how)
      } else {
        holds == held
      }
    }
  }
}

spec fn is_row_as_asked(
  was: Piece,
  now: Piece,
  held: [Doll],
  holds: [Doll],
  at: Int,
  how: Rearrangement,
) -> Bool {
  her = held.get(at) else return false
  match how {
    :earlier => holds.get(at - 1) == her and holds.without(at - 1) == held.without(at)
    :later => holds.get(at + 1) == her and holds.without(at + 1) == held.without(at)
    :start_here => holds.size == held.size
      and every i, doll in holds { doll == held[(at + i) % held.size] }
    :twin => holds.get(at + 1) == her and holds.without(at + 1) == held
    :take_out => holds == held.without(at)
    :group(count) => holds.get(at) is some(group)
      and not group.is_silent
      and not is_described(group, was.box.insides)
      and now.box.inside(group).size == count
      and is_spread(holds, at, now.box.inside(group), held)
    :ungroup => is_spread(held, at, was.box.inside(her), holds)
  }
}

fn swapped(dolls: [Doll], first: Int) -> List<Doll> {
  dolls[..first] + [dolls[first + 1], dolls[first]] + dolls[first + 2..]
}
