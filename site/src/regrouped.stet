// Why grouping and ungrouping move no hit. One is the other in reverse, so both are described by a
// nested row and a flat one. None of this runs.
import ./doll { Doll, Paint }
import ./paintbox { Paintbox, is_described, level_of }
import ./piece { Piece }
import ./rhythm {
  Beat, beats_of, beats_of_doll, beats_of_family, beats_of_first, girth_of, round_of, share_of,
}

// In a loop of any length they have the same hits, one for one, in the same families.
pub spec fn have_same_hits(a: Piece, b: Piece) -> Bool {
  opaque
  every bars: Int { are_same_times(beats_of(a, bars), beats_of(b, bars)) }
}

spec fn are_same_times(a: [Beat], b: [Beat]) -> Bool {
  a.size == b.size and every i, beat in a { is_same_time(beat, b[i]) }
}

spec fn is_same_time(a: Beat, b: Beat) -> Bool {
  opaque
  a.family == b.family and a.from * b.scale == b.from * a.scale and a.to * b.scale == b.to * a.scale
}

// `flat` is `nested` with the doll at `at` giving way to those `inside` her. Each doll has the same
// paint and the same part of the row's time in both, and is heard in both or in neither.
pub spec fn is_spread(nested: [Doll], at: Int, inside: [Doll], flat: [Doll]) -> Bool {
  her = nested.get(at) else return false
  inside.size > 0
    and flat.size == nested.size - 1 + inside.size
    and (every i in 0..at { is_same_share(nested, i, flat, i) })
    and (every i in at + 1..nested.size { is_same_share(nested, i, flat, i + inside.size - 1) })
    and every i, inner in inside {
      flat[at + i].paint == inner.paint
        and flat[at + i].is_silent == (inner.is_silent or her.is_silent)
        and her.girth * inner.girth * girth_of(flat)
          == flat[at + i].girth * girth_of(nested) * girth_of(inside)
    }
}

spec fn is_same_share(a: [Doll], i: Int, b: [Doll], j: Int) -> Bool {
  (some(one), some(other)) = (a.get(i), b.get(j)) else return false
  one == Doll { ..other, girth: one.girth } and one.girth * girth_of(b) == other.girth * girth_of(a)
}

// Two paintboxes that differ in one row.
pub spec data Regrouping { nested: Paintbox, flat: Paintbox, paint: Paint, at: Int }

pub spec fn Regrouping.holds(self) -> Bool {
  every paint, row in @nested.insides {
    if @flat.insides.get(paint) is some(flat_row) {
      if paint == @paint {
        row.get(@at) is some(her) and is_spread(row, @at, @nested.inside(her), flat_row)
      } else {
        row == flat_row
      }
    }
  }
}

// The same doll in each paintbox, with the time that she has there.
spec data Pair { nested: Doll, nested_time: Beat, flat: Doll, flat_time: Beat }

spec fn Regrouping.matches(self, pair: Pair) -> Bool {
  pair.nested.paint == pair.flat.paint
    and is_described(pair.nested, @nested.insides)
    and is_described(pair.flat, @flat.insides)
    and is_same_time(pair.nested_time, pair.flat_time)
}

pub proof fn no_hit_moves(nested: Piece, flat: Piece, paint: Paint, at: Int) {
  require nested.families == flat.families
  require Regrouping { nested: nested.box, flat: flat.box, paint, at }.holds()
  claim have_same_hits(nested, flat) and have_same_hits(flat, nested)

  prove every bars: Int { are_same_times(beats_of(nested, bars), beats_of(flat, bars)) } by {
    families_agree(nested, flat, paint, at, bars, nested.families.size)
  }
}

proof fn families_agree(nested: Piece, flat: Piece, paint: Paint, at: Int, bars: Int, count: Int) {
  require nested.families == flat.families and 0 <= count <= nested.families.size
  require Regrouping { nested: nested.box, flat: flat.box, paint, at }.holds()
  claim are_same_times(
    range_list(0, count).flat_map(family => beats_of_family(nested, family, bars)),
    range_list(0, count).flat_map(family => beats_of_family(flat, family, bars)),
  )

  if count > 0 {
    families_agree(nested, flat, paint, at, bars, count - 1)
    doll = nested.families[count - 1]
    rounds_agree(
      Regrouping { nested: nested.box, flat: flat.box, paint, at },
      doll,
      count - 1,
      bars / doll.girth,
    )
  }
}

spec fn rounds(box: Paintbox, doll: Doll, family: Int, count: Int) -> [Beat] {
  range_list(0, count)
    .flat_map(repeat => beats_of_doll(box, doll, round_of(family, repeat, doll.girth)))
}

proof fn rounds_agree(boxes: Regrouping, doll: Doll, family: Int, count: Int) {
  require boxes.holds(),
    is_described(doll, boxes.nested.insides),
    is_described(doll, boxes.flat.insides)
  claim are_same_times(
    rounds(boxes.nested, doll, family, count),
    rounds(boxes.flat, doll, family, count),
  )

  if count > 0 {
    rounds_agree(boxes, doll, family, count - 1)
    time = round_of(family, count - 1, doll.girth)
    dolls_agree(boxes, Pair { nested: doll, nested_time: time, flat: doll, flat_time: time })
  }
}

proof fn dolls_agree(boxes: Regrouping, pair: Pair) {
  require boxes.holds(), boxes.matches(pair), pair.nested.is_silent == pair.flat.is_silent
  claim are_same_times(
    beats_of_doll(boxes.nested, pair.nested, pair.nested_time),
    beats_of_doll(boxes.flat, pair.flat, pair.flat_time),
  )
  decreases (level_of(boxes.nested, pair.nested), 2, 0)

  if pair.nested.paint is not none {
    sisters_agree(boxes, pair, boxes.nested.inside(pair.nested).size)
  }
}

// How many dolls of the flat row stand for the first `count` of the nested one.
spec fn Regrouping.flat_count(self, parent: Doll, count: Int) -> Int {
  her = @nested.inside(parent).get(@at) else return count
  if parent.paint == @paint and count > @at { count + @nested.inside(her).size - 1 } else { count }
}

// The first `count` dolls inside sound the same in both, and end at the same time.
spec fn Regrouping.agree_up_to(self, pair: Pair, count: Int) -> Bool {
  (row, flat_row) = (@nested.inside(pair.nested), @flat.inside(pair.flat))
  flat_count = @flat_count(pair.nested, count)
  0 <= count <= row.size
    and 0 <= flat_count <= flat_row.size
    and girth_of(row[..count]) * girth_of(flat_row)
      == girth_of(flat_row[..flat_count]) * girth_of(row)
    and are_same_times(
      beats_of_first(@nested, pair.nested, pair.nested_time, count),
      beats_of_first(@flat, pair.flat, pair.flat_time, flat_count),
    )
}

proof fn sisters_agree(boxes: Regrouping, pair: Pair, count: Int) {
  require boxes.holds(), boxes.matches(pair), pair.nested.paint is not none
  require 0 <= count <= boxes.nested.inside(pair.nested).size
  claim boxes.agree_up_to(pair, count)
  decreases (level_of(boxes.nested, pair.nested), 1, count)

  if count == 0 { return }
  (row, flat_row) = (boxes.nested.inside(pair.nested), boxes.flat.inside(pair.flat))
  (i, j) = (count - 1, boxes.flat_count(pair.nested, count - 1))
  sisters_agree(boxes, pair, i)
  if pair.nested.paint == boxes.paint and i == boxes.at {
    inside = boxes.nested.inside(row[i])
    group_agrees(boxes, pair, inside.size)
    group_ends(row, i, inside, flat_row)
    return
  }

  prove is_same_share(row, i, flat_row, j)
  next = Pair {
    nested: row[i],
    nested_time: share_of(pair.nested_time, row, i),
    flat: flat_row[j],
    flat_time: share_of(pair.flat_time, flat_row, j),
  }

  shares_agree(pair, row, i, flat_row, j)
  dolls_agree(boxes, next)
  joined(
    beats_of_first(boxes.nested, pair.nested, pair.nested_time, i),
    beats_of_first(boxes.flat, pair.flat, pair.flat_time, j),
    beats_of_doll(boxes.nested, next.nested, next.nested_time),
    beats_of_doll(boxes.flat, next.flat, next.flat_time),
  )
}

// What's heard of the nested row, as far as the first `count` dolls inside the group.
spec fn Regrouping.heard_into_group(self, pair: Pair, count: Int) -> [Beat] {
  row = @nested.inside(pair.nested)
  her = row.get(@at) else return []
  beats_of_first(@nested, pair.nested, pair.nested_time, @at)
    + if her.is_silent {
      []
    } else {
      beats_of_first(@nested, her, share_of(pair.nested_time, row, @at), count)
    }
}

// The first `count` dolls inside the group end just as those of the flat row do.
spec fn ends_inside(row: [Doll], at: Int, inside: [Doll], count: Int, flat_row: [Doll]) -> Bool {
  0 <= at < row.size
    and 0 <= count <= inside.size
    and at + count <= flat_row.size
    and (girth_of(row[..at]) * girth_of(inside) + row[at].girth * girth_of(inside[..count]))
        * girth_of(flat_row)
      == girth_of(flat_row[..at + count]) * (girth_of(row) * girth_of(inside))
}

proof fn group_agrees(boxes: Regrouping, pair: Pair, count: Int) {
  spec row = boxes.nested.inside(pair.nested)
  spec flat_row = boxes.flat.inside(pair.flat)

  require boxes.holds(), boxes.matches(pair), pair.nested.paint == boxes.paint
  require boxes.agree_up_to(pair, boxes.at), boxes.at < row.size
  require 0 <= count <= boxes.nested.inside(row[boxes.at]).size

  claim ends_inside(row, boxes.at, boxes.nested.inside(row[boxes.at]), count, flat_row)
  claim are_same_times(
    boxes.heard_into_group(pair, count),
    beats_of_first(boxes.flat, pair.flat, pair.flat_time, boxes.at + count),
  )

  decreases (level_of(boxes.nested, pair.nested), 0, count)

  if count == 0 { return }
  (at, i, inside) = (boxes.at, count - 1, boxes.nested.inside(row[boxes.at]))
  group_agrees(boxes, pair, i)
  next = Pair {
    nested: inside[i],
    nested_time: share_of(share_of(pair.nested_time, row, at), inside, i),
    flat: flat_row[at + i],
    flat_time: share_of(pair.flat_time, flat_row, at + i),
  }

  inner_shares_agree(pair, row, at, inside, i, flat_row)
  if not row[at].is_silent {
    dolls_agree(boxes, next)
    joined(
      boxes.heard_into_group(pair, i),
      beats_of_first(boxes.flat, pair.flat, pair.flat_time, at + i),
      beats_of_doll(boxes.nested, next.nested, next.nested_time),
      beats_of_doll(boxes.flat, next.flat, next.flat_time),
    )
  }
}

proof fn shares_agree(pair: Pair, a: [Doll], i: Int, b: [Doll], j: Int) {
  require is_same_time(pair.nested_time, pair.flat_time), is_same_share(a, i, b, j)
  require girth_of(a[..i]) * girth_of(b) == girth_of(b[..j]) * girth_of(a)
  claim girth_of(a[..i + 1]) * girth_of(b) == girth_of(b[..j + 1]) * girth_of(a)
  claim is_same_time(share_of(pair.nested_time, a, i), share_of(pair.flat_time, b, j))

  points_agree(pair, girth_of(a[..i]), girth_of(a), girth_of(b[..j]), girth_of(b))
  points_agree(
    pair,
    girth_of(a[..i]) + a[i].girth,
    girth_of(a),
    girth_of(b[..j]) + b[j].girth,
    girth_of(b),
  )
}

proof fn inner_shares_agree(
  pair: Pair,
  row: [Doll],
  at: Int,
  inside: [Doll],
  i: Int,
  flat_row: [Doll],
) {
  require is_same_time(pair.nested_time, pair.flat_time), is_spread(row, at, inside, flat_row)
  require i < inside.size, ends_inside(row, at, inside, i, flat_row)
  claim ends_inside(row, at, inside, i + 1, flat_row)
  claim is_same_time(
    share_of(share_of(pair.nested_time, row, at), inside, i),
    share_of(pair.flat_time, flat_row, at + i),
  )

  (total, flat_total) = (girth_of(row) * girth_of(inside), girth_of(flat_row))
  from = girth_of(row[..at]) * girth_of(inside) + row[at].girth * girth_of(inside[..i])
  flat_from = girth_of(flat_row[..at + i])
  points_agree(pair, from, total, flat_from, flat_total)
  points_agree(
    pair,
    from + row[at].girth * inside[i].girth,
    total,
    flat_from + flat_row[at + i].girth,
    flat_total,
  )
}

proof fn group_ends(row: [Doll], at: Int, inside: [Doll], flat_row: [Doll]) {
  require inside.size > 0, ends_inside(row, at, inside, inside.size, flat_row)
  claim girth_of(row[..at + 1]) * girth_of(flat_row)
    == girth_of(flat_row[..at + inside.size]) * girth_of(row)

  prove girth_of(inside[..inside.size]) == girth_of(inside) and girth_of(inside) > 0
}

// The same fraction of the way through the same time is the same moment.
proof fn points_agree(pair: Pair, part: Int, total: Int, flat_part: Int, flat_total: Int) {
  spec a = pair.nested_time
  spec b = pair.flat_time

  require is_same_time(a, b), part * flat_total == flat_part * total

  claim (a.from * total + (a.to - a.from) * part) * (b.scale * flat_total)
    == (b.from * flat_total + (b.to - b.from) * flat_part) * (a.scale * total)
}

proof fn joined(a: [Beat], b: [Beat], more_a: [Beat], more_b: [Beat]) {
  require are_same_times(a, b), are_same_times(more_a, more_b)
  claim are_same_times(a + more_a, b + more_b)
}
