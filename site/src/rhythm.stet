// What a piece should play, written plainly for claims to use. None of this runs.
import ./doll { Doll }
import ./fraction { Fraction }
import ./paintbox { Paintbox, level_of }
import ./piece { Piece }

// Where a doll stands, and her time, which is from `from / scale` to `to / scale` bars.
pub spec data Beat { family: Int, repeat: Int, path: List<Int>, from: Int, to: Int, scale: Int }

pub spec fn Beat.starts_at(self, time: Fraction) -> Bool {
  time.top * @scale == @from * time.bottom
}

pub spec fn Beat.lasts(self, length: Fraction) -> Bool {
  length.top * @scale == (@to - @from) * length.bottom
}

// All that's heard in a loop of this many bars, family by family.
pub spec fn beats_of(piece: Piece, bars: Int) -> [Beat] {
  range_list(0, piece.families.size).flat_map(family => beats_of_family(piece, family, bars))
}

// An outermost doll lasts a bar for each unit of her girth, and then begins again.
pub spec fn beats_of_family(piece: Piece, family: Int, bars: Int) -> [Beat] {
  doll = piece.families.get(family) else return []
  range_list(0, bars / doll.girth).flat_map(repeat => {
    beats_of_doll(piece.box, doll, round_of(family, repeat, doll.girth))
  })
}

pub spec fn round_of(family: Int, repeat: Int, bars: Int) -> Beat {
  Beat { family, repeat, path: [], from: repeat * bars, to: (repeat + 1) * bars, scale: 1 }
}

// Nothing is heard of a silent doll. A bare one knocks once, and an open one shares out her time.
pub spec fn beats_of_doll(box: Paintbox, doll: Doll, whole: Beat) -> [Beat] {
  decreases (level_of(box, doll), box.inside(doll).size + 1)

  if doll.is_silent { return [] }
  sisters = box.inside(doll)
  if sisters.is_empty() { return [whole] }
  beats_of_first(box, doll, whole, sisters.size)
}

// What's heard of the first `count` dolls inside `parent`.
pub spec fn beats_of_first(box: Paintbox, parent: Doll, whole: Beat, count: Int) -> [Beat] {
  decreases (level_of(box, parent), count)

  sisters = box.inside(parent)
  last = sisters.get(count - 1) else return []
  beats_of_first(box, parent, whole, count - 1)
    + beats_of_doll(box, last, share_of(whole, sisters, count - 1))
}

pub spec fn share_of(whole: Beat, sisters: [Doll], position: Int) -> Beat {
  require 0 <= position < sisters.size

  (length, total) = (whole.to - whole.from, girth_of(sisters))
  from = whole.from * total + length * girth_of(sisters[..position])
  to = from + length * sisters[position].girth
  Beat { ..whole, path: whole.path + [position], from, to, scale: whole.scale * total }
}

pub spec fn girth_of(dolls: [Doll]) -> Int { dolls.sum(doll => Int(doll.girth)) }
