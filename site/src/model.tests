// A slow, plain account of what a piece plays, for tests to compare the real one with. It calls
// none of the code that it checks, and works from the smallest dolls outward, where that works in.
import ./doll { Doll }
import ./fraction { Fraction }
import ./piece { Piece, Place }

// A hit at `start / scale` bars, which lasts for `length / scale`. Neither is in lowest terms.
pub data PlainHit { place: Place, start: i128, length: i128, scale: i128 }

pub fn PlainHit.starts_at(self, time: Fraction) -> Bool {
  @start * time.bottom == @scale * time.top
}

pub fn PlainHit.lasts(self, length: Fraction) -> Bool {
  @length * length.bottom == @scale * length.top
}

pub fn PlainHit.coincides_with(self, other: PlainHit) -> Bool {
  @start * other.scale == other.start * @scale
}

// Whether it's under `ms` from `other`, once that has been put off by `bars`.
pub fn PlainHit.is_within(self, ms: Int, other: PlainHit, bars: Int, bar_ms: Int) -> Bool {
  apart = (other.start + other.scale * bars) * @scale - @start * other.scale
  apart.abs() * bar_ms < @scale * other.scale * ms
}

pub fn loop_bars(piece: Piece) -> Int {
  var bars = 1
  while piece.families.any(doll => bars % doll.girth != 0) { bars += 1 }
  bars
}

// Family by family, and each family's in order of time.
pub fn hits(piece: Piece) -> List<PlainHit> {
  var found = List<PlainHit>()
  for family, doll in piece.families {
    for repeat in 0..loop_bars(piece) / doll.girth {
      for hit in in_one_bar(piece, doll) {
        found.push(moved(hit, Place { ..hit.place, family, repeat }, repeat * doll.girth, doll, 1))
      }
    }
  }

  found
}

// The different moments of these hits, in order. Each is the hit that's on the top shelf.
pub fn moments(all: [PlainHit]) -> List<PlainHit> {
  var found = all.filter(hit => {
    not all.any(other => other.place.family < hit.place.family and other.coincides_with(hit))
  })

  found.sort_with((a, b) => a.start * b.scale < b.start * a.scale)
  found
}

// Cuts the moments wherever one isn't under 50 ms after the last, and then joins the loop's ends.
pub fn runs(piece: Piece, in_order: [PlainHit]) -> List<List<PlainHit>> {
  var found = List<List<PlainHit>>()
  for i, moment in in_order {
    if i == 0 or not in_order[i - 1].is_within(50, moment, 0, piece.bar_ms) { found.push([]) }
    found[found.size - 1].push(moment)
  }

  if found.size > 1
      and in_order[in_order.size - 1].is_within(50, in_order[0], loop_bars(piece), piece.bar_ms) {
    opening = found.remove(0)
    found[found.size - 1].extend(opening)
  }

  found.filter(run => run.size > 1)
}

// The runs of six moments or more that no one family has every hit of.
pub fn runs_together(piece: Piece) -> List<List<PlainHit>> {
  all = hits(piece)
  runs(piece, moments(all)).filter(run => {
    run.size >= 6 and not [0, 1, 2].any(family => {
      run.all(moment => all.any(hit => hit.place.family == family and hit.coincides_with(moment)))
    })
  })
}

// What a doll would play if she lasted one bar.
fn in_one_bar(piece: Piece, doll: Doll) -> List<PlainHit> {
  if doll.is_silent { return [] }
  paint =
    doll.paint else return [PlainHit { place: Place { family: 0 }, start: 0, length: 1, scale: 1 }]
  sisters = piece.box.insides[paint]
  var found = List<PlainHit>()
  for position, inner in sisters {
    for hit in in_one_bar(piece, inner) {
      place = Place { family: 0, path: [position] + hit.place.path }
      found.push(moved(hit, place, shares(sisters[..position]), inner, shares(sisters)))
    }
  }

  found
}

fn shares(dolls: [Doll]) -> Int { dolls.sum(doll => Int(doll.girth)) }

// Where a hit in `doll` falls, if `earlier` shares come before her and `per_bar` make a bar.
fn moved(hit: PlainHit, place: Place, earlier: Int, doll: Doll, per_bar: Int) -> PlainHit {
  PlainHit {
    place,
    start: hit.scale * earlier + hit.start * doll.girth,
    length: hit.length * doll.girth,
    scale: hit.scale * per_bar,
  }
}
