// A whole piece of music: up to three families of dolls, which share one paintbox.
import ./bounds { max_loop_bars }
import ./doll { Doll, Girth, Insides, Paint, Refusal, max_dolls, max_girth }
import ./paintbox { Paintbox, is_described }

pub const max_families = 3
pub const shortest_bar = 500
pub const longest_bar = 8000

pub type BarMs = Int where shortest_bar <= it <= longest_bar
pub type LoopBars = Int where 1 <= it <= max_loop_bars

// Each family's outermost doll.
pub type Families = List<Doll> where 1 <= it.size <= max_families

pub type Piece {
  pub readonly families: Families,
  pub readonly box: Paintbox,
  pub readonly bar_ms: BarMs,
}
  // No outermost doll wears a paint that has been forgotten.
  claim every doll in @families { is_described(doll, @box.insides) }

// Where a doll stands. A family that's shorter than the loop is repeated, and `repeat` says which
// time this is. `path` has the position of each doll on the way in from the outermost.
pub data Place { family: Int, repeat: Int = 0, path: List<Int> = [] }

// Paints that no doll wears are forgotten, which frees them to be used again.
pub fn Piece.new(take families: Families, insides: Map<Paint, Insides>, bar_ms: BarMs) -> Piece {
  claim if succeeds { result.families == families and result.bar_ms == bar_ms }
  claim if succeeds {
    every paint, dolls in result.box.insides { insides.get(paint) == dolls }
  }

  claim if succeeds {
    every doll in families { is_described(doll, result.box.insides) }
  }

  box = Paintbox(paints_in_use(families, insides))
  piece = Piece { families, box, bar_ms }
  if piece.is_crowded() { fail Refusal.too_many_dolls }
  piece
}

pub fn Piece.one_doll() -> Piece {
  Piece([Doll {}], Map(), 2400) catch _ { panic("one bare doll breaks no rule") }
}

pub fn Piece.at_tempo(self, bar_ms: BarMs) -> Piece {
  claim result.bar_ms == bar_ms and result.families == @families and result.box == @box

  Piece { ..self, bar_ms }
}

// The paints that these dolls wear, or that any doll inside them does.
pub fn paints_in_use(families: [Doll], insides: Map<Paint, Insides>) -> Map<Paint, Insides> {
  claim if succeeds {
    every paint, dolls in result { insides.get(paint) == dolls }
  }

  claim if succeeds {
    every doll in families { is_described(doll, result) }
  }

  claim if succeeds {
    every _, dolls in result {
      every doll in dolls { is_described(doll, result) }
    }
  }

  var used = Map<Paint, Insides>(), waiting: List<Doll> = copy families
  while waiting.pop() is some(doll) {
    invariant every outermost in families {
      is_described(outermost, used) or waiting.has(outermost)
    }

    invariant every _, dolls in used {
      every inner in dolls { is_described(inner, used) or waiting.has(inner) }
    }

    if doll.paint is some(paint) and not used.has(paint) {
      dolls = insides.get(paint) else fail Refusal.unknown_paint
      used[paint] = dolls
      waiting.extend(dolls)
    }
  }

  used
}

// This stops counting at the limit, since eight paints can describe millions of dolls.
fn Piece.is_crowded(self) -> Bool {
  var count = 0
  for family, outermost in @families {
    repeats = @repeats(family)
    var waiting: List<Doll> = [outermost]
    while waiting.pop() is some(doll) {
      count += repeats
      if count > max_dolls { return true }
      waiting.extend(@box.inside(doll))
    }
  }

  false
}

// How many bars pass before the families all start together again.
pub fn Piece.loop_bars(self) -> LoopBars {
  claim never panics
  claim every doll in @families { result % doll.girth == 0 }

  var bars = 1
  for family, doll in @families {
    invariant 0 < bars <= Int(max_girth).power(family)
    invariant every earlier in @families[..family] { bars % earlier.girth == 0 }

    bars = common_multiple(bars, doll.girth)
  }

  bars
}

fn common_multiple(bars: Int, girth: Girth) -> Int {
  require bars > 0
  claim 0 < result <= bars * girth and result % girth == 0
  claim every factor: Girth {
    if bars % factor == 0 { result % factor == 0 }
  }

  bars / bars.gcd(girth) * girth
}

pub fn Piece.repeats(self, family: Int) -> Int {
  require 0 <= family < @families.size

  @loop_bars() / @families[family].girth
}

pub fn Piece.doll_at(self, place: Place) -> Doll? {
  claim if result is not none { 0 <= place.family < @families.size }
  claim if result is not none {
    result == doll_along(@box, @families[place.family], place.path)
  }

  var doll = try @families.get(place.family)
  if not 0 <= place.repeat < @repeats(place.family) { return none }
  for depth, position in place.path {
    invariant doll_along(@box, @families[place.family], place.path[..depth]) == doll

    doll = try @box.inside(doll).get(position)
  }

  doll
}

pub spec fn doll_along(box: Paintbox, outermost: Doll, path: [Int]) -> Doll? {
  position = path.last() else return outermost
  parent = try doll_along(box, outermost, path[..path.size - 1])
  box.inside(parent).get(position)
}

// Returns `place` if a doll stands there, and otherwise the closest place around it that has one.
pub fn Piece.nearest_place(self, place: Place) -> Place {
  if place.family >= @families.size { return Place { family: @families.size - 1 } }
  var nearest = Place { ..place, repeat: min(place.repeat, @repeats(place.family) - 1) }
  while @doll_at(nearest) is none and nearest.parent() is some(parent) { nearest = parent }
  nearest
}

pub fn Place.parent(self) -> Place? {
  claim (result is none) == @path.is_empty()
  claim if result is some(parent) {
    parent.family == @family
      and parent.repeat == @repeat
      and parent.path.size + 1 == @path.size
      and parent.path.is_prefix_of(@path)
  }

  if @path.is_empty() { return none }
  Place { ..self, path: @path[..@path.size - 1] }
}

pub fn Place.child(self, position: Int) -> Place { Place { ..self, path: @path + [position] } }
