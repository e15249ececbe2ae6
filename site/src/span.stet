// A stretch of time, and how it's divided with nothing lost or left over.
import ./fraction { Fraction }

// It runs from `from / scale` to `to / scale`, in bars.
pub data Span { from: Int, to: Int, scale: Int = 1 } where 0 <= from < to and scale > 0

pub fn Span.start(self) -> Fraction {
  claim result.top * @scale == @from * result.bottom

  Fraction(@from, @scale)
}

pub fn Span.end(self) -> Fraction {
  claim result.top * @scale == @to * result.bottom

  Fraction(@to, @scale)
}

pub fn Span.length(self) -> Fraction {
  claim result.top * @scale == (@to - @from) * result.bottom

  Fraction(@to - @from, @scale)
}

pub fn Span.overlaps(self, other: Span) -> Bool {
  @start().is_before(other.end()) and other.start().is_before(@end())
}

pub fn Span.covers(self, other: Span) -> Bool {
  not other.start().is_before(@start()) and not @end().is_before(other.end())
}

// The parts' lengths, over one denominator, add up to exactly the whole's.
pub spec fn add_up_to(parts: [Span], whole: Span) -> Bool {
  first = parts.first() else return false
  (every part in parts { part.scale == first.scale })
    and parts.sum(part => part.to - part.from) * whole.scale
      == (whole.to - whole.from) * first.scale
}

// The first part starts with the whole, and each of the others starts as the one before it ends.
pub spec fn follow_on(parts: [Span], whole: Span) -> Bool {
  first = parts.first() else return false
  first.from * whole.scale == whole.from * first.scale
    and every i in 1..parts.size { parts[i].from == parts[i - 1].to }
}

// Gives each weight its share of the span.
pub fn Span.divide(self, weights: [Int]) -> List<Span> {
  require weights.size > 0, weights.all(weight => weight > 0)
  proved require max(@to, @scale) * weights.sum() <= Int.max_value()
  claim never panics
  claim add_up_to(result, self) and follow_on(result, self)
  claim result.size == weights.size
  claim every part in result { part.to <= @to * weights.sum() }
  claim every i, part in result {
    part.to - part.from == (@to - @from) * weights[i] and part.scale == @scale * weights.sum()
  }

  claim every i, part in result {
    part.from == @from * weights.sum() + (@to - @from) * weights[..i].sum()
  }

  total = weights.sum()
  var parts = List<Span>(), from = @from * total
  for at, weight in weights {
    invariant from == @from * total + (@to - @from) * weights[..at].sum()
    invariant parts.sum(part => part.to - part.from) == from - @from * total

    prove weights[..at].sum() + weight <= total
    prove from + (@to - @from) * weight <= @to * total
    to = from + (@to - @from) * weight
    parts.push(Span { from, to, scale: @scale * total })
    from = to
  }

  parts
}

test "the middle third of a bar is divided 2 : 1 : 4" {
  parts = Span { from: 1, to: 2, scale: 3 }.divide([2, 1, 4])
  expect parts.map(part => part.start().text()) == ["1/3", "3/7", "10/21"]
  expect parts.map(part => part.length().text()) == ["2/21", "1/21", "4/21"]
  expect parts[2].end() == Fraction(2, 3)
}
