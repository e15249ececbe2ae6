// Puts some sisters into one doll, or takes them out of one, with every time kept exact.
import ./doll { Doll, Girth, Paint, Refusal }

// The row, with `count` dolls from `at` giving way to one of this paint.
pub fn grouped(row: [Doll], at: Int, count: Int, paint: Paint) -> List<Doll> {
  (before, after) = (row[..at], row[at + count..])
  shares = girths(before) + [girths(row[at..at + count]).sum()] + girths(after)
  with_shares(before + [Doll { paint }] + after, shares)
}

// What's inside the doll that `grouped` makes.
pub fn group_of(row: [Doll], at: Int, count: Int) -> List<Doll> {
  with_shares(row[at..at + count], girths(row[at..at + count]))
}

// The row, with the doll at `at` giving way to those `inside` her.
pub fn ungrouped(row: [Doll], at: Int, inside: [Doll]) -> List<Doll> {
  (before, her, after) = (row[..at], row[at], row[at + 1..])
  freed = inside.map(doll => Doll { ..doll, is_silent: doll.is_silent or her.is_silent })

  // Each old share is cut into as many as her dolls have among them.
  cuts = girths(inside).sum()
  shares = girths(before, times: cuts) + girths(inside, times: her.girth) + girths(after, times: cuts)
  with_shares(before + freed + after, shares)
}

fn girths(dolls: [Doll], times: Int = 1) -> List<Int> { dolls.map(doll => times * doll.girth) }

// Gives the dolls the smallest whole girths that are in the same proportion as `shares`.
fn with_shares(dolls: [Doll], shares: [Int]) -> List<Doll> {
  var common = 0
  for share in shares { common = common.gcd(share) }

  var fitted = List<Doll>()
  for position, doll in dolls {
    girth = Girth.of(shares[position] / common) else fail Refusal.too_many_shares
    fitted.push(Doll { ..doll, girth })
  }

  fitted
}
