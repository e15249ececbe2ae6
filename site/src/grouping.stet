// Puts some sisters into one doll, or takes them out of one, with every time kept exact.
import ./doll { Count, Doll, Girth, Paint, Refusal }
import ./regrouped { is_spread }
import ./rhythm { girth_of }

// The row, with `count` dolls from `at` giving way to one of this paint, and then her insides.
pub fn grouped(row: [Doll], at: Int, count: Count, paint: Paint) -> (List<Doll>, List<Doll>) {
  claim if succeeds {
    is_spread(result.0, at, result.1, row) and result.1.size == count
  }

  claim if succeeds { result.0[at].paint == paint and not result.0[at].is_silent }

  (before, members, after) = (row[..at], row[at..at + count], row[at + count..])
  shares = girths(before) + [girths(members).sum()] + girths(after)
  outside = with_shares(before + [Doll { paint }] + after, shares)
  inside = with_shares(members, girths(members))

  // A member's part of the group, of the group's part of the row, is the part that she had.
  prove shares.sum() == girth_of(row)
  prove outside[at].girth * girth_of(row) == girth_of(members) * girth_of(outside)
  prove every i, inner in inside {
    outside[at].girth * inner.girth * girth_of(row)
      == row[at + i].girth * girth_of(outside) * girth_of(inside)
  } by {
    prove inner.girth * girth_of(members) == row[at + i].girth * girth_of(inside)
  }

  (outside, inside)
}

// The row, with the doll at `at` giving way to those `inside` her.
pub fn ungrouped(row: [Doll], at: Int, inside: [Doll]) -> List<Doll> {
  require inside.size > 0
  claim if succeeds { is_spread(row, at, inside, result) }

  (before, her, after) = (row[..at], row[at], row[at + 1..])
  freed = inside.map(doll => Doll { ..doll, is_silent: doll.is_silent or her.is_silent })

  // Each old share is cut into as many as her dolls have among them.
  cuts = girths(inside).sum()
  shares =
    girths(before, times: cuts) + girths(inside, times: her.girth) + girths(after, times: cuts)
  flat = with_shares(before + freed + after, shares)

  // Those before her, those after her and those inside her each keep their part of the row.
  prove cuts == girth_of(inside) and cuts > 0
  prove girth_of(row) == girth_of(before) + her.girth + girth_of(after)
  prove shares.sum() == cuts * girth_of(row)
  prove every i in 0..at {
    row[i].girth * girth_of(flat) == flat[i].girth * girth_of(row)
  } by {
    prove shares[i] == cuts * row[i].girth
  }

  prove every i in at + 1..row.size {
    row[i].girth * girth_of(flat) == flat[i + inside.size - 1].girth * girth_of(row)
  } by {
    prove shares[i + inside.size - 1] == cuts * row[i].girth
  }

  prove every i, inner in inside {
    her.girth * inner.girth * girth_of(flat)
      == flat[at + i].girth * girth_of(row) * girth_of(inside)
  } by {
    prove shares[at + i] == her.girth * inner.girth
  }

  flat
}

fn girths(dolls: [Doll], times: Int = 1) -> List<Int> {
  claim result.sum() == times * girth_of(dolls)

  dolls.map(doll => times * doll.girth)
}

// Gives the dolls the smallest whole girths that are in the same proportion as `shares`.
fn with_shares(dolls: [Doll], shares: [Int]) -> List<Doll> {
  require shares.size == dolls.size
  claim if succeeds { result.size == dolls.size }
  claim if succeeds {
    every i, doll in result {
      doll == Doll { ..dolls[i], girth: doll.girth }
        and doll.girth * shares.sum() == shares[i] * girth_of(result)
    }
  }

  var common = 0
  for at, share in shares {
    invariant common >= 0
    invariant every earlier in shares[..at] {
      if common == 0 { earlier == 0 } else { earlier % common == 0 }
    }

    common = common.gcd(share)
  }

  var fitted = List<Doll>()
  for position, doll in dolls {
    invariant girth_of(fitted) * common == shares[..position].sum()
    invariant fitted.size == position

    girth = Girth.of(shares[position] / common) else fail Refusal.too_many_shares
    fitted.push(Doll { ..doll, girth })
  }

  fitted
}
