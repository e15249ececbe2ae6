// Exact fractions, in which every time and length is measured. The unit is a bar.

// A fraction is always in lowest terms, so `==` compares values and a fraction can be a Map's key.
pub type Fraction { pub readonly top: Int, pub readonly bottom: Int }
  claim @top >= 0 and @bottom > 0
  claim are_coprime(@top, @bottom)

spec fn are_coprime(a: Int, b: Int) -> Bool {
  every factor: Int {
    if factor > 1 { a % factor != 0 or b % factor != 0 }
  }
}

pub fn Fraction.new(top: Int, bottom: Int) -> Fraction {
  require top >= 0, bottom > 0
  claim result.top * bottom == top * result.bottom
  claim result.top <= top and result.bottom <= bottom
  claim never panics

  common = top.gcd(bottom)
  prove every factor: Int {
    if factor > 1 { top / common % factor != 0 or bottom / common % factor != 0 }
  } by {
    no_factor_is_left(top, bottom, common, factor)
  }

  Fraction { top: top / common, bottom: bottom / common }
}

// A factor that was left would make `common * factor` a greater common divisor.
proof fn no_factor_is_left(top: Int, bottom: Int, common: Int, factor: Int) {
  require top >= 0, bottom > 0, common > 0, top % common == 0, bottom % common == 0
  require every d: Int {
    if d > 0 and top % d == 0 and bottom % d == 0 { common % d == 0 }
  }

  claim if factor > 1 { top / common % factor != 0 or bottom / common % factor != 0 }

  if factor > 1 and top / common % factor == 0 and bottom / common % factor == 0 {
    // The product would divide the top.
    product_divides(top, common, factor)

    // It would divide the bottom too.
    product_divides(bottom, common, factor)

    // But it's too large to divide `common`.
    division_is_unique(common, common * factor, 0, common)
  }
}

proof fn product_divides(n: Int, a: Int, b: Int) {
  require n >= 0, a > 0, b > 0, n % a == 0, n / a % b == 0
  claim n % (a * b) == 0

  // The quotient is `n / a / b`, with nothing left over.
  division_is_unique(n, a * b, n / a / b, 0)
}

pub spec fn have_same_value(a: Fraction, b: Fraction) -> Bool {
  a.top * b.bottom == b.top * a.bottom
}

pub proof fn equality_is_exact(a: Fraction, b: Fraction) {
  claim (a == b) == have_same_value(a, b)

  if have_same_value(a, b) { lowest_terms_are_unique(a.top, a.bottom, b.top, b.bottom) }
}

// This follows Euclid's algorithm, which takes the same steps on a/b as on c/d.
proof fn lowest_terms_are_unique(a: Int, b: Int, c: Int, d: Int) {
  require a >= 0, b > 0, c >= 0, d > 0
  require are_coprime(a, b), are_coprime(c, d), a * d == c * b
  claim a == c and b == d
  decreases (b, a)

  if a >= b {
    lowest_terms_are_unique(a - b, b, c - d, d)
  } else if a > 0 {
    lowest_terms_are_unique(b, a, d, c)
  }
}

pub fn Fraction.is_before(self, other: Fraction) -> Bool {
  claim result == (@top * other.bottom < other.top * @bottom)
  claim never panics

  i128(@top) * other.bottom < i128(other.top) * @bottom
}

// This rounds, so it's for drawing and sound, and never for deciding whether two times are equal.
pub fn Fraction.to_float(self) -> F64 { F64(@top) / F64(@bottom) }

pub fn Fraction.text(self) -> Text {
  if @bottom == 1 { "{@top}" } else { "{@top}/{@bottom}" }
}

expect Fraction(6, 8).text() == "3/4"
expect Fraction(0, 7).text() == "0"
expect Fraction(14, 7).text() == "2"

test "fractions that round to the same float are still told apart" {
  third = Fraction(1, 3)
  nearly = Fraction(100_000_000_000_000_000, 300_000_000_000_000_001)
  expect third.to_float() == nearly.to_float()
  expect third != nearly and nearly.is_before(third)
}
