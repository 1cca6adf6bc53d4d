// Positive fractions, and their best approximations by continued fractions.

pub type Positive = Int where it >= 1

// A ratio isn't kept in lowest terms, so `==` compares terms and not values.
pub data Ratio { numerator: Positive, denominator: Positive }

pub Ratio is Shown {
  fn text(self) -> Text { "{@numerator}:{@denominator}" }
}

pub fn Ratio.new(numerator: Positive, denominator: Positive) -> Ratio {
  Ratio { numerator, denominator }
}

pub fn Ratio.inverse(self) -> Ratio { Ratio(@denominator, @numerator) }

pub fn Ratio.reduced(self) -> Ratio {
  claim result.numerator * @denominator == @numerator * result.denominator
  claim are_coprime(result.numerator, result.denominator)

  divisor = @numerator.gcd(@denominator)
  proof quotients_are_coprime(@numerator, @denominator, divisor)
  Ratio(@numerator / divisor, @denominator / divisor)
}

pub fn Ratio.floor(self) -> Int { @numerator / @denominator }

pub fn Ratio.ceil(self) -> Int { @numerator.ceil_div(@denominator) }

pub fn Ratio.is_below(self, other: Ratio) -> Bool {
  i128(@numerator) * other.denominator < i128(other.numerator) * @denominator
}

pub fn Ratio.has_value_of(self, other: Ratio) -> Bool {
  i128(@numerator) * other.denominator == i128(other.numerator) * @denominator
}

// Returns the larger of the two divided by the smaller.
pub fn Ratio.mismatch(self, other: Ratio) -> Ratio {
  quotient = Ratio(@numerator * other.denominator, @denominator * other.numerator)
  if @is_below(other) { quotient.inverse() } else { quotient }
}

// Returns the nearest fraction whose terms are at most `limit`, in lowest terms. A tie goes down.
pub fn Ratio.approximate(self, limit: Positive) -> Ratio {
  claim result.numerator <= limit and result.denominator <= limit

  lowest = @reduced()
  if lowest.numerator <= limit and lowest.denominator <= limit { return lowest }

  above = @next_above(limit, limit) else return Ratio(limit, 1)
  below = (@inverse().next_above(limit, limit) else return Ratio(1, limit)).inverse()
  middle = Ratio(
    above.numerator * below.denominator + below.numerator * above.denominator,
    2 * above.denominator * below.denominator,
  )
  if middle.is_below(self) { above } else { below }
}

// Returns the smallest fraction above this one whose terms are within the limits.
//
// This expands the continued fraction. `low` and `high` are its latest convergents on each side,
// and their gaps from it are the remainders of Euclid's algorithm. Where a limit cuts a quotient
// short, the iteration ends at a semiconvergent.
pub fn Ratio.next_above(self, max_numerator: Positive, max_denominator: Positive) -> Ratio? {
  claim if result is some(next) {
    next.numerator <= max_numerator and next.denominator <= max_denominator and @is_below(next)
  }

  // No fraction within the limits is skipped.
  claim every other: Ratio {
    if other.numerator <= max_numerator
        and other.denominator <= max_denominator
        and @is_below(other) {
      result is some(next) and not other.is_below(next)
    }
  }

  limit = Terms { top: max_numerator, bottom: max_denominator }
  var low = Terms { top: 0, bottom: 1 }, low_gap: Int = @numerator
  var high = Terms { top: 1, bottom: 0 }, high_gap: Int = @denominator
  while high.top <= limit.top - low.top and high.bottom <= limit.bottom - low.bottom {
    invariant low.is_within(limit) and high.is_within(limit) and are_neighbors(low, high)
    invariant low_gap == @numerator * low.bottom - low.top * @denominator and low_gap >= 0
    invariant high_gap == high.top * @denominator - @numerator * high.bottom and high_gap > 0

    if low_gap >= high_gap {
      quotient = min(low_gap / high_gap, low.room_for(high, limit))
      low = low.plus(quotient, high)
      low_gap -= quotient * high_gap
    } else {
      room = high.room_for(low, limit)
      quotient = if low_gap == 0 { room } else { min((high_gap - 1) / low_gap, room) }
      high = high.plus(quotient, low)
      high_gap -= quotient * low_gap
    }
  }

  prove every other: Ratio {
    if other.numerator <= max_numerator
        and other.denominator <= max_denominator
        and @is_below(other) {
      high.top * other.denominator <= other.numerator * high.bottom
    }
  } by {
    nothing_simpler_between(low, high, self, other.numerator, other.denominator)
  }

  if high.bottom == 0 { none } else { Ratio(high.top, high.bottom) }
}

// The terms of a convergent. The first two are 0/1 and 1/0, which aren't Ratios.
type Terms { top: Int, bottom: Int }

fn Terms.plus(self, times: Int, other: Terms) -> Terms {
  Terms { top: @top + times * other.top, bottom: @bottom + times * other.bottom }
}

// Returns how many times `other` can be added before a term passes its limit.
fn Terms.room_for(self, other: Terms, limit: Terms) -> Int {
  if other.top == 0 { return (limit.bottom - @bottom) / other.bottom }
  if other.bottom == 0 { return (limit.top - @top) / other.top }
  min((limit.top - @top) / other.top, (limit.bottom - @bottom) / other.bottom)
}

spec fn Terms.is_within(self, limit: Terms) -> Bool {
  0 <= @top <= limit.top and 0 <= @bottom <= limit.bottom
}

spec fn are_neighbors(low: Terms, high: Terms) -> Bool {
  high.top * low.bottom - low.top * high.bottom == 1
}

// A fraction between two neighbors has terms at least as large as the sums of theirs.
proof fn nothing_simpler_between(low: Terms, high: Terms, x: Ratio, n: Int, d: Int) {
  require low.top >= 0, low.bottom >= 0, high.top >= 0, high.bottom >= 0, n >= 1, d >= 1
  require are_neighbors(low, high), low.top * x.denominator <= x.numerator * low.bottom
  claim if x.numerator * d < n * x.denominator and n * high.bottom < high.top * d {
    n >= low.top + high.top and d >= low.bottom + high.bottom
  }

  // Its terms are made of whole numbers of each neighbor's, and between them both are at least 1.
  spec above_low = n * low.bottom - low.top * d
  spec below_high = high.top * d - n * high.bottom
  prove n == above_low * high.top + below_high * low.top
    and d == above_low * high.bottom + below_high * low.bottom
}

pub spec fn are_coprime(a: Int, b: Int) -> Bool {
  every k: Int {
    if k > 1 { a % k != 0 or b % k != 0 }
  }
}

pub proof fn quotients_are_coprime(a: Int, b: Int, greatest: Int) {
  require a > 0, b > 0, greatest > 0, a % greatest == 0, b % greatest == 0
  require every d: Int {
    if d > 0 and a % d == 0 and b % d == 0 { greatest % d == 0 }
  }

  claim are_coprime(a / greatest, b / greatest)

  prove every k: Int {
    if k > 1 { a / greatest % k != 0 or b / greatest % k != 0 }
  } by {
    prove if a / greatest % k == 0 { a % (greatest * k) == 0 }
  }
}

// Every way to write a fraction is a multiple of its lowest terms, a and b.
pub proof fn is_multiple_of_lowest(a: Int, b: Int, n: Int, d: Int) {
  require a > 0, b > 0, n > 0, d > 0, are_coprime(a, b), a * d == n * b
  claim n == n / a * a and d == n / a * b
  decreases a + b

  if a > b {
    is_multiple_of_lowest(a - b, b, n - d, d)
  } else if b > a {
    is_multiple_of_lowest(a, b - a, n, d - n)
  }
}

pub proof fn equals_compare_alike(a: Ratio, b: Ratio, other: Ratio) {
  require a.has_value_of(b)
  claim other.has_value_of(a) == other.has_value_of(b)
}
