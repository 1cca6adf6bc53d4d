expect Ratio(1920, 1080).reduced() == Ratio(16, 9)
expect Ratio(4, 3).is_below(Ratio(16, 9)) and not Ratio(8, 6).is_below(Ratio(4, 3))
expect Ratio(4, 3).mismatch(Ratio(16, 9)).reduced() == Ratio(4, 3)
expect Ratio(16, 9).mismatch(Ratio(4, 3)).reduced() == Ratio(4, 3)

test "finds the well-known approximations of pi" {
  pi = Ratio(3_141_592_653_589_793, 1_000_000_000_000_000)
  expect pi.next_above(100, 100) == Ratio(22, 7)
  expect pi.next_above(1000, 1000) == Ratio(355, 113)
  expect pi.next_above(3, 1000) is none
  expect pi.approximate(350) == Ratio(333, 106)
  expect pi.approximate(300) == Ratio(289, 92)
  expect pi.approximate(1) == Ratio(1, 1)
}

test "the largest terms don't overflow" {
  most = Int.max_value()
  expect Ratio(1, 1).next_above(most, most) == Ratio(most, most - 1)
  expect Ratio(most, 1).next_above(most, most) is none
}

type Small = Int where 1 <= it <= 40

test "agrees with trying every fraction" (n: Small, d: Small, max_n: Small, max_d: Small) {
  var best: Ratio? = none
  for bottom in 1..=max_d {
    for top in 1..=max_n {
      if top * d <= n * bottom { continue }
      if best is some(found) and found.numerator * bottom <= top * found.denominator { continue }
      best = Ratio(top, bottom)
    }
  }

  expect Ratio(n, d).next_above(max_n, max_d) == best
}

test "no fraction is nearer than the approximation" (n: Small, d: Small, limit: Small) {
  found = Ratio(n, d).approximate(limit)
  error = (found.numerator * d - n * found.denominator).abs()
  expect found == found.reduced()
  for bottom in 1..=limit {
    for top in 1..=limit {
      expect error * bottom <= (top * d - n * bottom).abs() * found.denominator
    }
  }
}
