// Lemmas for the proofs that the arithmetic keeps an equation's solutions.
part of equations

proof fn terms_scale(from: [Int], to: [Int], factor: Int, point: Point, count: Int) {
  require count <= from.size == to.size, every i in 0..from.size { to[i] == from[i] * factor }
  claim sum_of_terms(to, point, count) == sum_of_terms(from, point, count) * factor

  if count > 0 { terms_scale(from, to, factor, point, count - 1) }
}

proof fn terms_subtract(a: [Int], b: [Int], difference: [Int], point: Point, count: Int) {
  require count <= a.size, a.size == b.size == difference.size
  require every i in 0..a.size { difference[i] == a[i] - b[i] }
  claim sum_of_terms(difference, point, count)
    == sum_of_terms(a, point, count) - sum_of_terms(b, point, count)

  if count > 0 { terms_subtract(a, b, difference, point, count - 1) }
}

// If the denominator divided the numerator, the two would have had a greater common factor.
proof fn cancelling_leaves_no_disguise(dividend: Int, divisor: Int, fraction: Fraction) {
  require dividend > Int.min_value(), divisor > Int.min_value(), divisor != 0
  require fraction.numerator * (dividend.gcd(divisor) * divisor.sign()) == dividend
  require fraction.denominator * (dividend.gcd(divisor) * divisor.sign()) == divisor
  claim is_genuine(fraction)

  if fraction.numerator % fraction.denominator == 0 {
    common = dividend.gcd(divisor)
    size = fraction.denominator * common
    prove dividend % size == 0
  }
}
