// Lemmas for the proofs that the arithmetic keeps an equation's solutions.
part of equations

proof fn terms_scale(from: [Int], to: [Int], factor: Int, point: Point, count: Int) {
  require count <= from.size == to.size, every i in 0..from.size { to[i] == from[i] * factor }
  claim sum_of_terms(to, point, count) == sum_of_terms(from, point, count) * factor

  if count > 0 { terms_scale(from, to, factor, point, count - 1) }
}

proof fn terms_subtract(a: [Int], b: [Int], difference: [Int], point: Point, count: Int) {
  require count <= a.size, a.size == b.size == difference.size
  require every i in 0..a.size { difference[i] == a[i] - b[i] }
  claim sum_of_terms(difference, point, count)
    == sum_of_terms(a, point, count) - sum_of_terms(b, point, count)

  if count > 0 { terms_subtract(a, b, difference, point, count - 1) }
}

// If the denominator divided the numerator, the two would have had a greater common factor.
proof fn cancelling_leaves_no_disguise(dividend: Int, divisor: Int, fraction: Fraction) {
  require dividend > Int.min_value(), divisor > Int.min_value(), divisor != 0
  require fraction.numerator * (dividend.gcd(divisor) * divisor.sign()) == dividend
  require fraction.denominator * (dividend.gcd(divisor) * divisor.sign()) == divisor
  claim is_genuine(fraction)

  if fraction.numerator % fraction.denominator == 0 {
    common = dividend.gcd(divisor)
    size = fraction.denominator * common
    prove dividend % size == 0
  }
}

// Any factor that makes the number a multiple of the divisor is at least the divisor over their
// gcd. If the factor doesn't divide the divisor, the remainder is a smaller one that also works. If
// it does, their quotient is a common divisor, and so no greater than the gcd.
proof fn no_smaller_factor(number: Int, divisor: Int, factor: Int, quotient: Int) {
  require Int.min_value() < number <= Int.max_value(), Int.min_value() < divisor <= Int.max_value()
  require divisor != 0, factor >= 1, number * factor == divisor * quotient
  decreases factor
  claim factor * number.gcd(divisor) >= divisor.abs()

  times = divisor.abs() / factor
  remainder = divisor.abs() % factor
  if remainder > 0 {
    no_smaller_factor(number, divisor, remainder, number * divisor.sign() - times * quotient)
  } else {
    prove number == times * (quotient * divisor.sign())
    prove number % times == 0 and divisor % times == 0
  }
}
