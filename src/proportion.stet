// The proof that duplicates share a fingerprint. Scaling a list scales its greatest common factor
// by the same amount, so its lowest terms stay the same. And rows have only one sorted order.
part of duplicates

spec fn magnitude(n: Int) -> Int {
  if n < 0 { -n } else { n }
}

// The greatest common divisor, by repeated subtraction.
spec fn euclid(a: Int, b: Int) -> Int {
  require a >= 0, b >= 0
  decreases a + b
  claim result >= 0 and (result == 0) == (a == 0 and b == 0)

  if a == 0 or b == 0 { a + b } else if a >= b { euclid(a - b, b) } else { euclid(a, b - a) }
}

spec fn common_factor(numbers: [Int]) -> Int {
  claim result >= 0 and (result == 0) == every n in numbers { n == 0 }

  last = numbers.last() else return 0
  euclid(common_factor(numbers[..numbers.size - 1]), magnitude(last))
}

spec fn leading_sign(numbers: [Int]) -> Int {
  if numbers.find_where(n => n != 0) is some(at) and numbers[at] < 0 { -1 } else { 1 }
}

pub spec fn simplest(numbers: [Int]) -> [Int] {
  common = common_factor(numbers)
  if common == 0 { numbers } else { numbers.map(n => n / common * leading_sign(numbers)) }
}

// The numbers that divide both are just those that divide their greatest common divisor.
proof fn euclid_has_common_divisors(a: Int, b: Int, factor: Int) {
  require a >= 0, b >= 0, factor > 0
  decreases a + b
  claim (euclid(a, b) % factor == 0) == (a % factor == 0 and b % factor == 0)

  if a == 0 or b == 0 { return }
  if a >= b {
    euclid_has_common_divisors(a - b, b, factor)
  } else {
    euclid_has_common_divisors(a, b - a, factor)
  }
}

proof fn gcd_is_euclid(a: Int, b: Int) {
  require 0 <= a <= Int.max_value(), magnitude(b) <= Int.max_value()
  claim a.gcd(b) == euclid(a, magnitude(b))

  if a == 0 and b == 0 { return }
  ours = euclid(a, magnitude(b))
  theirs = a.gcd(b)
  euclid_has_common_divisors(a, magnitude(b), ours)
  euclid_has_common_divisors(a, magnitude(b), theirs)
  prove ours <= Int.max_value()
}

proof fn common_factor_divides(numbers: [Int], factor: Int) {
  require factor > 0, common_factor(numbers) % factor == 0
  claim every n in numbers { n % factor == 0 }

  if numbers.last() is some(last) {
    rest = numbers[..numbers.size - 1]
    euclid_has_common_divisors(common_factor(rest), magnitude(last), factor)
    common_factor_divides(rest, factor)
  }
}

proof fn euclid_scales(a: Int, b: Int, scale: Int) {
  require a >= 0, b >= 0, scale > 0
  decreases a + b
  claim euclid(a * scale, b * scale) == euclid(a, b) * scale

  if a == 0 or b == 0 { return }
  if a >= b { euclid_scales(a - b, b, scale) } else { euclid_scales(a, b - a, scale) }
}

proof fn common_factor_scales(a: [Int], b: [Int], ratio: Ratio) {
  require is_scaled_by(a, b, ratio)
  claim common_factor(a) * magnitude(ratio.p) == common_factor(b) * magnitude(ratio.q)

  if a.size == 0 { return }
  last = a.size - 1
  common_factor_scales(a[..last], b[..last], ratio)
  prove magnitude(a[last]) * magnitude(ratio.p) == magnitude(b[last]) * magnitude(ratio.q)
  euclid_scales(common_factor(a[..last]), magnitude(a[last]), magnitude(ratio.p))
  euclid_scales(common_factor(b[..last]), magnitude(b[last]), magnitude(ratio.q))
}

proof fn quotients_agree(x: Int, y: Int, x_factor: Int, y_factor: Int, ratio: Ratio) {
  require x_factor > 0, y_factor > 0, x % x_factor == 0, y % y_factor == 0, ratio.p != 0
  require x * ratio.p == y * ratio.q
  require x_factor * magnitude(ratio.p) == y_factor * magnitude(ratio.q)
  claim x / x_factor == if (ratio.p > 0) == (ratio.q > 0) { y / y_factor } else { -(y / y_factor) }

  prove (x / x_factor) * (x_factor * ratio.p) == (y / y_factor) * (y_factor * ratio.q)
}

proof fn simplest_ignores_ratio(a: [Int], b: [Int], ratio: Ratio) {
  require is_scaled_by(a, b, ratio)
  claim simplest(a) == simplest(b)

  common_factor_scales(a, b, ratio)
  prove every i in 0..a.size { (a[i] == 0) == (b[i] == 0) }
  if common_factor(a) == 0 { return }
  common_factor_divides(a, common_factor(a))
  common_factor_divides(b, common_factor(b))
  prove (leading_sign(a) == leading_sign(b)) == ((ratio.p > 0) == (ratio.q > 0))
  prove every i in 0..a.size { simplest(a)[i] == simplest(b)[i] } by {
    quotients_agree(a[i], b[i], common_factor(a), common_factor(b), ratio)
  }
}

spec fn simplest_rows(problem: [Equation]) -> [[Int]] {
  problem.map(row => simplest(numbers_of(row)))
}

pub spec fn is_fingerprint_of(print: Fingerprint, problem: [Equation]) -> Bool {
  opaque
  print.sorted((x, y) => x < y) and is_permutation(print, simplest_rows(problem))
}

proof fn lists_are_ordered(lists: [List<Int>]) {
  claim is_strict_weak_order(lists, (x, y) => x < y)
}

proof fn same_simplest_rows(a: [Equation], b: [Equation]) {
  require are_duplicates(a, b)
  claim is_permutation(simplest_rows(a), simplest_rows(b))

  prove every reordered: List<Equation> {
    if is_permutation(reordered, a) and is_rescaled(reordered, b) {
      is_permutation(simplest_rows(a), simplest_rows(b))
    }
  } by {
    prove every i in 0..b.size { simplest_rows(reordered)[i] == simplest_rows(b)[i] } by {
      scaling_is_ignored(numbers_of(reordered[i]), numbers_of(b[i]))
    }

    prove simplest_rows(reordered) == simplest_rows(b)
  }
}

proof fn one_sorted_order(a: Fingerprint, b: Fingerprint) {
  require is_permutation(a, b), a.sorted((x, y) => x < y), b.sorted((x, y) => x < y)
  claim a == b
}
