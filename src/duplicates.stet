// Recognizes a problem however its equations are ordered or scaled.
import ./equations { Equation }

part proportion

pub spec data Ratio { p: Int, q: Int }

// The second list is the first times p/q, which isn't 0.
pub spec fn is_scaled_by(a: [Int], b: [Int], ratio: Ratio) -> Bool {
  ratio.p != 0
    and ratio.q != 0
    and a.size == b.size
    and every i in 0..a.size { a[i] * ratio.p == b[i] * ratio.q }
}

pub spec fn in_proportion(a: [Int], b: [Int]) -> Bool {
  opaque
  any ratio: Ratio { is_scaled_by(a, b, ratio) }
}

// An equation's coefficients and then its constant, with any denominator multiplied out.
pub spec fn numbers_of(equation: Equation) -> [Int] {
  constant = equation.constant
  equation.coefficients.map(n => n * constant.denominator) + [constant.numerator]
}

// Each equation of one problem is a multiple of the same equation of the other.
pub spec fn is_rescaled(a: [Equation], b: [Equation]) -> Bool {
  a.size == b.size and every i in 0..a.size { in_proportion(numbers_of(a[i]), numbers_of(b[i])) }
}

// This is the rule in SPEC.md: the problems differ only by reordered or scaled equations.
pub spec fn are_duplicates(a: [Equation], b: [Equation]) -> Bool {
  opaque
  any reordered: List<Equation> { is_permutation(reordered, a) and is_rescaled(reordered, b) }
}

// Two problems are duplicates exactly when their fingerprints are equal.
pub type Fingerprint = List<List<Int>>

pub fn fingerprint(problem: [Equation]) -> Fingerprint {
  claim is_fingerprint_of(result, problem)

  rows = problem.map(equation => simplified(equation))
  proof lists_are_ordered(rows)
  prove rows == simplest_rows(problem)
  rows.sorted()
}

fn simplified(equation: Equation) -> List<Int> {
  claim result == simplest(numbers_of(equation))

  cleared = equation.coefficients.map(n => n * equation.constant.denominator)
  lowest_terms(cleared + [equation.constant.numerator])
}

// Scales the numbers so that they share no factor, and the first that isn't 0 is positive.
pub fn lowest_terms(numbers: [Int]) -> List<Int> {
  claim result == simplest(numbers)

  first = numbers.first_where(n => n != 0) else return numbers
  var common = 0
  for at, number in numbers {
    invariant common == common_factor(numbers[..at])

    spec before = common
    common = common.gcd(number)
    proof gcd_is_euclid(before, number)
  }

  numbers.map(n => n / common * first.sign())
}

// No reordering or scaling hides a duplicate.
pub proof fn duplicates_share_a_fingerprint(
  a: [Equation],
  b: [Equation],
  a_print: Fingerprint,
  b_print: Fingerprint,
) {
  require is_fingerprint_of(a_print, a), is_fingerprint_of(b_print, b)
  claim if are_duplicates(a, b) { a_print == b_print }

  if are_duplicates(a, b) {
    same_simplest_rows(a, b)
    one_sorted_order(a_print, b_print)
  }
}

// Scaling a list doesn't change its lowest terms.
pub proof fn scaling_is_ignored(a: [Int], b: [Int]) {
  claim if in_proportion(a, b) { simplest(a) == simplest(b) }

  prove every ratio: Ratio {
    if is_scaled_by(a, b, ratio) { simplest(a) == simplest(b) }
  } by {
    simplest_ignores_ratio(a, b, ratio)
  }
}

// A definition that matched nothing would make "no duplicates" true of any set. This one matches
// every reordering of a problem, and every rescaling.
pub proof fn disguises_are_duplicates(a: [Equation], b: [Equation], ratios: [Ratio]) {
  claim if is_permutation(b, a) { are_duplicates(a, b) }
  claim if a.size == b.size == ratios.size
      and every i, ratio in ratios { is_scaled_by(numbers_of(a[i]), numbers_of(b[i]), ratio) } {
    are_duplicates(a, b)
  }

  prove every row in b {
    is_scaled_by(numbers_of(row), numbers_of(row), Ratio { p: 1, q: 1 })
  }
}
