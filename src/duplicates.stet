// Recognizes a problem however its equations are ordered or scaled.
import ./equations { Equation }

// Two problems are duplicates exactly when their fingerprints are equal.
pub type Fingerprint = List<List<Int>>

pub fn fingerprint(problem: [Equation]) -> Fingerprint {
  problem
    .map(equation => {
      cleared = equation.coefficients.map(n => n * equation.constant.denominator)
      lowest_terms(cleared + [equation.constant.numerator])
    })
    .sorted()
}

// Scales the numbers so that they share no factor, and the first that isn't 0 is positive.
pub fn lowest_terms(numbers: [Int]) -> List<Int> {
  first = numbers.first_where(n => n != 0) else return numbers
  var common = 0
  for number in numbers { common = common.gcd(number) }
  numbers.map(n => n / common * first.sign())
}
