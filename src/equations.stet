// Linear equations, and the arithmetic that a student does on them. Each operation fails rather
// than produce a number that the teacher wouldn't want to see.
part algebra

pub type Positive = Int where it >= 1, "must be at least 1"

pub data Limits { max_number: Positive, max_denominator: Positive }

// Why some arithmetic isn't fit for a key, whether it's in a draft, a working or a check. The
// search then discards the problem, and --work refuses it.
pub type Ugliness =
  | over_limit         // A number is too far from 0.
  | large_denominator  // A denominator is over its own limit.
  | stray_fraction     // It needs a fraction that isn't the constant left by a division.

pub data Fraction { numerator: Int, denominator: Positive = 1 }

pub fn Fraction.is_whole(self) -> Bool { @denominator == 1 }

// It isn't a whole number in disguise, such as 4/2.
pub spec fn is_genuine(fraction: Fraction) -> Bool {
  fraction.denominator == 1 or fraction.numerator % fraction.denominator != 0
}

// There's one coefficient for each unknown. The constant is a fraction only once the equation has
// been solved for its unknown.
pub data Equation { coefficients: List<Int>, constant: Fraction }

pub fn Equation.new(take coefficients: List<Int>, constant: Int) -> Equation {
  Equation { coefficients, constant: Fraction { numerator: constant } }
}

// How many unknowns an equation lacks before the first that it has. In 0 = 3, that's all of them.
pub spec fn indent(equation: Equation) -> Int {
  opaque

  claim 0 <= result <= equation.coefficients.size
  claim every i in 0..result { equation.coefficients[i] == 0 }
  claim result == equation.coefficients.size or equation.coefficients[result] != 0

  equation.coefficients.find_where(n => n != 0) else equation.coefficients.size
}

pub spec fn has_unknown(equation: Equation) -> Bool {
  indent(equation) < equation.coefficients.size
}

pub spec fn is_absurd(equation: Equation) -> Bool {
  not has_unknown(equation) and equation.constant.numerator != 0
}

// Returns the position of the first unknown that the equation has.
pub fn Equation.leading_unknown(self) -> Int? {
  claim (result is not none) == has_unknown(self)
  claim if result is some(unknown) { unknown == indent(self) }

  @coefficients.find_where(n => n != 0)
}

pub fn Equation.unknown_count(self) -> Int {
  claim result == @coefficients.count(n => n != 0) and (result > 0) == has_unknown(self)

  @coefficients.count(n => n != 0)
}

// Tests for an equation such as 0 = 3.
pub fn Equation.is_contradiction(self) -> Bool {
  claim result == is_absurd(self)

  @unknown_count() == 0 and @constant.numerator != 0
}

pub spec fn is_small(number: Int, limits: Limits) -> Bool {
  -limits.max_number <= number <= limits.max_number
}

pub spec fn is_kind(equation: Equation, limits: Limits) -> Bool {
  equation.coefficients.all(n => is_small(n, limits))
    and is_small(equation.constant.numerator, limits)
    and is_small(equation.constant.denominator, limits)
    and equation.constant.denominator <= limits.max_denominator
}

// The product is the equation with both sides multiplied, term by term.
pub spec fn is_product(product: Equation, equation: Equation, multiplier: Int) -> Bool {
  product.coefficients.size == equation.coefficients.size
    and (every i, n in equation.coefficients { product.coefficients[i] == n * multiplier })
    and product.constant.is_whole()
    and product.constant.numerator * equation.constant.denominator
      == equation.constant.numerator * multiplier
}

// The difference is a - b, term by term, and none of the three has a fraction.
pub spec fn is_difference(difference: Equation, a: Equation, b: Equation) -> Bool {
  difference.coefficients.size == a.coefficients.size == b.coefficients.size
    and (every i, n in a.coefficients { difference.coefficients[i] == n - b.coefficients[i] })
    and [difference, a, b].all(equation => equation.constant.is_whole())
    and difference.constant.numerator == a.constant.numerator - b.constant.numerator
}

// A value for each unknown, as fractions of any size over one denominator.
pub spec data Point { numerators: List<Int>, denominator: Int } where denominator >= 1

// Adds up the first `count` terms at a point, leaving out the point's denominator.
pub spec fn sum_of_terms(coefficients: [Int], point: Point, count: Int) -> Int {
  if count <= 0 { return 0 }
  term = (coefficients.get(count - 1) else 0) * (point.numerators.get(count - 1) else 0)
  sum_of_terms(coefficients, point, count - 1) + term
}

pub spec fn left_side(equation: Equation, point: Point) -> Int {
  sum_of_terms(equation.coefficients, point, equation.coefficients.size)
}

pub spec fn holds(equation: Equation, point: Point) -> Bool {
  left_side(equation, point) * equation.constant.denominator
    == equation.constant.numerator * point.denominator
}

// This takes an i128 so that a product or a difference of any two Ints can be tested.
pub fn Limits.admit(self, number: i128) -> Int {
  claim succeeds == is_small(number, self)
  claim if succeeds { result == number }

  if number < -@max_number or number > @max_number { fail Ugliness.over_limit }
  Int(number)
}

pub fn Equation.ensure_within(self, limits: Limits) {
  claim succeeds == is_kind(self, limits)

  for coefficient in @coefficients { _ = limits.admit(coefficient) }
  _ = limits.admit(@constant.numerator)
  if limits.admit(@constant.denominator) > limits.max_denominator {
    fail Ugliness.large_denominator
  }
}

pub spec fn divides(divisor: Int, number: Int) -> Bool { divisor != 0 and number % divisor == 0 }

// The factor is the least positive one that makes the number a multiple of the divisor.
pub spec fn is_least_factor(factor: Int, number: Int, divisor: Int) -> Bool {
  opaque
  factor >= 1
    and divides(divisor, number * factor)
    and every smaller in 1..factor { not divides(divisor, number * smaller) }
}

pub fn least_factor(number: Int, divisor: Int) -> Int {
  require divisor != 0, divisor > Int.min_value(), number > Int.min_value()
  claim is_least_factor(result, number, divisor)

  factor = divisor.abs() / number.gcd(divisor)
  prove number * factor == divisor * (number / number.gcd(divisor) * divisor.sign())
  prove every smaller in 1..factor { not divides(divisor, number * smaller) } by {
    if divides(divisor, number * smaller) {
      no_smaller_factor(number, divisor, smaller, number * smaller / divisor)
    }
  }

  factor
}

// Divides where the quotient has to be whole.
pub fn exact_quotient(dividend: Int, divisor: Int, limits: Limits) -> Int {
  require divisor != 0
  claim if succeeds { result * divisor == dividend and is_small(result, limits) }

  if i128(dividend) % divisor != 0 { fail Ugliness.stray_fraction }
  limits.admit(i128(dividend) / divisor)
}

pub spec fn is_multiple(product: Fraction, fraction: Fraction, multiplier: Int) -> Bool {
  opaque
  product.numerator * fraction.denominator == fraction.numerator * multiplier * product.denominator
}

// Cancels before multiplying, so a fraction in lowest terms stays in them.
pub fn Fraction.times(self, multiplier: Int, limits: Limits) -> Fraction {
  claim if succeeds { is_multiple(result, self, multiplier) }
  claim if succeeds {
    is_small(result.numerator, limits) and result.denominator <= @denominator
  }

  common = limits.admit(multiplier).gcd(@denominator)
  numerator = limits.admit(i128(@numerator) * (multiplier / common))
  Fraction { numerator, denominator: @denominator / common }
}

// Multiplies both sides. The multiplier has to cancel any denominator.
pub fn Equation.times(self, multiplier: Int, limits: Limits) -> Equation {
  claim if succeeds {
    is_kind(result, limits) and is_product(result, self, multiplier)
  }

  claim if succeeds {
    every point: Point {
      if holds(self, point) { holds(result, point) }
    }
  }

  claim if succeeds and multiplier != 0 {
    every point: Point { holds(result, point) == holds(self, point) }
  }

  cancelled = exact_quotient(multiplier, @constant.denominator, limits)
  var coefficients = List<Int>()
  for coefficient in @coefficients {
    coefficients.push(limits.admit(i128(coefficient) * multiplier))
  }

  product = Equation(coefficients, limits.admit(i128(@constant.numerator) * cancelled))
  prove every point: Point {
    left_side(product, point) == left_side(self, point) * multiplier
  } by {
    terms_scale(@coefficients, product.coefficients, multiplier, point, @coefficients.size)
  }

  product
}

pub fn Equation.minus(self, other: Equation, limits: Limits) -> Equation {
  require @coefficients.size == other.coefficients.size
  require @constant.is_whole(), other.constant.is_whole()
  claim if succeeds {
    is_kind(result, limits) and is_difference(result, self, other)
  }

  claim if succeeds {
    every point: Point {
      if holds(other, point) { holds(result, point) == holds(self, point) }
    }
  }

  var coefficients = List<Int>()
  for at, coefficient in @coefficients {
    coefficients.push(limits.admit(i128(coefficient) - other.coefficients[at]))
  }

  constant = limits.admit(i128(@constant.numerator) - other.constant.numerator)
  difference = Equation(coefficients, constant)
  prove every point: Point {
    left_side(difference, point) == left_side(self, point) - left_side(other, point)
  } by {
    terms_subtract(
      @coefficients, other.coefficients, difference.coefficients, point, @coefficients.size,
    )
  }

  difference
}

// Divides both sides. Only the constant may become a fraction, and it's left in lowest terms.
pub fn Equation.divided_by(self, divisor: Int, limits: Limits) -> Equation {
  require divisor != 0, @constant.is_whole()
  claim if succeeds {
    is_kind(result, limits) and is_product(self, result, divisor)
  }

  claim if succeeds {
    every point: Point { holds(result, point) == holds(self, point) }
  }

  var coefficients = List<Int>()
  for coefficient in @coefficients {
    coefficients.push(exact_quotient(coefficient, divisor, limits))
  }

  // Giving the common factor the divisor's sign makes the denominator positive.
  common = limits.admit(@constant.numerator).gcd(limits.admit(divisor)) * divisor.sign()
  numerator = exact_quotient(@constant.numerator, common, limits)
  denominator = exact_quotient(divisor, common, limits)
  if denominator > limits.max_denominator { fail Ugliness.large_denominator }
  quotient = Equation { coefficients, constant: Fraction { numerator, denominator } }
  proof cancelling_leaves_no_disguise(@constant.numerator, divisor, quotient.constant)
  prove every point: Point { holds(quotient, point) == holds(self, point) } by {
    terms_scale(quotient.coefficients, @coefficients, divisor, point, @coefficients.size)
    spec left = left_side(quotient, point) * denominator
    spec right = numerator * point.denominator
    prove left_side(self, point) == left * common
    prove @constant.numerator * point.denominator == right * common
  }

  quotient
}
