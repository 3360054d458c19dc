import ./samples { most, widest_limits }

const limits = Limits { max_number: 12, max_denominator: 4 }

fn solved(numerator: Int, denominator: Positive) -> Equation {
  Equation { coefficients: [0, 1], constant: Fraction { numerator, denominator } }
}

test "a number may reach the limit on either side, but not pass it" {
  expect Equation([12, -12], 12).ensure_within(limits) succeeds
  expect Equation([1, each(13, -13)], 1).ensure_within(limits) fails :over_limit
  expect Equation([1, 1], -13).ensure_within(limits) fails :over_limit
  expect solved(1, 4).ensure_within(limits) succeeds
  expect solved(1, 5).ensure_within(limits) fails :large_denominator
}

test "the least factor is the first that counting up would find" {
  for divisor in -24..=24 {
    if divisor == 0 { continue }
    for number in -24..=24 {
      var factor = 1
      while number * factor % divisor != 0 { factor += 1 }
      expect least_factor(number, divisor) == factor
    }
  }
}

test "multiplying" {
  expect Equation([1, -2], 4).times(-3, limits) == Equation([-3, 6], -12)
  expect Equation([1, -2], 5).times(3, limits) fails :over_limit
  expect solved(3, 2).times(4, limits) == Equation([0, 4], 6)
  expect solved(3, 2).times(3, limits) fails :stray_fraction
}

test "subtracting" {
  expect Equation([2, 5], 1).minus(Equation([2, -1], 7), limits) == Equation([0, 6], -6)
  expect Equation([2, 12], 1).minus(Equation([2, -1], 7), limits) fails :over_limit
}

test "dividing leaves the constant in lowest terms, with its sign on top" {
  expect Equation([0, -4], 6).divided_by(-4, limits) == solved(-3, 2)
  expect Equation([0, -4], 0).divided_by(-4, limits) == solved(0, 1)
  expect Equation([0, 10], 5).divided_by(10, limits) == solved(1, 2)
  expect Equation([0, 5], 1).divided_by(5, limits) fails :large_denominator
  expect Equation([2, 3], 4).divided_by(2, limits) fails :stray_fraction
}

test "the largest limits don't overflow" {
  expect Equation([most], 1).times(most, widest_limits) fails :over_limit
  expect Equation([most], 1).minus(Equation([-most], 1), widest_limits) fails :over_limit
  expect Equation([1], Int.min_value()).divided_by(-1, widest_limits) fails :over_limit
}

test "only 0 = c, with c not 0, is a contradiction" {
  expect Equation([0, 0], 3).is_contradiction()
  expect not Equation([0, 0], 0).is_contradiction()
  expect not Equation([0, 1], 3).is_contradiction()
}
