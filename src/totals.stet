// What it means for a check to be right, and the proof that its products add up to the constants.
// Only claims use this.
part of checks

// The check has the answer that these rows give, and works out every equation of the problem.
pub spec fn is_right_check(check: Check, problem: [Equation], rows: [Equation]) -> Bool {
  opaque
  is_answer(check.values, rows)
    and check.products.size == problem.size
    and every i, equation in problem {
      are_products(check.products[i], equation, check.values)
        and adds_up_to(check.products[i], equation.constant)
    }
}

// Each free variable is 1, and the values satisfy every row.
spec fn is_answer(values: [Fraction], rows: [Equation]) -> Bool {
  values.size == rows.size
    and (every free in free_unknowns(rows) { values.get(free) == Fraction { numerator: 1 } })
    and any point: Point { is_at(values, point) and all_hold(rows, point) }
}

// The point is these values, put over one denominator.
spec fn is_at(values: [Fraction], point: Point) -> Bool {
  every unknown, value in values { has_value(point, unknown, value) }
}

spec fn has_value(point: Point, unknown: Int, value: Fraction) -> Bool {
  opaque
  numerator(point, unknown) * value.denominator == value.numerator * point.denominator
}

spec fn are_products(products: [Fraction], equation: Equation, values: [Fraction]) -> Bool {
  products.size == equation.coefficients.size == values.size
    and every i, n in equation.coefficients { is_multiple(products[i], values[i], n) }
}

// A fraction of any size, which needn't be in lowest terms.
spec data Total { numerator: Int, denominator: Int } where denominator >= 1

spec fn total_of(fractions: [Fraction]) -> Total {
  last = fractions.last() else return Total { numerator: 0, denominator: 1 }
  rest = total_of(fractions[..fractions.size - 1])
  Total {
    numerator: rest.numerator * last.denominator + last.numerator * rest.denominator,
    denominator: rest.denominator * last.denominator,
  }
}

spec fn adds_up_to(fractions: [Fraction], constant: Fraction) -> Bool {
  opaque
  total = total_of(fractions)
  total.numerator * constant.denominator == constant.numerator * total.denominator
}

// The value is the row's constant, less the coefficients after its own unknown.
spec fn is_value_from(value: Fraction, row: Equation) -> Bool {
  opaque
  has_unknown(row)
    and value.denominator == row.constant.denominator
    and value.numerator
      == row.constant.numerator - row.coefficients[indent(row) + 1..].sum() * value.denominator
}

spec fn are_values_from(values: [Fraction], rows: [Equation]) -> Bool {
  values.size == rows.size and every unknown, value in values {
    (is_led(unknown, rows) or value == Fraction { numerator: 1 })
      and every row in rows { indent(row) != unknown or is_value_from(value, row) }
  }
}

// Some solution has every free variable at 1, and the rows force it to have the values that were
// read off them. It solves the problem too, so each equation's products add up to its constant.
proof fn check_comes_out(check: Check, problem: [Equation], rows: [Equation]) {
  require is_solved(rows), are_values_from(check.values, rows), check.products.size == problem.size
  require every point: Point { all_hold(rows, point) == all_hold(problem, point) }
  require every i, equation in problem { are_products(check.products[i], equation, check.values) }
  claim is_right_check(check, problem, rows)

  ones = Point { numerators: range_list(0, rows.size).map(_ => 1), denominator: 1 }
  point = solutions.completed(ones, rows, rows.size)
  solutions.completion_is_a_solution(rows, ones)
  prove every unknown in 0..rows.size {
    if not is_led(unknown, rows) { numerator(point, unknown) == point.denominator }
  } by {
    prove free_unknowns(rows).has(unknown)
    unfold solutions.agree_at(unknown, ones, point)
  }

  prove every i in 0..rows.size {
    if has_unknown(rows[i]) {
      has_value(point, indent(rows[i]), check.values[indent(rows[i])])
    }
  } by {
    row_forces_its_value(rows[i], check.values[indent(rows[i])], point)
  }

  prove every unknown, value in check.values { has_value(point, unknown, value) }

  prove every i, equation in problem { adds_up_to(check.products[i], equation.constant) } by {
    products_add_up(check.products[i], equation, check.values, point)
  }
}

// The row leads with a coefficient of 1, and its other unknowns are 1 at the point.
spec fn has_ones_after(row: Equation, point: Point) -> Bool {
  row.coefficients.get(indent(row)) == 1 and every other in indent(row) + 1..row.coefficients.size {
    row.coefficients[other] == 0 or numerator(point, other) == point.denominator
  }
}

proof fn row_forces_its_value(row: Equation, value: Fraction, point: Point) {
  require has_ones_after(row, point), holds(row, point), is_value_from(value, row)
  claim has_value(point, indent(row), value)

  terms_at_ones(row, point, row.coefficients.size)
}

proof fn terms_at_ones(row: Equation, point: Point, count: Int) {
  require has_ones_after(row, point), 0 <= count <= row.coefficients.size
  claim sum_of_terms(row.coefficients, point, count)
    == if count <= indent(row) {
      0
    } else {
      numerator(point, indent(row))
        + row.coefficients[indent(row) + 1..count].sum() * point.denominator
    }

  if count > 0 { terms_at_ones(row, point, count - 1) }
}

proof fn products_add_up(
  products: [Fraction],
  equation: Equation,
  values: [Fraction],
  point: Point,
) {
  require are_products(products, equation, values), is_at(values, point), holds(equation, point)
  claim adds_up_to(products, equation.constant)

  products_are_the_terms(products, equation, values, point, products.size)
}

proof fn products_are_the_terms(
  products: [Fraction],
  equation: Equation,
  values: [Fraction],
  point: Point,
  count: Int,
) {
  require are_products(products, equation, values), is_at(values, point), 0 <= count <= values.size

  spec total = total_of(products[..count])
  claim total.numerator * point.denominator
    == sum_of_terms(equation.coefficients, point, count) * total.denominator

  if count == 0 { return }
  last = count - 1
  products_are_the_terms(products, equation, values, point, last)
  unfold has_value(point, last, values[last])
  unfold is_multiple(products[last], values[last], equation.coefficients[last])
  prove products[last].numerator * point.denominator
    == equation.coefficients[last] * numerator(point, last) * products[last].denominator
}
