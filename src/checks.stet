// Puts an answer back into the given equations, as a student would to check it.
import ./equations {
  Equation, Fraction, Limits, Point, Ugliness, has_unknown, holds, indent, is_kind, is_multiple,
  is_small, sum_of_terms,
}
import ./method { all_hold, is_solved, is_square }
import ./solutions { free_unknowns, is_led, numerator }

part totals

// The products in each row add up to that equation's constant, so no total is stored.
pub data Check {
  values: List<Fraction>,          // one for each unknown that the size allows
  products: List<List<Fraction>>,  // for each given equation, each coefficient times its value
}

pub spec fn is_kind_check(check: Check, limits: Limits) -> Bool {
  are_kind(check.values, limits) and every row in check.products { are_kind(row, limits) }
}

spec fn are_kind(fractions: [Fraction], limits: Limits) -> Bool {
  every fraction in fractions {
    is_small(fraction.numerator, limits)
      and is_small(fraction.denominator, limits)
      and fraction.denominator <= limits.max_denominator
  }
}

// Reads the answer off a working's last rows. It fails with an Ugliness if a value or a product
// passes a limit, as one can even when the working didn't.
pub fn check_answer(problem: [Equation], rows: [Equation], limits: Limits) -> Check {
  proved require is_solved(rows) and every row in rows { is_kind(row, limits) }
  proved require is_square(problem) and problem.size == rows.size
  proved require every point: Point { all_hold(rows, point) == all_hold(problem, point) }
  claim if succeeds {
    is_right_check(result, problem, rows) and is_kind_check(result, limits)
  }

  values = values_from(rows, limits)
  var products = List<List<Fraction>>()
  for equation in problem { products.push(products_in(equation, values, limits)) }
  check = Check { values, products }
  proof check_comes_out(check, problem, rows)
  check
}

// Each free variable is taken as 1.
fn values_from(rows: [Equation], limits: Limits) -> List<Fraction> {
  proved require is_solved(rows) and every row in rows { is_kind(row, limits) }
  claim if succeeds { are_values_from(result, rows) and are_kind(result, limits) }

  var values = List.filled(rows.size, Fraction { numerator: 1 })
  for at, row in rows {
    invariant every unknown, value in values {
      is_led(unknown, rows) or value == Fraction { numerator: 1 }
    }

    invariant every i in 0..at {
      if has_unknown(rows[i]) { is_value_from(values[indent(rows[i])], rows[i]) }
    }

    unknown = row.leading_unknown() else continue
    values[unknown] = value_from(row, unknown, limits)
  }

  values
}

// The terms after the row's own unknown are all free, so each is just its coefficient.
fn value_from(row: Equation, unknown: Size, limits: Limits) -> Fraction {
  claim if succeeds and unknown == indent(row) { is_value_from(result, row) }
  claim if succeeds {
    is_small(result.numerator, limits) and result.denominator == row.constant.denominator
  }

  var free_terms: i128 = 0
  for coefficient in row.coefficients[unknown + 1..] { free_terms += coefficient }

  // What overflows an i128 is far beyond any limit.
  denominator = row.constant.denominator
  moved = free_terms.checked_mul(-denominator) else fail Ugliness.over_limit
  remaining = moved.checked_add(row.constant.numerator) else fail Ugliness.over_limit
  Fraction { numerator: limits.admit(remaining), denominator }
}

fn products_in(equation: Equation, values: [Fraction], limits: Limits) -> List<Fraction> {
  proved require equation.coefficients.size == values.size and are_kind(values, limits)
  claim if succeeds {
    are_products(result, equation, values) and are_kind(result, limits)
  }

  var products = List<Fraction>()
  for unknown, coefficient in equation.coefficients {
    products.push(values[unknown].times(coefficient, limits))
  }

  products
}
