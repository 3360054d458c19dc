// Puts an answer back into the given equations, as a student would to check it.
import ./equations { Equation, Fraction, Limits, Ugliness }
import ./method { is_solved }

// The products in each row add up to that equation's constant, so no total is stored.
pub data Check {
  values: List<Fraction>,          // one for each unknown
  products: List<List<Fraction>>,  // for each given equation, each coefficient times its value
}

// Reads the answer off a working's last rows. It fails with an Ugliness if a value or a product
// passes a limit, as one can even when the working didn't.
pub fn check_answer(problem: [Equation], rows: [Equation], limits: Limits) -> Check {
  proved require is_solved(rows)

  values = values_from(rows, limits)
  var products = List<List<Fraction>>()
  for equation in problem { products.push(products_in(equation, values, limits)) }
  Check { values, products }
}

// Each free variable is taken as 1.
fn values_from(rows: [Equation], limits: Limits) -> List<Fraction> {
  var values = List.filled(rows.size, Fraction { numerator: 1 })
  for row in rows {
    unknown = row.leading_unknown() else continue
    values[unknown] = value_from(row, unknown, limits)
  }

  values
}

// The terms after the row's own unknown are all free, so each is just its coefficient.
fn value_from(row: Equation, unknown: Size, limits: Limits) -> Fraction {
  var free_terms: i128 = 0
  for coefficient in row.coefficients[unknown + 1..] { free_terms += coefficient }

  // What overflows an i128 is far beyond any limit.
  denominator = row.constant.denominator
  moved = free_terms.checked_mul(-denominator) else fail Ugliness.over_limit
  numerator = moved.checked_add(row.constant.numerator) else fail Ugliness.over_limit
  Fraction { numerator: limits.admit(numerator), denominator }
}

fn products_in(equation: Equation, values: [Fraction], limits: Limits) -> List<Fraction> {
  var products = List<Fraction>()
  for unknown, coefficient in equation.coefficients {
    products.push(values[unknown].times(coefficient, limits))
  }

  products
}
