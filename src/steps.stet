// What it means for a working to be right, as a teacher would mark it. Only claims use this.
part of method

// Returns the rows as they stand on the page once a step has been written down.
spec fn rewritten(rows: [Equation], step: Step) -> [Equation] {
  match step {
    :swap(upper, lower, raised, lowered) => with_row(with_row(rows, upper, raised), lower, lowered)
    :divide(row, _, quotient) => with_row(rows, row, quotient)
    :eliminate(subtraction) | :substitute(subtraction) =>
      with_row(rows, subtraction.row, subtraction.difference)
  }
}

spec fn with_row(rows: [Equation], at: Size, equation: Equation) -> [Equation] {
  if at < rows.size { rows.with_item_at(at, equation) } else { rows }
}

pub spec fn rows_after(problem: [Equation], steps: [Step]) -> [Equation] {
  last = steps.last() else return problem
  rewritten(rows_after(problem, steps[..steps.size - 1]), last)
}

// The step's arithmetic is right: what it writes down is what its formula gives, on these rows.
pub spec fn follows(step: Step, rows: [Equation]) -> Bool {
  opaque
  match step {
    :swap(upper, lower, raised, lowered) => rows.get(lower) == raised and rows.get(upper) == lowered
    :divide(row, divisor, quotient) =>
      row < rows.size and divisor != 0 and is_product(rows[row], quotient, divisor)
    :eliminate(s) | :substitute(s) => s.row < rows.size
      and s.source < rows.size
      and s.row != s.source
      and is_product(s.product, rows[s.source], s.multiplier)
      and is_difference(s.difference, rows[s.row], s.product)
      and s.difference.coefficients.get(s.unknown) == 0
  }
}
