// What it means for a working to be right, as a teacher would mark it. Only claims use this.
part of method

// Returns the rows as they stand on the page once a step has been written down.
spec fn rewritten(rows: [Equation], step: Step) -> [Equation] {
  match step {
    :swap(upper, lower, raised, lowered) => with_row(with_row(rows, upper, raised), lower, lowered)
    :scale(scaling) => with_row(rows, scaling.row, scaling.product)
    :divide(row, _, quotient) => with_row(rows, row, quotient)
    :eliminate(subtraction) | :substitute(subtraction) =>
      with_row(rows, subtraction.row, subtraction.difference)
  }
}

spec fn with_row(rows: [Equation], at: Size, equation: Equation) -> [Equation] {
  if at < rows.size { rows.with_item_at(at, equation) } else { rows }
}

pub spec fn rows_after(problem: [Equation], steps: [Step]) -> [Equation] {
  last = steps.last() else return problem
  rewritten(rows_after(problem, steps[..steps.size - 1]), last)
}

// The step's arithmetic is right: what it writes down is what its formula gives, on these rows.
pub spec fn follows(step: Step, rows: [Equation]) -> Bool {
  opaque
  match step {
    :swap(upper, lower, raised, lowered) => rows.get(lower) == raised and rows.get(upper) == lowered
    :scale(s) => rows.get(s.source) == s.upper
      and rows.get(s.row) == s.lower
      and is_product(s.product, s.lower, s.factor)
    :divide(row, divisor, quotient) =>
      row < rows.size and divisor != 0 and is_product(rows[row], quotient, divisor)
    :eliminate(s) | :substitute(s) => s.row < rows.size
      and s.source < rows.size
      and s.row != s.source
      and is_product(s.product, rows[s.source], s.multiplier)
      and is_difference(s.difference, rows[s.row], s.product)
      and s.difference.coefficients.get(s.unknown) == 0
  }
}

pub spec fn is_square(rows: [Equation]) -> Bool {
  every i in 0..rows.size { rows[i].coefficients.size == rows.size }
}

pub spec fn has_absurd_row(rows: [Equation]) -> Bool {
  any i in 0..rows.size { is_absurd(rows[i]) }
}

// Each row starts further right than the one above, until there are no unknowns left.
pub spec fn is_staircase(rows: [Equation]) -> Bool {
  every lower in 0..rows.size {
    every upper in 0..lower {
      indent(rows[upper]) < indent(rows[lower]) or not has_unknown(rows[lower])
    }
  }
}

// Elimination has reached this row and this unknown. The rows above are the top of a staircase,
// and the earlier unknowns are gone from the rest.
spec fn is_cleared(rows: [Equation], top: Int, unknown: Int) -> Bool {
  (every i in 0..rows.size { (indent(rows[i]) < unknown) == (i < top) })
    and every lower in 0..rows.size {
      every upper in 0..lower { indent(rows[upper]) < indent(rows[lower]) or lower >= top }
    }
}

// Back substitution has come up as far as this row. From there down, each row's first unknown has
// a coefficient of 1, and is in no other row.
spec fn is_solved_from(rows: [Equation], first: Int) -> Bool {
  is_square(rows) and is_staircase(rows) and every i in 0..rows.size {
    if i >= first and has_unknown(rows[i]) {
      every j in 0..rows.size {
        rows[j].coefficients[indent(rows[i])] == if j == i { 1 } else { 0 }
      }
    }
  }
}

// Each row gives one unknown in terms of free ones, which no row leads with, or else says 0 = 0.
pub spec fn is_solved(rows: [Equation]) -> Bool {
  is_solved_from(rows, 0) and not has_absurd_row(rows)
}

// The taught method takes this step next.
pub spec fn is_called_for(step: Step, rows: [Equation]) -> Bool {
  opaque
  is_square(rows) and not has_absurd_row(rows) and match step {
    :swap(upper, lower, _, _) => calls_for_swap(rows, upper, lower)
    :scale(s) => calls_for_scaling(rows, s)
    :eliminate(s) => calls_for_elimination(rows, s.unknown, s.row, s.source)
      and not needs_scaling(rows, s.unknown, s.row, s.source)
    :divide(row, divisor, _) => calls_for_division(rows, row, divisor)
    :substitute(s) => calls_for_substitution(rows, s.unknown, s.row, s.source)
  }
}

// Elimination has reached the upper row, which lacks the next unknown, and the lower row is the
// first that has it.
pub spec fn calls_for_swap(rows: [Equation], upper: Size, lower: Size) -> Bool {
  if not (upper < lower < rows.size) { return false }
  unknown = indent(rows[lower])
  is_cleared(rows, upper, unknown) and every i in upper..lower { indent(rows[i]) > unknown }
}

// Elimination has reached the source, and the row is the first below it that still has its unknown.
spec fn calls_for_elimination(rows: [Equation], unknown: Size, row: Size, source: Size) -> Bool {
  source < row < rows.size
    and unknown < rows.size
    and is_cleared(rows, source, unknown)
    and indent(rows[source]) == unknown
    and indent(rows[row]) == unknown
    and every i in source + 1..row { indent(rows[i]) > unknown }
}

// The multiplier for this elimination wouldn't be whole.
spec fn needs_scaling(rows: [Equation], unknown: Size, row: Size, source: Size) -> Bool {
  not divides(rows[source].coefficients[unknown], rows[row].coefficients[unknown])
}

// The next elimination needs a scaling, and the factor is the least that would do.
pub spec fn calls_for_scaling(rows: [Equation], s: Scaling) -> Bool {
  calls_for_elimination(rows, s.unknown, s.row, s.source)
    and needs_scaling(rows, s.unknown, s.row, s.source)
    and is_least_factor(
      s.factor,
      rows[s.row].coefficients[s.unknown],
      rows[s.source].coefficients[s.unknown],
    )
}

// Back substitution has reached the row, and the divisor is its first coefficient, which isn't 1.
spec fn calls_for_division(rows: [Equation], row: Size, divisor: Int) -> Bool {
  row < rows.size
    and is_solved_from(rows, row + 1)
    and rows[row].coefficients.get(indent(rows[row])) == divisor
    and divisor != 1
}

// The source has been solved for its unknown, and the row is the nearest above that still has it.
spec fn calls_for_substitution(rows: [Equation], unknown: Size, row: Size, source: Size) -> Bool {
  row < source < rows.size
    and unknown < rows.size
    and is_solved_from(rows, source + 1)
    and indent(rows[source]) == unknown
    and rows[source].coefficients[unknown] == 1
    and rows[row].coefficients[unknown] != 0
    and every i in row + 1..source { rows[i].coefficients[unknown] == 0 }
}

// What a scaling does to the rows: only `row` changes, and it starts with the same unknown.
spec fn is_scaled(rows: [Equation], before: [Equation], row: Size) -> Bool {
  rows.size == before.size
    and row < rows.size
    and (every i in 0..rows.size { i == row or rows[i] == before[i] })
    and indent(rows[row]) == indent(before[row])
}

// What a subtraction does to the rows: only `row` changes, and only where `source` has an unknown.
spec fn is_subtracted(
  rows: [Equation],
  before: [Equation],
  unknown: Size,
  row: Size,
  source: Size,
) -> Bool {
  is_square(rows)
    and is_square(before)
    and rows.size == before.size
    and row < rows.size
    and source < rows.size
    and unknown < rows.size
    and (every i in 0..rows.size { i == row or rows[i] == before[i] })
    and rows[row].coefficients[unknown] == 0
    and (every u in 0..rows.size {
      before[source].coefficients[u] != 0
        or rows[row].coefficients[u] == before[row].coefficients[u]
    })
    and if indent(before[row]) < indent(before[source]) {
      indent(rows[row]) == indent(before[row])
    } else {
      indent(rows[row]) >= indent(before[source])
    }
}

// What a division does to the rows: only `row` changes, and it keeps the same unknowns.
spec fn is_divided(rows: [Equation], before: [Equation], row: Size, divisor: Int) -> Bool {
  is_square(rows)
    and is_square(before)
    and rows.size == before.size
    and row < rows.size
    and (every i in 0..rows.size { i == row or rows[i] == before[i] })
    and indent(rows[row]) == indent(before[row])
    and every u in 0..rows.size {
      (rows[row].coefficients[u] == 0) == (before[row].coefficients[u] == 0)
        and (rows[row].coefficients[u] == 1) == (before[row].coefficients[u] == divisor)
    }
}

// Which kind of step this is, and the rows that it names, without its arithmetic.
spec type Move =
  | swap(upper: Size, lower: Size)
  | scale(row: Size, source: Size)
  | eliminate(row: Size, source: Size)
  | divide(row: Size)
  | substitute(row: Size, source: Size)

spec fn move_of(step: Step) -> Move {
  match step {
    :swap(upper, lower, _, _) => :swap(upper, lower)
    :scale(s) => :scale(s.row, s.source)
    :eliminate(s) => :eliminate(s.row, s.source)
    :divide(row, _, _) => :divide(row)
    :substitute(s) => :substitute(s.row, s.source)
  }
}

// The method leaves no choices: the rows alone decide which move comes next.
pub proof fn one_move_is_called_for(a: Step, b: Step, rows: [Equation]) {
  require is_called_for(a, rows), is_called_for(b, rows)
  claim move_of(a) == move_of(b)
}
