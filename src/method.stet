// The taught method: Gaussian elimination with back substitution, dividing last. It leaves no
// choices, so a problem has exactly one worked key.
import ./checks { Check, is_kind_check, is_right_check }
import ./equations {
  Equation, Limits, Point, divides, exact_quotient, has_unknown, holds, indent, is_absurd,
  is_difference, is_genuine, is_kind, is_least_factor, is_product, is_small, least_factor,
}
import ./solutions { has_no_solution }

part steps

// Multiplies the row `row`, so that a whole multiple of the row `source` gets rid of an unknown.
pub data Scaling {
  unknown: Size,
  row: Size,
  source: Size,
  upper: Equation,  // The source,
  lower: Equation,  // and the row, as they stand just before the scaling.
  factor: Int,
  product: Equation,
}

// Takes `multiplier` times the row `source` away from the row `row`, to get rid of an unknown.
pub data Subtraction {
  unknown: Size,
  row: Size,
  source: Size,
  multiplier: Int,
  product: Equation,
  difference: Equation,
}

pub type Step =
  | swap(upper: Size, lower: Size, raised: Equation, lowered: Equation)
  | scale(Scaling)
  | eliminate(Subtraction)
  | divide(row: Size, divisor: Int, quotient: Equation)
  | substitute(Subtraction)

pub spec fn is_kind_step(step: Step, limits: Limits) -> Bool {
  match step {
    :swap(_, _, raised, lowered) => is_kind(raised, limits) and is_kind(lowered, limits)
    :scale(scaling) => is_small(scaling.factor, limits) and is_kind(scaling.product, limits)
    :divide(_, divisor, quotient) => is_small(divisor, limits) and is_kind(quotient, limits)
    :eliminate(subtraction) | :substitute(subtraction) => is_small(subtraction.multiplier, limits)
      and is_kind(subtraction.product, limits)
      and is_kind(subtraction.difference, limits)
  }
}

pub spec fn all_hold(rows: [Equation], point: Point) -> Bool {
  every i in 0..rows.size { holds(rows[i], point) }
}

// A problem with its working. Only `solve` makes one.
pub type Key {
  pub readonly limits: Limits,
  pub readonly problem: List<Equation>,
  pub readonly steps: List<Step>,
  pub readonly rows: List<Equation>,  // The equations as the steps have left them.
  pub readonly check: Check? = none,
}
  // No number in a key is over the teacher's limits.
  claim every equation in @problem { is_kind(equation, @limits) }
  claim every step in @steps { is_kind_step(step, @limits) }
  claim every equation in @rows { is_kind(equation, @limits) }
  // Each step is the one that the method calls for, and follows from the rows before it.
  claim every i, step in @steps { is_called_for(step, rows_after(@problem, @steps[..i])) }
  claim every i, step in @steps { follows(step, rows_after(@problem, @steps[..i])) }
  claim @rows == rows_after(@problem, @steps)
  // The working neither loses a solution of the problem nor makes one up.
  claim every point: Point { all_hold(@rows, point) == all_hold(@problem, point) }
  // The working is finished: it has met a contradiction, or the answer can be read off its rows.
  claim is_square(@rows) and @rows.size == @problem.size
  claim has_absurd_row(@rows) or is_solved(@rows)
  claim every equation in @rows { is_genuine(equation.constant) }
  // A check puts that answer into each given equation, with true arithmetic, within the limits.
  claim if @check is some(check) { is_right_check(check, @problem, @rows) }
  claim if @check is some(check) { is_kind_check(check, @limits) }

// If checks are wanted, a key has one whenever its problem has a solution. Otherwise it has none.
pub spec fn is_checked_as_wanted(key: Key, wants_checks: Bool) -> Bool {
  (key.check is not none) == (wants_checks and not has_no_solution(key.problem))
}

pub fn Key.has_contradiction(self) -> Bool {
  claim result == has_absurd_row(@rows)

  @rows.any(row => row.is_contradiction())
}

// A contradiction has no answer, so it gets no check. Fails with an Ugliness if the check is ugly.
pub fn Key.add_check(edit self) {
  proved require @check is none
  claim if succeeds { is_checked_as_wanted(self, true) }
  claim @limits == old @limits
    and @problem == old @problem
    and @steps == old @steps
    and @rows == old @rows

  proof if has_absurd_row(@rows) {
    solutions.contradiction_has_no_solution(self)
  } else {
    solutions.solved_rows_give_the_solutions(self)
  }

  if @has_contradiction() { return }
  @check = checks.check_answer(@problem, @rows, @limits)
}

// A key that's still being written. Each step keeps all that a Key claims, apart from being
// finished.
type Working { limits: Limits, problem: List<Equation>, steps: List<Step>, rows: List<Equation> }
  claim every equation in @problem { is_kind(equation, @limits) }
  claim every step in @steps { is_kind_step(step, @limits) }
  claim every equation in @rows { is_kind(equation, @limits) }
  claim every i, step in @steps { is_called_for(step, rows_after(@problem, @steps[..i])) }
  claim every i, step in @steps { follows(step, rows_after(@problem, @steps[..i])) }
  claim @rows == rows_after(@problem, @steps)
  claim every point: Point { all_hold(@rows, point) == all_hold(@problem, point) }
  claim is_square(@rows) and @rows.size == @problem.size
  claim every equation in @rows { is_genuine(equation.constant) }
  claim every method { @problem == old @problem and @limits == old @limits }

// Works a problem as a student would, and fails with an Ugliness if the working gets ugly.
pub fn solve(problem: [Equation], limits: Limits) -> Key {
  require every equation in problem {
    equation.coefficients.size == problem.size and equation.constant.is_whole()
  }

  claim if succeeds {
    result.problem == problem and result.limits == limits and result.check is none
  }

  for equation in problem { equation.ensure_within(limits) }
  var working = Working { limits, problem, steps: [], rows: problem }
  working.eliminate()
  if not working.has_contradiction() { working.substitute_back() }
  Key { limits, problem: working.problem, steps: working.steps, rows: working.rows }
}

fn Working.has_contradiction(self) -> Bool {
  claim result == has_absurd_row(@rows)

  @rows.any(row => row.is_contradiction())
}

// Goes down the rows, clearing each unknown in turn from those below the first that has it. It
// stops as soon as it meets a contradiction.
fn Working.eliminate(edit self) {
  claim if succeeds { has_absurd_row(@rows) or is_staircase(@rows) }

  if @has_contradiction() { return }
  var top = 0
  for unknown in 0..@rows.size {
    invariant @problem == old @problem and @limits == old @limits
    invariant 0 <= top <= unknown and is_cleared(@rows, top, unknown)

    // If none of the remaining rows has this unknown, it's free.
    distance = @rows[top..].find_where(row => row.coefficients[unknown] != 0) else continue
    if distance > 0 { @swap(top, top + distance) }
    for row in top + 1..@rows.size {
      invariant is_cleared(@rows, top, unknown) and indent(@rows[top]) == unknown
      invariant every i in top + 1..row { indent(@rows[i]) > unknown }

      if @rows[row].coefficients[unknown] == 0 { continue }
      if @rows[row].coefficients[unknown] % @rows[top].coefficients[unknown] != 0 {
        @scale(unknown, row, top)
      }

      @subtract(:forward, unknown, row, top)
      if @rows[row].is_contradiction() { return }
    }

    top += 1
  }
}

// Goes back up, solving each row for its first unknown and clearing that from the rows above.
fn Working.substitute_back(edit self) {
  proved require is_staircase(@rows) and not has_absurd_row(@rows)
  claim if succeeds { is_solved(@rows) }

  for source in reverse 0..@rows.size {
    // The solved part of the staircase grows by a row each time.
    invariant is_solved_from(@rows, source)

    unknown = @rows[source].leading_unknown() else continue
    leading = @rows[source].coefficients[unknown]
    if leading != 1 { @divide(source, leading) }
    for row in reverse 0..source {
      invariant is_solved_from(@rows, source + 1) and not has_absurd_row(@rows)
      invariant indent(@rows[source]) == unknown and @rows[source].coefficients[unknown] == 1
      invariant every i in row..source { @rows[i].coefficients[unknown] == 0 }

      if @rows[row].coefficients[unknown] != 0 { @subtract(:backward, unknown, row, source) }
    }
  }
}

fn Working.swap(edit self, upper: Size, lower: Size) {
  proved require not has_absurd_row(@rows) and calls_for_swap(@rows, upper, lower)
  claim upper < @rows.size and lower < @rows.size and @rows == (old @rows).swapped(upper, lower)

  @rows.swap(upper, lower)
  @steps.push(:swap(upper, lower, @rows[upper], @rows[lower]))
}

fn Working.scale(edit self, unknown: Size, row: Size, source: Size) {
  proved require not has_absurd_row(@rows) and calls_for_elimination(@rows, unknown, row, source)
  proved require needs_scaling(@rows, unknown, row, source)
  claim if succeeds { is_scaled(@rows, old @rows, row) }

  upper = @rows[source]
  lower = @rows[row]
  factor = least_factor(lower.coefficients[unknown], upper.coefficients[unknown])
  product = lower.times(factor, @limits)
  @rows[row] = product
  @steps.push(:scale(Scaling { unknown, row, source, upper, lower, factor, product }))
}

type Direction = forward | backward

fn Working.subtract(edit self, direction: Direction, unknown: Size, row: Size, source: Size) {
  require row != source
  proved require not has_absurd_row(@rows) and match direction {
    :forward => calls_for_elimination(@rows, unknown, row, source)
    :backward => calls_for_substitution(@rows, unknown, row, source)
  }

  claim if succeeds { is_subtracted(@rows, old @rows, unknown, row, source) }

  pivot = @rows[source].coefficients[unknown]
  multiplier = exact_quotient(@rows[row].coefficients[unknown], pivot, @limits)
  product = @rows[source].times(multiplier, @limits)
  difference = @rows[row].minus(product, @limits)
  @rows[row] = difference
  subtraction = Subtraction { unknown, row, source, multiplier, product, difference }
  @steps.push(match direction {
    :forward => :eliminate(subtraction)
    :backward => :substitute(subtraction)
  })
}

fn Working.divide(edit self, row: Size, divisor: Int) {
  proved require not has_absurd_row(@rows) and calls_for_division(@rows, row, divisor)
  claim if succeeds { is_divided(@rows, old @rows, row, divisor) }

  quotient = @rows[row].divided_by(@limits.admit(divisor), @limits)
  @rows[row] = quotient
  @steps.push(:divide(row, divisor, quotient))
}
