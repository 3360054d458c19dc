// Builds a problem from its answer, by undoing the taught method one step at a time. What it builds
// is only a proposal, which still has to be solved and judged.
//
// Teachers reprint sets that they've handed out, so the same command has to go on drawing the same
// problems. Changing the range or the order of any draw would break that.
import random { Rng }
import ./equations { Equation, Fraction, Limits, Positive, Ugliness, least_factor }
import ./lessons { Exercise }

part scalings

// How many multipliers to try for one step. Starting over at the first that doesn't fit would
// almost never finish a large system.
const draws_per_step = 4

pub data Draft {
  exercise: Exercise,
  limits: Limits,
  reach: Positive,  // The largest multiplier to draw. An answer may be twice this.
}

// Returns the rows that a working should end with.
pub fn Draft.answer(self, edit rng: Rng) -> List<Equation> {
  size = @exercise.size
  rank = @exercise.rank()
  var rows = List.filled(size, Equation(List.filled(size, 0), 0))
  for at, edit row in rows[..rank] {
    row.coefficients[at] = 1
    for free in rank..size { row.coefficients[free] = nonzero(@reach, edit rng) }
    row.constant.numerator = nonzero(@largest_value(), edit rng)
  }

  if @exercise.lessons.fractions > 0 {
    rows[@fraction_row(edit rng)].constant = @fraction(edit rng)
  }

  if @exercise.lessons.contradictions > 0 {
    rows[rank].constant.numerator = nonzero(@largest_value(), edit rng)
  }

  rows
}

// Fails with an Ugliness if the numbers outgrow the limits on the way, and with an
// UnsuitableSource if a planned scaling doesn't come out whole.
pub fn Draft.problem(self, answer: [Equation], edit rng: Rng) -> List<Equation> {
  var rows = copy answer
  @undo_substitution(edit rows, edit rng)
  @undo_elimination(edit rows, answer, edit rng)
  rows
}

pub fn allows_fraction(limits: Limits) -> Bool {
  limits.max_denominator >= 2 and limits.max_number >= 2
}

fn Draft.largest_value(self) -> Int { min(2 * @reach, @limits.max_number) }

fn Draft.fraction(self, edit rng: Rng) -> Fraction {
  require allows_fraction(@limits)

  denominator = rng.between(2, min(@largest_value(), @limits.max_denominator))
  loop {
    numerator = nonzero(@largest_value(), edit rng)
    if numerator.gcd(denominator) == 1 { return Fraction { numerator, denominator } }
  }
}

// A fraction's row needs dividing, and so does a lone unknown's. If the working has only one
// division, they have to share it.
fn Draft.fraction_row(self, edit rng: Rng) -> Int {
  rank = @exercise.rank()
  if @exercise.has_lone_unknown() and @exercise.divided_rows() == 1 { return rank - 1 }
  rng.below(rank)
}

// Tests whether this row of the answer reaches the sheet with just its own unknown.
fn Draft.stays_alone(self, row: Int) -> Bool {
  @exercise.has_lone_unknown() and row == @exercise.size - 1
}

fn Draft.undo_substitution(self, edit rows: List<Equation>, edit rng: Rng) {
  rank = @exercise.rank()
  may_lead_with_one =
    numbers(0, rank).filter(row => rows[row].constant.is_whole() and not @stays_alone(row))
  undivided = rng.sample(may_lead_with_one, rank - @exercise.divided_rows())
  for source in 0..rank {
    for row in 0..source {
      rows[row] = @undo_subtraction(rows[row], rows[source], edit rng)
    }

    if undivided.has(source) { continue }

    // A leading 1 would leave nothing to divide, and -y = 7 would give y away.
    var leading = @leading_for(rows[source], edit rng)
    if leading == 1 or (leading == -1 and @stays_alone(source)) { leading *= 2 }
    rows[source] = rows[source].times(leading, @limits)
  }
}

fn Draft.undo_elimination(self, edit rows: List<Equation>, answer: [Equation], edit rng: Rng) {
  rank = @exercise.rank()

  // A swap teaches more when its zero only shows up in the working, so the first row is swapped
  // only if there's no room for the swaps below it.
  swaps = @exercise.lessons.swaps
  first_swappable = if swaps < rank - 1 { 1 } else { 0 }
  swapped = rng.sample(numbers(first_swappable, rank - 1), swaps)
  all_plans = @plan_scalings(swapped, edit rng)
  for top in reverse 0..rank {
    plans = all_plans.filter(plan => plan.source == top)
    if not plans.is_empty() { rows[top] = @source_for(plans, rows, answer, edit rng) }
    for row in first_mixed(top, swapped)..rows.size {
      rows[row] = if plans.first_where(plan => plan.row == row) is some(plan) {
        @undo_scaling(plan, rows)
      } else {
        @undo_subtraction(rows[row], rows[top], edit rng)
      }
    }

    if swapped.has(top) { rows.swap(top, top + 1) }
  }
}

// Returns the first row that the top row's unknown is eliminated from. The row that's swapped to
// the top has to go on lacking that unknown.
fn first_mixed(top: Int, swapped: [Int]) -> Int {
  if swapped.has(top) { top + 2 } else { top + 1 }
}

// This is the main move. Where the method subtracts a multiple of a source, a draft adds it.
fn Draft.plus_multiple(self, row: Equation, multiplier: Int, source: Equation) -> Equation {
  require row.coefficients.size == source.coefficients.size, row.constant.is_whole()

  var sum = source.times(multiplier, @limits)
  for at, edit coefficient in sum.coefficients {
    coefficient = @limits.admit(i128(coefficient) + row.coefficients[at])
  }

  sum.constant.numerator = @limits.admit(i128(sum.constant.numerator) + row.constant.numerator)
  sum
}

// Undoes an elimination or a substitution that has no scaling, so any multiplier that fits will do.
fn Draft.undo_subtraction(self, row: Equation, source: Equation, edit rng: Rng) -> Equation {
  for _ in 0..draws_per_step {
    multiplier = @multiplier_for(source, edit rng)
    return @plus_multiple(row, multiplier, source) catch :over_limit { continue }
  }

  fail Ugliness.over_limit
}

// Draws a multiplier that makes the equation whole.
fn Draft.multiplier_for(self, equation: Equation, edit rng: Rng) -> Int {
  multiple_of(equation.constant.denominator, @reach, edit rng)
}

// Draws a row's first coefficient. A scaling tends to leave a large one, as 2x + 3y and 3x + 2y
// leave -5y, so keeping those small would only give equations that are nearly in proportion.
fn Draft.leading_for(self, equation: Equation, edit rng: Rng) -> Int {
  reach = if @exercise.lessons.scalings > 0 { @largest_value() } else { @reach }
  multiple_of(equation.constant.denominator, reach, edit rng)
}

// Draws a multiple that's within reach, or as little beyond it as can be.
fn multiple_of(step: Positive, reach: Positive, edit rng: Rng) -> Int {
  nonzero(reach.ceil_div(step), edit rng) * step
}

fn nonzero(largest: Positive, edit rng: Rng) -> Int {
  magnitude = rng.between(1, largest)
  if rng.below(2) == 0 { magnitude } else { -magnitude }
}

fn numbers(from: Int, to: Int) -> List<Int> { List.filled_by(to - from, i => from + i) }
