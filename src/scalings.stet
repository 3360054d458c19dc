// Undoes a scaling and its elimination, by adding a multiple of the source to the row and dividing
// the sum by the factor. That would seldom come out whole by luck, so the source is made to suit.
part of backward

// How many coefficients to try for one term of a source. About one in `factor` will suit.
const draws_per_term = 16

// The working is to scale `row` by `factor`, and then take away `multiplier` times `source`.
data Plan { row: Int, source: Int, factor: Positive, multiplier: Int }

// What was drawn for a source doesn't suit its plans, so a factor wouldn't divide its sum.
pub type UnsuitableSource {}

fn Draft.plan_scalings(self, swapped: [Int], edit rng: Rng) -> List<Plan> {
  lessons = @exercise.lessons
  if lessons.scalings == 0 { return [] }

  // With a free variable, the last source's eliminations all leave 0 = 0, and have no room.
  sources = if lessons.free_variables > 0 { @exercise.rank() - 1 } else { @exercise.rank() }
  var places = List<(Int, Int)>()
  for source in 0..sources {
    for row in first_mixed(source, swapped)..@exercise.size { places.push((row, source)) }
  }

  rng.sample(places, lessons.scalings).map(((row, source)) => @plan(row, source, edit rng))
}

// The two coefficients will be in the ratio of the factor to the multiplier. If those share no
// divisor, no smaller factor would do, and if neither is 1, neither coefficient divides the other.
fn Draft.plan(self, row: Int, source: Int, edit rng: Rng) -> Plan {
  // The least such pair is 2 and 3, so even a reach of 1 has to get to 3, or this would never end.
  largest = @reach + 2
  loop {
    factor = rng.between(2, largest)
    multiplier = nonzero(largest, edit rng)
    if multiplier.abs() > 1 and multiplier.gcd(factor) == 1 {
      return Plan { row, source, factor, multiplier }
    }
  }
}

// Builds the source of these plans afresh from the answer, one term at a time, so that each plan's
// factor will divide its sum. The free variables and the constant follow from the other terms.
fn Draft.source_for(
  self,
  plans: [Plan],
  rows: [Equation],
  answer: [Equation],
  edit rng: Rng,
) -> Equation {
  top = plans[0].source
  leading = multiple_of(@least_leading(plans, answer[top]), @reach, edit rng)
  var source = answer[top].times(leading, @limits)
  for unknown in top + 1..@exercise.rank() {
    coefficient = @coefficient_for(plans, rows, unknown, answer[unknown], edit rng)
    source = @plus_multiple(source, coefficient, answer[unknown])
  }

  // With no answer to agree with, the constant can be what keeps the row from having a factor.
  if @exercise.lessons.contradictions > 0 {
    source.constant.numerator = nonzero(@largest_value(), edit rng)
  }

  source
}

// Returns the least first coefficient that a source can have. Each plan's factor has to divide it,
// and what's left has to cancel any denominator in the answer.
fn Draft.least_leading(self, plans: [Plan], solved: Equation) -> Int {
  var common_multiple = 1
  for plan in plans {
    common_multiple =
      @limits.admit(i128(common_multiple) * least_factor(common_multiple, plan.factor))
  }

  @limits.admit(i128(common_multiple) * solved.constant.denominator)
}

// A scaled row's coefficient has to be whole, and has to cancel any denominator in the answer.
fn Draft.coefficient_for(
  self,
  plans: [Plan],
  rows: [Equation],
  unknown: Int,
  solved: Equation,
  edit rng: Rng,
) -> Int {
  // Even a reach of 1 has to get to 2, since a coefficient of 1 or -1 divides any other, which at
  // size 2 would let a student dodge the scaling.
  largest = @reach + 1
  for _ in 0..draws_per_term {
    coefficient = multiple_of(solved.constant.denominator, largest, edit rng)
    suits = plans.all(plan => {
      sum = rows[plan.row].coefficients[unknown] + i128(plan.multiplier) * coefficient
      sum % (plan.factor * solved.constant.denominator) == 0
    })

    if suits { return coefficient }
  }

  fail UnsuitableSource {}
}

fn Draft.undo_scaling(self, plan: Plan, rows: [Equation]) -> Equation {
  scaled = @plus_multiple(rows[plan.row], plan.multiplier, rows[plan.source])
  if scaled.constant.numerator % plan.factor != 0 { fail UnsuitableSource {} }
  scaled.divided_by(plan.factor, @limits)
}
