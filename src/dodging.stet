// Whether a student could get round a scaling, by dividing a row or eliminating another way. It
// judges the rows as the taught method leaves them, so above size 2, another order of the equations
// or of the unknowns may avoid a scaling that passes.
import ./equations { Equation, divides }
import ./method { Key, Scaling, calls_for_scaling, rows_after }

spec fn neither_divides(a: Int, b: Int) -> Bool { not divides(a, b) and not divides(b, a) }

spec fn divides_row(factor: Int, row: Equation) -> Bool {
  divides(factor, row.constant.numerator) and every n in row.coefficients { divides(factor, n) }
}

spec fn has_no_common_factor(row: Equation) -> Bool {
  opaque
  row.constant.is_whole() and every factor: Int { factor <= 1 or not divides_row(factor, row) }
}

// This is the owner's rule, for the two rows as they stand just before a scaling.
spec fn cannot_be_dodged(upper: Equation, lower: Equation, unknown: Int) -> Bool {
  size = upper.coefficients.size
  0 <= unknown < size
    and lower.coefficients.size == size
    and neither_divides(upper.coefficients[unknown], lower.coefficients[unknown])
    and has_no_common_factor(upper)
    and has_no_common_factor(lower)
    and (size != 2 or neither_divides(upper.coefficients[1], lower.coefficients[1]))
}

// The working has this many scalings, and a student can't dodge any of them where it stands.
pub spec fn has_forced_scalings(key: Key, scalings: Int) -> Bool {
  opaque
  key.steps.count(step => step is :scale(_)) == scalings and every i, step in key.steps {
    if step is :scale(s) {
      rows = rows_after(key.problem, key.steps[..i])
      calls_for_scaling(rows, s) and cannot_be_dodged(rows[s.source], rows[s.row], s.unknown)
    }
  }
}

pub fn is_forced(scaling: Scaling) -> Bool {
  claim if result {
    cannot_be_dodged(scaling.upper, scaling.lower, scaling.unknown)
  }

  upper = scaling.upper.coefficients
  lower = scaling.lower.coefficients
  lower.size == upper.size
    and both_need_multiplying(upper[scaling.unknown], lower[scaling.unknown])
    and is_in_lowest_terms(scaling.upper)
    and is_in_lowest_terms(scaling.lower)
    and (upper.size != 2 or both_need_multiplying(upper[1], lower[1]))
}

// A coefficient of 0 is a multiple of any other.
fn both_need_multiplying(a: Int, b: Int) -> Bool { a != 0 and b != 0 and a % b != 0 and b % a != 0 }

fn is_in_lowest_terms(row: Equation) -> Bool {
  claim if result { has_no_common_factor(row) }

  var common = row.constant.numerator.abs()
  for at, coefficient in row.coefficients {
    invariant common >= 0 and every factor: Int {
      if factor > 1
          and divides(factor, row.constant.numerator)
          and every n in row.coefficients[..at] { divides(factor, n) } {
        divides(factor, common)
      }
    }

    common = common.gcd(coefficient)
  }

  row.constant.is_whole() and common == 1
}

// If every scaling passes the test, then none can be dodged where it stands in the working.
pub proof fn scalings_are_forced(key: Key) {
  spec scalings = key.steps.count(step => step is :scale(_))
  claim if key.steps.count(step => step is :scale(scaling) and is_forced(scaling)) == scalings {
    has_forced_scalings(key, scalings)
  }
}
