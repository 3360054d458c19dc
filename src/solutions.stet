// What solutions a problem has, and the proof that its key's last rows show which. Only claims use
// this. The kinds of solution are defined from the problem alone, so a mistake in the method can't
// change what they mean.
import ./equations {
  Equation, Point, has_unknown, holds, indent, is_absurd, left_side, sum_of_terms,
}
import ./method { Key, all_hold, has_absurd_row, is_solved }

pub spec fn has_no_solution(problem: [Equation]) -> Bool {
  opaque
  every point: Point { not all_hold(problem, point) }
}

pub spec fn has_one_solution(problem: [Equation]) -> Bool {
  opaque
  not has_no_solution(problem) and every a: Point {
    every b: Point {
      if all_hold(problem, a) and all_hold(problem, b) {
        agree_on(range_list(0, problem.size), a, b)
      }
    }
  }
}

pub spec fn has_whole_solution(problem: [Equation]) -> Bool {
  opaque
  any point: Point { point.denominator == 1 and all_hold(problem, point) }
}

// These unknowns can be given any values, and each choice settles all the others.
pub spec fn are_free(unknowns: [Int], problem: [Equation]) -> Bool {
  opaque
  (every choice: Point {
    any point: Point {
      all_hold(problem, point) and agree_on(unknowns, choice, point)
    }
  })
    and every a: Point {
      every b: Point {
        if all_hold(problem, a) and all_hold(problem, b) and agree_on(unknowns, a, b) {
          agree_on(range_list(0, problem.size), a, b)
        }
      }
    }
}

pub spec fn agree_on(unknowns: [Int], a: Point, b: Point) -> Bool {
  every unknown in unknowns { agree_at(unknown, a, b) }
}

pub spec fn agree_at(unknown: Int, a: Point, b: Point) -> Bool {
  opaque
  numerator(a, unknown) * b.denominator == numerator(b, unknown) * a.denominator
}

pub spec fn numerator(point: Point, unknown: Int) -> Int { point.numerators.get(unknown) else 0 }

// The unknowns that no row leads with. The Answer line calls them free, if the problem has them.
pub spec fn free_unknowns(rows: [Equation]) -> [Int] {
  range_list(0, rows.size).filter(unknown => not is_led(unknown, rows))
}

pub spec fn is_led(unknown: Int, rows: [Equation]) -> Bool {
  any i in 0..rows.size { indent(rows[i]) == unknown }
}

pub proof fn contradiction_has_no_solution(key: Key) {
  require has_absurd_row(key.rows)
  claim has_no_solution(key.problem)

  prove every point: Point {
    every i in 0..key.rows.size { not (is_absurd(key.rows[i]) and holds(key.rows[i], point)) }
  } by {
    if not has_unknown(key.rows[i]) { empty_row_is_zero(key.rows[i], point) }
  }
}

// Settling each row in turn completes any choice of the free unknowns to a solution. And each row
// decides its own unknown, so there's no second way to complete it.
pub proof fn solved_rows_give_the_solutions(key: Key) {
  require is_solved(key.rows)
  claim are_free(free_unknowns(key.rows), key.problem) and not has_no_solution(key.problem)
  claim if free_unknowns(key.rows).size == 0 { has_one_solution(key.problem) }

  free = free_unknowns(key.rows)
  prove every choice: Point {
    any point: Point {
      all_hold(key.problem, point) and agree_on(free, choice, point)
    }
  } by {
    completion_is_a_solution(key.rows, choice)
  }

  prove every a: Point {
    every b: Point {
      if all_hold(key.problem, a) and all_hold(key.problem, b) and agree_on(free, a, b) {
        agree_on(range_list(0, key.problem.size), a, b)
      }
    }
  } by {
    if all_hold(key.rows, a) and all_hold(key.rows, b) and agree_on(free, a, b) {
      free_unknowns_decide(key.rows, a, b)
    }
  }

  completion_is_a_solution(key.rows, origin())
  unfold are_free(free, key.problem)
  unfold has_no_solution(key.problem)
  unfold has_one_solution(key.problem)
}

// A fraction in the last rows is unavoidable, whatever the free variables are.
pub proof fn fraction_is_unavoidable(key: Key) {
  require is_solved(key.rows)
  claim has_whole_solution(key.problem) == every row in key.rows { row.constant.is_whole() }

  if every row in key.rows { row.constant.is_whole() } {
    completion_is_a_solution(key.rows, origin())
    completion_is_whole(key.rows, key.rows.size)
  }
}

pub proof fn each_empty_row_frees_an_unknown(rows: [Equation]) {
  require is_solved(rows)
  claim free_unknowns(rows).size == rows.count(row => not has_unknown(row))

  count_led(rows, rows.size)
}

// No two rows of a staircase lead with the same unknown, so each that has one uses up another.
proof fn count_led(rows: [Equation], count: Int) {
  require is_solved(rows), 0 <= count <= rows.size
  claim range_list(0, rows.size).count(unknown => not is_led(unknown, rows[..count]))
    == rows.size - count + rows[..count].count(row => not has_unknown(row))

  if count == 0 { return }
  last = count - 1
  count_led(rows, last)

  if has_unknown(rows[last]) {
    count_differs_at(
      range_list(0, rows.size),
      indent(rows[last]),
      unknown => not is_led(unknown, rows[..count]),
      unknown => not is_led(unknown, rows[..last]),
    )
  }
}

spec fn origin() -> Point { Point { numerators: [], denominator: 1 } }

proof fn empty_row_is_zero(row: Equation, point: Point) {
  require not has_unknown(row)
  claim holds(row, point) == (row.constant.numerator == 0)
}

// Apart from one unknown, the points agree on all those that have a term.
spec fn agree_elsewhere(coefficients: [Int], unknown: Int, a: Point, b: Point) -> Bool {
  every other in 0..coefficients.size {
    other == unknown or coefficients[other] == 0 or agree_at(other, a, b)
  }
}

proof fn terms_differ_by_one(coefficients: [Int], unknown: Int, a: Point, b: Point, count: Int) {
  require 0 <= unknown < coefficients.size,
    0 <= count <= coefficients.size,
    agree_elsewhere(coefficients, unknown, a, b)
  claim sum_of_terms(coefficients, a, count) * b.denominator
      - sum_of_terms(coefficients, b, count) * a.denominator
    == if unknown < count {
      coefficients[unknown]
        * (numerator(a, unknown) * b.denominator - numerator(b, unknown) * a.denominator)
    } else {
      0
    }

  if count > 0 {
    terms_differ_by_one(coefficients, unknown, a, b, count - 1)
    unfold agree_at(count - 1, a, b)
  }
}

proof fn row_decides_its_unknown(row: Equation, unknown: Int, a: Point, b: Point) {
  require row.coefficients.get(unknown) == 1,
    agree_elsewhere(row.coefficients, unknown, a, b),
    holds(row, a),
    holds(row, b)
  claim agree_at(unknown, a, b)

  terms_differ_by_one(row.coefficients, unknown, a, b, row.coefficients.size)
}

proof fn row_ignores_other_unknown(row: Equation, unknown: Int, a: Point, b: Point) {
  require row.coefficients.get(unknown) == 0,
    agree_elsewhere(row.coefficients, unknown, a, b),
    holds(row, a)
  claim holds(row, b)

  terms_differ_by_one(row.coefficients, unknown, a, b, row.coefficients.size)
}

proof fn free_unknowns_decide(rows: [Equation], a: Point, b: Point) {
  require is_solved(rows), all_hold(rows, a), all_hold(rows, b), agree_on(free_unknowns(rows), a, b)
  claim agree_on(range_list(0, rows.size), a, b)

  prove every i in 0..rows.size {
    if has_unknown(rows[i]) { agree_at(indent(rows[i]), a, b) }
  } by {
    row_decides_its_unknown(rows[i], indent(rows[i]), a, b)
  }
}

// Changes the value of the row's first unknown, so that the row holds.
spec fn settled(point: Point, row: Equation) -> Point {
  opaque

  require has_unknown(row)

  scale = row.constant.denominator
  shortfall = row.constant.numerator * point.denominator - left_side(row, point) * scale
  numerators = range_list(0, row.coefficients.size).map(
    unknown => numerator(point, unknown) * scale
      + if unknown == indent(row) { shortfall } else { 0 }
  )
  Point { numerators, denominator: point.denominator * scale }
}

proof fn settling_solves_the_row(point: Point, row: Equation) {
  require has_unknown(row), row.coefficients[indent(row)] == 1
  claim holds(row, settled(point, row))
  claim settled(point, row).denominator == point.denominator * row.constant.denominator
  claim every other in 0..row.coefficients.size {
    other == indent(row) or agree_at(other, point, settled(point, row))
  }

  next = settled(point, row)
  unfold settled(point, row)
  prove every other in 0..row.coefficients.size {
    other == indent(row) or agree_at(other, point, next)
  }

  terms_differ_by_one(row.coefficients, indent(row), point, next, row.coefficients.size)
  prove (left_side(row, next) - row.constant.numerator * point.denominator) * point.denominator == 0
}

// Starts from a choice of values, and settles the first `count` rows in turn.
pub spec fn completed(choice: Point, rows: [Equation], count: Int) -> Point {
  require 0 <= count <= rows.size

  if count == 0 { return choice }
  point = completed(choice, rows, count - 1)
  if has_unknown(rows[count - 1]) { settled(point, rows[count - 1]) } else { point }
}

proof fn completion_holds(rows: [Equation], choice: Point, count: Int) {
  require is_solved(rows), 0 <= count <= rows.size

  spec point = completed(choice, rows, count)
  claim every i in 0..count { holds(rows[i], point) }
  claim every unknown in 0..rows.size { is_led(unknown, rows) or agree_at(unknown, choice, point) }

  if count == 0 { return }
  completion_holds(rows, choice, count - 1)
  before = completed(choice, rows, count - 1)
  row = rows[count - 1]
  if not has_unknown(row) {
    empty_row_is_zero(row, before)
    return
  }

  settling_solves_the_row(before, row)
  prove every i in 0..count - 1 { holds(rows[i], point) } by {
    row_ignores_other_unknown(rows[i], indent(row), before, point)
  }
}

pub proof fn completion_is_a_solution(rows: [Equation], choice: Point) {
  require is_solved(rows)

  spec point = completed(choice, rows, rows.size)
  claim all_hold(rows, point) and agree_on(free_unknowns(rows), choice, point)

  completion_holds(rows, choice, rows.size)
}

proof fn completion_is_whole(rows: [Equation], count: Int) {
  require 0 <= count <= rows.size, every row in rows { row.constant.is_whole() }
  claim completed(origin(), rows, count).denominator == 1

  if count > 0 { completion_is_whole(rows, count - 1) }
}
