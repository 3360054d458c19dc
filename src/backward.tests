import ./lessons { Lessons, Tally }
import ./method
import ./samples { usual_limits }

// These are so wide that no draft outgrows them.
const roomy = Limits { max_number: 1_000_000, max_denominator: 6 }

fn every_exercise(size: Int) -> List<Exercise> {
  var exercises = List<Exercise>()
  for swaps in 0..size {
    for free_variables in 0..size {
      for (fractions, contradictions) in [(0, 0), (1, 0), (0, 1)] {
        lessons = Lessons { swaps, free_variables, fractions, contradictions }
        exercises.push(Exercise(size, lessons) catch _ { continue })
      }
    }
  }

  exercises
}

test "a multiple is added only if both it and the sum are within the limits" {
  draft = Draft { exercise: Exercise(2, Lessons {}), limits: usual_limits, reach: 4 }
  source = Equation([1, -2], 5)
  expect draft.plus_multiple(Equation([0, 3], 1), -4, source) == Equation([-4, 11], -19)
  expect draft.plus_multiple(Equation([0, 3], -9), 5, source) fails :over_limit   // 5 * 5
  expect draft.plus_multiple(Equation([0, 3], 1), 4, source) fails :over_limit    // 1 + 20
  expect draft.plus_multiple(Equation([0, 13], 1), -4, source) fails :over_limit  // 13 + 8
}

test "solving a draft meets its exercise, and leads back to its answer" (seed: u32) {
  var rng = random.new(seed)
  for size in 2..=5 {
    for exercise in every_exercise(size) {
      draft = Draft { exercise, limits: roomy, reach: rng.between(1, 5) }
      answer = draft.answer(edit rng)
      key = method.solve(draft.problem(answer, edit rng), roomy)
      expect exercise.is_met_by(key)
      expect if key.has_contradiction() {
        key.rows.last() == answer.last()
      } else {
        key.rows == answer
      }
    }
  }
}

test "a draft with scalings has the planned operations, and leads back to its answer" (seed: u32) {
  var rng = random.new(seed)
  size = rng.between(2, 5)
  for without in every_exercise(size) {
    lessons = Lessons { ..without.lessons, scalings: rng.between(1, 3) }
    exercise = Exercise(size, lessons) catch _ { continue }
    draft = Draft { exercise, limits: roomy, reach: rng.between(1, 5) }
    answer = draft.answer(edit rng)

    // Not every plan has a source that suits it, and the search then tries another.
    problem = draft.problem(answer, edit rng) catch UnsuitableSource(_) { continue }
    key = method.solve(problem, roomy)
    expect Tally.of(key) == exercise.tally()
    expect key.has_contradiction() or key.rows == answer
  }
}

test "a swap doesn't show in the first equation if it can be hidden" (seed: u32) {
  var rng = random.new(seed)
  draft = Draft { exercise: Exercise(3, Lessons { swaps: 1 }), limits: roomy, reach: 4 }
  problem = draft.problem(draft.answer(edit rng), edit rng)
  expect problem[0].coefficients[0] != 0
}

test "a draft's lone unknown has a coefficient other than 1 or -1" (seed: u32) {
  var rng = random.new(seed)
  for size in 2..=5 {
    for fractions in 0..=1 {
      exercise = Exercise(size, Lessons { swaps: size - 1, fractions })
      draft = Draft { exercise, limits: roomy, reach: rng.between(1, 5) }
      first = draft.problem(draft.answer(edit rng), edit rng)[0]
      expect first.unknown_count() == 1 and first.coefficients[size - 1].abs() > 1
    }
  }
}
