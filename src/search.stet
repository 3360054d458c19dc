// Fills a set of sheets, by drafting problems and keeping those that pass every test.
import random { Rng }
import ./backward { Draft, allows_fraction }
import ./dodging { has_forced_scalings }
import ./duplicates {
  Fingerprint, are_duplicates, fingerprint, in_proportion, is_fingerprint_of, lowest_terms,
}
import ./equations { Equation, Limits, Positive }
import ./lessons { Exercise, Tally, has_forced_swaps, has_promised_solutions, is_true_count }
import ./method { Key, is_checked_as_wanted }

// Drafts start with multipliers up to this size, which gives varied problems that are easy to work.
const usual_reach = 4

// How many drafts of one problem keep to the usual reach, before the search tries others. It's
// enough that bad luck alone seldom brings larger numbers onto a sheet.
const usual_tries = 100

pub data Request {
  exercises: List<Exercise>,  // one for each problem on a sheet
  sheets: Positive,
  limits: Limits,
  set: Int,  // which set to make, and so the seed of all the search's random numbers
  wants_checks: Bool = false,
  effort: Size = 50_000_000,  // roughly how much arithmetic to spend on one problem
}

pub data Sheet { keys: List<Key> }

pub type Shortfall =
  | no_room_for_fraction
  | too_large_to_try
  | gave_up(exercise: Exercise, full_sheets: Int)

pub spec fn fits(key: Key, exercise: Exercise, limits: Limits) -> Bool {
  key.limits == limits
    and key.problem.size == exercise.size
    and exercise.is_met_by(key)
    and has_no_shortcut(key.problem, exercise)
    and states_no_value(key.problem)
    and has_forced_swaps(key, exercise.lessons.swaps)
    and has_forced_scalings(key, exercise.lessons.scalings)
    and has_promised_solutions(key, exercise.lessons)
    and is_repeatable(key)
}

// Working the problem again within the same limits, as --work would, gives this very working.
pub spec fn is_repeatable(key: Key) -> Bool {
  opaque
  is_well_formed = every equation in key.problem {
    equation.coefficients.size == key.problem.size and equation.constant.is_whole()
  }

  if not is_well_formed { return false }
  again = method.solve(key.problem, key.limits) catch _ { return false }
  again.steps == key.steps and again.rows == key.rows
}

pub spec fn are_equally_hard(a: Key, b: Key) -> Bool {
  a.steps.size == b.steps.size and any tally: Tally {
    is_true_count(tally, a.steps) and is_true_count(tally, b.steps)
  }
}

// Nothing can be read off the problem before it's worked, unless the lessons force that.
pub spec fn has_no_shortcut(problem: [Equation], exercise: Exercise) -> Bool {
  opaque
  lessons = exercise.lessons
  swaps_every_turn = lessons.swaps == exercise.size - 1
  has_one_left_side = lessons.free_variables + lessons.contradictions == exercise.size - 1
  every later in 0..problem.size {
    side = problem[later].coefficients
    (side.count(n => n != 0) >= 2 or (later == 0 and swaps_every_turn))
      and every earlier in 0..later {
        other = problem[earlier].coefficients
        side != other and (has_one_left_side or not in_proportion(side, other))
      }
  }
}

// No left side is just an unknown or its negative, whatever the lessons.
pub spec fn states_no_value(problem: [Equation]) -> Bool {
  opaque
  every equation in problem {
    side = equation.coefficients
    every unknown, n in side {
      if n == 1 or n == -1 {
        any other in 0..side.size { other != unknown and side[other] != 0 }
      }
    }
  }
}

pub spec fn are_different(a: Key, b: Key) -> Bool { not are_duplicates(a.problem, b.problem) }

pub spec fn has_no_repeats(keys: [Key]) -> Bool {
  every later in 0..keys.size {
    every earlier in 0..later { are_different(keys[earlier], keys[later]) }
  }
}

pub spec fn share_nothing(some_keys: [Key], others: [Key]) -> Bool {
  every a in some_keys {
    every b in others { are_different(a, b) }
  }
}

spec fn are_seen(keys: [Key], seen: Set<Fingerprint>) -> Bool {
  every key in keys { is_seen(key, seen) }
}

spec fn is_seen(key: Key, seen: Set<Fingerprint>) -> Bool {
  any print: Fingerprint { seen.has(print) and is_fingerprint_of(print, key.problem) }
}

spec fn is_new(key: Key, seen: Set<Fingerprint>) -> Bool {
  any print: Fingerprint {
    not seen.has(print) and is_fingerprint_of(print, key.problem)
  }
}

proof fn new_differs_from_seen(earlier: Key, later: Key, seen: Set<Fingerprint>) {
  about is_seen(earlier, seen), is_new(later, seen)
  claim if is_seen(earlier, seen) and is_new(later, seen) { are_different(earlier, later) }

  prove every a: Fingerprint {
    every b: Fingerprint {
      if is_fingerprint_of(a, earlier.problem) and is_fingerprint_of(b, later.problem) {
        a == b or are_different(earlier, later)
      }
    }
  } by {
    duplicates.duplicates_share_a_fingerprint(earlier.problem, later.problem, a, b)
  }
}

// The sheets are filled in order, so asking for more leaves the earlier ones as they were.
pub fn make_sheets(request: Request) -> List<Sheet> {
  spec exercises = request.exercises

  // The set is complete, and each problem meets its exercise within the limits, with no shortcut.
  claim if succeeds { result.size == request.sheets }
  claim if succeeds {
    every sheet in result {
      sheet.keys.size == exercises.size
        and every i in 0..exercises.size { fits(sheet.keys[i], exercises[i], request.limits) }
    }
  }

  // If checks are wanted, every problem that has an answer gets one.
  claim if succeeds {
    every sheet in result {
      every key in sheet.keys { is_checked_as_wanted(key, request.wants_checks) }
    }
  }

  // No student has more steps of any kind to work than another, on any problem.
  claim if succeeds {
    every a in result {
      every b in result {
        every i in 0..exercises.size { are_equally_hard(a.keys[i], b.keys[i]) }
      }
    }
  }

  // No problem is another with its equations reordered or scaled, on one sheet or across them.
  claim if succeeds {
    every sheet in result { has_no_repeats(sheet.keys) }
  }

  claim if succeeds {
    every later in 0..result.size {
      every earlier in 0..later { share_nothing(result[earlier].keys, result[later].keys) }
    }
  }

  needs_fraction = request.exercises.any(exercise => exercise.lessons.fractions > 0)
  if needs_fraction and not allows_fraction(request.limits) { fail Shortfall.no_room_for_fraction }
  if request.exercises.any(exercise => allowed_tries(exercise, request.effort) == 0) {
    fail Shortfall.too_large_to_try
  }

  var rng = random.new(request.set), seen = Set<Fingerprint>(), sheets = List<Sheet>()
  for _ in 0..request.sheets {
    invariant every sheet in sheets { are_seen(sheet.keys, seen) }

    var keys = List<Key>()
    for exercise in request.exercises {
      invariant are_seen(keys, seen) and has_no_repeats(keys)
      invariant every sheet in sheets {
        are_seen(sheet.keys, seen) and share_nothing(sheet.keys, keys)
      }

      key = find(exercise, request, seen, edit rng)
        else fail Shortfall.gave_up(exercise, sheets.size)
      seen.add(fingerprint(key.problem))
      keys.push(key)
    }

    sheets.push(Sheet { keys })
  }

  sheets
}

fn find(exercise: Exercise, request: Request, seen: Set<Fingerprint>, edit rng: Rng) -> Key? {
  claim if result is some(key) { fits(key, exercise, request.limits) and is_new(key, seen) }
  claim if result is some(key) { is_checked_as_wanted(key, request.wants_checks) }

  limits = request.limits
  for tried in 0..allowed_tries(exercise, request.effort) {
    draft = Draft { exercise, limits, reach: reach_after(tried, seen.size, limits, edit rng) }
    problem = draft.problem(draft.answer(edit rng), edit rng) catch _ { continue }
    if has_shortcut(problem, exercise) or seen.has(fingerprint(problem)) { continue }
    var key = method.solve(problem, limits) catch _ { continue }
    if request.wants_checks {
      key.add_check() catch _ { continue }
    }

    if exercise.is_met_by(key) { return key }
  }

  none
}

// A try costs about the cube of the size, and a small one costs as much as a size of 4.
fn allowed_tries(exercise: Exercise, effort: Size) -> Int {
  size = max(exercise.size, 4)
  effort / size / size / size
}

// If the usual reach keeps failing, the limits are tight or its problems are used up. So later
// tries use smaller numbers, and gradually larger ones too. Counting the problems already made
// saves each search in a large set from working through the same used-up numbers.
fn reach_after(tried: Size, made: Size, limits: Limits, edit rng: Rng) -> Positive {
  if tried < usual_tries { return min(usual_reach, limits.max_number) }
  ceiling = rng.between(1, min((tried + made).isqrt(), limits.max_number))
  rng.between(1, ceiling)
}

// Tests for a shortcut that shows before any working, and would make one sheet easier than the
// rest. An exercise that can't be set without a shortcut has it on every sheet.
fn has_shortcut(problem: [Equation], exercise: Exercise) -> Bool {
  claim result or has_no_shortcut(problem, exercise)
  claim result or states_no_value(problem)

  if problem.any(row => states_a_value(row)) { return true }

  forced_lone_rows = if exercise.has_lone_unknown() { 1 } else { 0 }
  if problem[forced_lone_rows..].any(row => row.unknown_count() < 2) { return true }

  may_be_parallel = exercise.rank() == 1
  left_sides = problem.map(row => if may_be_parallel {
    row.coefficients
  } else {
    lowest_terms(row.coefficients)
  })

  prove every i in 0..problem.size {
    every j in 0..i {
      may_be_parallel
        or left_sides[i] == left_sides[j]
        or not in_proportion(problem[i].coefficients, problem[j].coefficients)
    }
  } by {
    duplicates.scaling_is_ignored(problem[i].coefficients, problem[j].coefficients)
  }

  Set.of(left_sides).size < problem.size
}

// Tests for an equation such as y = 3 or -y = 3.
fn states_a_value(row: Equation) -> Bool {
  row.unknown_count() == 1 and row.coefficients.any(n => n == 1 or n == -1)
}
