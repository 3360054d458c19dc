// What the teacher asks of a problem, and whether a worked key delivers it.
import ./dodging { has_forced_scalings, is_forced }
import ./equations { has_unknown }
import ./method { Key, Step, calls_for_swap, follows, has_absurd_row, is_called_for, rows_after }
import ./solutions {
  are_free, free_unknowns, has_no_solution, has_one_solution, has_whole_solution,
}

pub type SystemSize = Int where it >= 2, "must be at least 2"

pub data Lessons {
  swaps: Size = 0,
  scalings: Size = 0,
  free_variables: Size = 0,
  fractions: Size = 0,
  contradictions: Size = 0,
}

pub Lessons is Shown {
  fn text(self) -> Text {
    words = "+swap".repeat(@swaps)
      + "+scale".repeat(@scalings)
      + "+fraction".repeat(@fractions)
      + "+free".repeat(@free_variables)
      + "+contradiction".repeat(@contradictions)
    words.strip_prefix("+") else "plain"
  }
}

pub Lessons is FromText {
  misfit = "must be plain, or any of swap, scale, fraction, free and contradiction joined by +"

  // Reads "plain", or lessons joined by plus signs, as in "swap+fraction".
  fn read(text: Str) -> Lessons? {
    var lessons = Lessons {}
    if text == "plain" { return lessons }
    for word in text.split('+') {
      match word {
        "swap" => lessons.swaps += 1
        "scale" => lessons.scalings += 1
        "free" => lessons.free_variables += 1
        "fraction" => lessons.fractions += 1
        "contradiction" => lessons.contradictions += 1
        else => return none
      }
    }

    lessons
  }
}

// Returns the size of the smallest system that can teach these lessons. A free variable or a
// contradiction uses up a row, and swaps are among those that are left.
pub fn Lessons.least_size(self) -> SystemSize {
  var size = max(2, 1 + @swaps + @free_variables + @contradictions)

  // An elimination that leaves 0 = 0 is between rows in proportion, so its scaling could be dodged.
  while @eliminations(size) - @free_variables < @scalings { size += 1 }
  size
}

fn Lessons.rank(self, size: Int) -> Int { size - @free_variables - @contradictions }

fn Lessons.eliminations(self, size: Int) -> Int {
  rank = @rank(size)
  rank * (rank - 1) / 2 + rank * (size - rank) - @swaps
}

// How many operations of each kind a working has.
pub data Tally { swaps: Int, scalings: Int, eliminations: Int, divisions: Int, substitutions: Int }

pub fn Tally.total(self) -> Int {
  @swaps + @scalings + @eliminations + @divisions + @substitutions
}

pub spec fn is_true_count(tally: Tally, steps: [Step]) -> Bool {
  tally.swaps == steps.count(step => step is :swap(_, _, _, _))
    and tally.scalings == steps.count(step => step is :scale(_))
    and tally.eliminations == steps.count(step => step is :eliminate(_))
    and tally.divisions == steps.count(step => step is :divide(_, _, _))
    and tally.substitutions == steps.count(step => step is :substitute(_))
}

pub fn Tally.of(key: Key) -> Tally {
  claim result.total() == key.steps.size and is_true_count(result, key.steps)

  var tally = Tally { swaps: 0, scalings: 0, eliminations: 0, divisions: 0, substitutions: 0 }
  for step in key.steps {
    match step {
      :swap(_, _, _, _) => tally.swaps += 1
      :scale(_) => tally.scalings += 1
      :eliminate(_) => tally.eliminations += 1
      :divide(_, _, _) => tally.divisions += 1
      :substitute(_) => tally.substitutions += 1
    }
  }

  tally
}

// The working has this many swaps, and each is forced: the student has reached a row that lacks
// the next unknown. That row still has others, so the swap isn't just moving 0 = 0 out of the way.
pub spec fn has_forced_swaps(key: Key, swaps: Int) -> Bool {
  opaque
  key.steps.count(step => step is :swap(_, _, _, _)) == swaps and every i, step in key.steps {
    if step is :swap(upper, lower, _, _) {
      rows = rows_after(key.problem, key.steps[..i])
      calls_for_swap(rows, upper, lower) and has_unknown(rows[upper])
    }
  }
}

// The problem has the solutions that these lessons promise.
pub spec fn has_promised_solutions(key: Key, lessons: Lessons) -> Bool {
  opaque
  if lessons.contradictions > 0 { return has_no_solution(key.problem) }
  free = free_unknowns(key.rows)
  free.size == lessons.free_variables
    and are_free(free, key.problem)
    and (lessons.free_variables > 0 or has_one_solution(key.problem))
    and has_whole_solution(key.problem) == (lessons.fractions == 0)
}

// Returns the lessons that a student meets in this working.
pub fn Lessons.of(key: Key) -> Lessons {
  claim has_promised_solutions(key, result)

  proof if has_absurd_row(key.rows) {
    solutions.contradiction_has_no_solution(key)
  } else {
    solutions.solved_rows_give_the_solutions(key)
    solutions.fraction_is_unavoidable(key)
    solutions.each_empty_row_frees_an_unknown(key.rows)
  }

  Lessons {
    // Moving 0 = 0 out of the way teaches nothing, so that isn't a forced swap.
    swaps: key.steps.count(step => step is :swap(_, _, _, lowered) and lowered.unknown_count() > 0),
    scalings: key.steps.count(step => step is :scale(scaling) and is_forced(scaling)),
    free_variables: key.rows.count(row => row.unknown_count() == 0 and not row.is_contradiction()),
    fractions: key.rows.count(row => not row.constant.is_whole()),
    contradictions: key.rows.count(row => row.is_contradiction()),
  }
}

// One place on the sheet: a size, and lessons that a system of that size can teach.
pub type Exercise { pub readonly size: SystemSize, pub readonly lessons: Lessons }

pub type Impossible = second_fraction | contradiction_with_answer | needs_size(Int)

pub fn Exercise.new(size: SystemSize, lessons: Lessons) -> Exercise {
  claim if succeeds { result.size == size and result.lessons == lessons }

  if lessons.fractions > 1 { fail Impossible.second_fraction }
  answer_lessons = lessons.fractions + lessons.free_variables + lessons.contradictions
  if lessons.contradictions > 0 and answer_lessons > 1 { fail Impossible.contradiction_with_answer }
  if size < lessons.least_size() { fail Impossible.needs_size(lessons.least_size()) }
  Exercise { size, lessons }
}

// Returns how many equations still have an unknown once elimination is over.
pub fn Exercise.rank(self) -> Int { @lessons.rank(@size) }

// Returns how many of those don't lead with 1. One is left at 1, unless the fraction needs it or
// there's a scaling.
pub fn Exercise.divided_rows(self) -> Int {
  if @lessons.scalings > 0 { @rank() } else { max(@rank() - 1, @lessons.fractions) }
}

// A swap at every turn carries the first equation to the bottom, so it has only the last unknown.
pub fn Exercise.has_lone_unknown(self) -> Bool { @lessons.swaps == @size - 1 }

// Returns the operations that every problem for this exercise takes. No lucky zero saves a student
// any, apart from the one that forces each swap.
pub fn Exercise.tally(self) -> Tally {
  rank = @rank()
  has_answer = @lessons.contradictions == 0
  Tally {
    swaps: @lessons.swaps,
    scalings: @lessons.scalings,
    eliminations: @lessons.eliminations(@size),
    divisions: if has_answer { @divided_rows() } else { 0 },
    substitutions: if has_answer { rank * (rank - 1) / 2 } else { 0 },
  }
}

pub fn Exercise.is_met_by(self, key: Key) -> Bool {
  claim if result { has_forced_swaps(key, @lessons.swaps) }
  claim if result { has_forced_scalings(key, @lessons.scalings) }

  proof swaps_are_forced(key)
  proof dodging.scalings_are_forced(key)
  key.problem.size == @size and Lessons.of(key) == @lessons and Tally.of(key) == @tally()
}

// If no swap is left out of the lessons for moving 0 = 0, then they're all forced.
proof fn swaps_are_forced(key: Key) {
  spec swaps = key.steps.count(step => step is :swap(_, _, _, _))
  claim if key.steps.count(step => step is :swap(_, _, _, lowered) and has_unknown(lowered))
      == swaps {
    has_forced_swaps(key, swaps)
  }
}
