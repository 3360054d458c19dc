import ./equations { Limits }
import ./samples { worked }

// Judges each scaling in the working of a problem.
fn forced(rows: Text) -> List<Bool> {
  key = worked(rows, Limits { max_number: 1000, max_denominator: 1000 })
  key.steps.filter_map(step => if step is :scale(scaling) { is_forced(scaling) } else { none })
}

test forced {
  "2 3 12; 3 2 13"             => [true]
  "4 -6 1; -6 9 2"             => [true]   // The constants leave no common factor.
  "2 3 5; 1 2 3"               => [false]  // The lower x divides the upper.
  "4 6 10; 3 4 7"              => [false]  // The upper row can be halved,
  "3 4 7; 4 6 10"              => [false]  // or the lower.
  "4 6 0; 3 4 -1"              => [false]  // Everything divides a constant of 0.
  "2 3 5; 5 6 11"              => [false]  // The upper y divides the lower,
  "5 6 11; 2 3 5"              => [false]  // or the other way round,
  "2 0 1; 3 0 2"               => [false]  // or one is missing.
  "2 3 1 6; 5 6 1 12; 0 0 1 1" => [true]   // That only matters at size 2.
  "1 1 1 3; 1 3 4 8; 1 4 3 8"  => [true]   // The rows are judged as they stand just before,
  "1 1 1 3; 1 5 7 13; 1 4 3 8" => [false]  // when this second one is 4y + 6z = 10.
  "2 4 1 1; 3 6 1 1; 1 2 1 1"  => [true, false]
}
