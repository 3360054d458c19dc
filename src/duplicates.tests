import random
import ./samples { matrix }

fn share_a_fingerprint(a: Text, b: Text) -> Bool {
  fingerprint(matrix(a)) == fingerprint(matrix(b))
}

test share_a_fingerprint {
  "1 2 3; 4 5 6", "4 5 6; 1 2 3"      => true
  "1 2 3; 4 5 6", "-8 -10 -12; 3 6 9" => true
  "2 4 6; 0 2 2", "3 6 9; 0 -3 -3"    => true  // The scales are 3/2 and -3/2.
  "1 2 3; 0 0 0", "0 0 0; -1 -2 -3"   => true
  "1 2 3; 4 5 6", "2 4 3; 4 5 6"      => false  // Only one side is scaled.
  "1 2 3; 4 5 6", "2 1 3; 5 4 6"      => false  // The unknowns have changed places.
  "1 2 3; 4 5 6", "1 2 3; 5 7 9"      => false  // Only the answer is the same.
}

// The model compares by cross-multiplying, and knows nothing of common factors.
fn is_multiple(a: [Int], b: [Int]) -> Bool {
  for i in 0..a.size {
    if (a[i] == 0) != (b[i] == 0) { return false }
    for j in 0..i {
      if a[i] * b[j] != a[j] * b[i] { return false }
    }
  }

  true
}

test "small equations have the same fingerprint exactly when one is a multiple of the other" {
  var rows = List<List<Int>>()
  for a in -3..=3 {
    for b in -3..=3 {
      for c in -3..=3 { rows.push([a, b, c]) }
    }
  }

  prints = rows.map(row => fingerprint([Equation([row[0], row[1]], row[2])]))
  for i in 0..rows.size {
    for j in 0..i {
      expect (prints[i] == prints[j]) == is_multiple(rows[i], rows[j])
    }
  }
}

test "reordering and scaling never hide a duplicate" (rows: List<[i8; 4]>, seed: u32) {
  var rng = random.new(seed)
  original = scaled(rows, edit rng)
  var disguised = scaled(rows, edit rng)
  rng.shuffle(edit disguised)
  expect fingerprint(original) == fingerprint(disguised)
}

fn scaled(rows: [[i8; 4]], edit rng: random.Rng) -> List<Equation> {
  var problem = List<Equation>()
  for row in rows {
    factor = rng.between(1, 9) * if rng.chance(0.5) { 1 } else { -1 }
    problem.push(Equation(row[..3].map(n => Int(n) * factor), Int(row[3]) * factor))
  }

  problem
}
