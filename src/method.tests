import ./equations { Fraction }
import ./samples { matrix, worked }

fn Key.outline(self) -> List<Text> {
  @steps.map(step => match step {
    :swap(upper, lower, _, _) => "swap {upper} {lower}"
    :scale(s) => "{s.row} *= {s.factor}"
    :eliminate(s) => "{s.row} -= {s.multiplier} * {s.source}"
    :divide(row, divisor, _) => "{row} /= {divisor}"
    :substitute(s) => "back {s.row} -= {s.multiplier} * {s.source}"
  })
}

test "a plain problem is cleared downward, and then solved upward" {
  key = worked("1 1 1 6; 2 3 1 11; -1 1 -1 -2")
  expect key.outline() == [
    "1 -= 2 * 0", "2 -= -1 * 0", "2 -= 2 * 1",
    "2 /= 2", "back 1 -= -1 * 2", "back 0 -= 1 * 2", "back 0 -= 1 * 1",
  ]
  expect key.rows == matrix("1 0 0 1; 0 1 0 2; 0 0 1 3")
}

test "a row that lacks its unknown is swapped with the first below that has it" {
  expect worked("0 1 0 2; 0 0 1 3; 1 0 0 1").outline() == ["swap 0 2", "swap 1 2"]
  expect worked("0 1 0 2; 1 0 0 1; 1 0 1 4").outline() == ["swap 0 1", "2 -= 1 * 0"]
}

test "a row is scaled by the least positive number that makes the multiplier whole" {
  expect worked("2 1 3; 3 1 4").outline()[..2] == ["1 *= 2", "1 -= 3 * 0"]
  expect worked("-4 1 -3; 6 -1 5").outline()[..2] == ["1 *= 2", "1 -= -3 * 0"]
  expect worked("6 1 7; -2 1 -1").outline()[..2] == ["1 *= 3", "1 -= -1 * 0"]
  expect worked("2 1 3; 3 1 4").rows == matrix("1 0 1; 0 1 1")
}

test "a fraction in the answer is substituted back" {
  key = worked("1 2 4; 1 4 7")
  expect key.rows[0] == Equation([1, 0], 1)
  expect key.rows[1].constant == Fraction { numerator: 3, denominator: 2 }
}

test "an unknown that no remaining row has is free" {
  expect worked("1 2 1 4; 1 2 2 5; 2 4 3 9").rows == matrix("1 2 0 3; 0 0 1 1; 0 0 0 0")
}

test "the working stops at a contradiction" {
  key = worked("1 1 1 1; 2 2 2 5; 1 2 3 4")
  expect key.has_contradiction() and key.outline() == ["1 -= 2 * 0"]
  expect worked("0 0 1; 1 1 1").outline().is_empty()
}

test "a fraction that isn't the constant left by a division is ugly" {
  expect worked("1 1 2; 1 3 3") fails :stray_fraction  // y = 1/2 goes into x + y.
  expect worked("2 1 4; 4 2 8") fails :stray_fraction  // x = 2 - y/2
}

test "a number over the limit is ugly, wherever it is" {
  expect worked("1 0 21; 0 1 1") fails :over_limit    // in the problem
  expect worked("3 1 4; 2 7 1") fails :over_limit     // in a scaled row, 3 * 7
  expect worked("1 1 7; 3 4 20") fails :over_limit    // only in the product, 3 * 7
  expect worked("1 1 12; 1 2 -12") fails :over_limit  // in the difference
  expect worked("1 0 1; 0 5 1") fails :large_denominator
}
