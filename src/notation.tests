import ./samples { matrix }

test "like terms line up, with no 1 or 0 for a coefficient" {
  expect aligned(matrix("-2 1 -1 3; 1 0 12 -10; 0 -3 1 0; 0 0 0 5")) == [
    "-2x +   y -   z =   3",
    "  x       + 12z = -10",
    "      -3y +   z =   0",
    "              0 =   5",
  ]
}

test "more than four unknowns are numbered" {
  expect aligned(matrix("1 2 3 4 5")) == ["x + 2y + 3z + 4w = 5"]
  expect aligned(matrix("1 2 3 4 5 6")) == ["x_1 + 2x_2 + 3x_3 + 4x_4 + 5x_5 = 6"]
}

// These rows are already solved, so they're their own problem.
fn solution_of(rows: Text) -> Text { solution(matrix(rows), matrix(rows)) }

test "a solution gives each unknown in terms of the free ones" {
  expect solution_of("1 0 -4; 0 1 2") == "x = -4, y = 2"
  expect solution_of("1 2 -1 3; 0 0 0 0; 0 0 0 0") == "x = 3 - 2y + z, y is free, z is free"
  expect solution_of("1 2 0 3; 0 0 1 1; 0 0 0 0") == "x = 3 - 2y, y is free, z = 1"
}

test "a constant of 0 is left out only before a free variable" {
  expect solution_of("1 2 0; 0 0 0") == "x = -2y, y is free"
  expect solution_of("1 -1 3 0; 0 0 0 0; 0 0 0 0") == "x = y - 3z, y is free, z is free"
  expect solution_of("1 0 1 0; 0 1 0 0; 0 0 0 0") == "x = -z, y = 0, z is free"
}

test "a fraction is written with a slash" {
  row = Equation { coefficients: [1], constant: Fraction { numerator: -3, denominator: 2 } }
  expect aligned([row]) == ["x = -3/2"] and solution([row], [row]) == "x = -3/2"
}
