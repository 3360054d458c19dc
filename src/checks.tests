import ./samples { most, usual_limits, widest_limits, worked }

fn checked(rows: Text, limits: Limits = usual_limits) -> Check {
  var key = worked(rows, limits) catch _ { panic("the working is ugly") }
  key.add_check()
  key.check else panic("there's no check")
}

fn written(fractions: [Fraction]) -> Text {
  fractions.map(n => copy "{n.numerator}/{n.denominator}".trim_suffix("/1")).join(" ")
}

// Writes the values, and then each equation's products.
fn outline(rows: Text) -> Text {
  check = checked(rows)
  "{written(check.values)}: {check.products.map(products => written(products)).join("; ")}"
}

test outline {
  "2 1 7; 4 -1 5"                  => "2 3: 4 3; 8 -3"
  "0 2 4; 1 1 3"                   => "1 2: 0 4; 1 2"  // The products are from before a swap,
  "2 4 3; 3 5 4"                   => "1/2 1/2: 1 2; 3/2 5/2"  // or a scaling.
  "4 0 1; 6 1 2"                   => "1/4 1/2: 1 0; 3/2 1/2"  // 6 times 1/4 is in lowest terms.
  "2 4 1; 4 8 2"                   => "-3/2 1: -3 4; -6 8"  // x = 1/2 - 2y
  "1 2 1 4; 1 2 2 5; 2 4 3 9"      => "1 1 1: 1 2 1; 1 2 2; 2 4 3"  // y is free.
  "1 2 -4 3; 2 4 -8 6; -1 -2 4 -3" => "5 1 1: 5 2 -4; 10 4 -8; -5 -2 4"  // So are y and z.
}

test "a contradiction gets no check" {
  var key = worked("1 2 3; 2 4 7")
  key.add_check()
  expect key.check is none
}

test "a value or a product over the limit is ugly, though the working is kind" {
  (rows, largest) = each(
    ("1 -1 1; 3 -2 10", 24),     // 3 times x = 8
    ("1 -10 11; 1 -10 11", 21),  // x = 11 + 10y
    ("2 -20 1; 2 -20 1", 21),    // x = 1/2 + 10y, which is 21/2
  )

  expect checked(rows) fails :over_limit
  expect checked(rows, Limits { ..usual_limits, max_number: largest - 1 }) fails :over_limit
  _ = checked(rows, Limits { ..usual_limits, max_number: largest })
}

test "the limits don't cover a running total, or a product before it's cancelled" {
  expect outline("1 15 15 -20 10; 1 15 15 -20 10; 1 15 15 -20 10; 1 15 15 -20 10")
    .starts_with("0 1 1 1: 0 15 15 -20;")
  expect outline("4 0 7; 0 1 1") == "7/4 1: 7 0; 0 1"
}

test "the largest numbers are refused, and don't overflow" {
  expect checked("1 {-most} {most}; 1 {-most} {most}", widest_limits) fails :over_limit
  expect checked("1 {most} {most}; 1 {most} {most}", widest_limits).values[0].numerator == 0

  constant = Fraction { numerator: 1, denominator: most }
  row = Equation { coefficients: [1, most, most, most], constant }
  expect value_from(row, 0, widest_limits) fails :over_limit
}
