import random
import ./notation { aligned }
import ./samples { matrix, most }

fn mistakes_in(text: Str) -> List<Mistake> {
  _ = read_problem(text) catch Unreadable.mistakes(mistakes) { return mistakes }
  []
}

test "spaces are optional, and terms come in any order" {
  first = each("2x - 3y = -12", "2x-3y=-12", "-3y+2x=-12", "\t+2 x - 3 y  = - 12 ", "02x-3y=-012")
  expect read_problem("{first}\n-y = 0") == matrix("2 -3 -12; 0 -1 0")
}

test "a coefficient of 0 or 1 may be written out" {
  expect read_problem("0x + 1y = 2\n1x - 0y = +3") == matrix("0 1 2; 1 0 3")
}

test "blank lines don't add to the size" {
  expect read_problem("\n x = 1\r\n \t\r\ny = 2\n\u{c}\n") == matrix("1 0 1; 0 1 2")
  expect read_problem(each("", "\n\n", "x = 1", "\nx + y = 1\n \n")) fails :too_few_equations
}

test "anything but terms, an equals sign and a number is malformed" {
  line = each(
    "x + y",
    "x + y =",
    "x + y = -",
    "x + y == 3",
    "x = 1 = 1",
    "x = y",
    "x = 1 + 2",
    "x = 2y",
    "x + 1 = 3",
    "0 = 0",
    "x y = 3",
    "x 2y = 3",
    "x + -y = 3",
    "--x = 3",
    "x + = 3",
    "x = --3",
    "1 2x = 3",
    "x = 1 2",
    "x = 1/2",
    "x = 1.5",
    "1.5x = 3",
    "x/2 = 3",
    "2*x = 3",
    "x = 1,000",
    "x \u{2212} y = 3",
    "x = 3 // three",
  )
  expect mistakes_in("x = 1\n{line}") == [Mistake { line_number: 2, fault: :malformed }]
}

test "the unknowns are those of a sheet of that size" {
  (size, name) =
    each((2, "z"), (2, "X"), (2, "xy"), (3, "w"), (4, "x_1"), (5, "x"), (5, "x_6"), (5, "x_01"))
  others = "\n{unknown_name(0, size)} = 1".repeat(size - 1)
  expect mistakes_in("2{name} = 1{others}")
    == [Mistake { line_number: 1, fault: :foreign_unknown(name, size) }]
}

test "every line at fault is named, counting blank ones" {
  expect mistakes_in("\nx + y + x = 1\nx = 1\n\n= 3\n0x + 0y = 3") == [
    Mistake { line_number: 2, fault: :repeated_unknown("x") },
    Mistake { line_number: 5, fault: :no_unknown },
    Mistake { line_number: 6, fault: :no_unknown },
  ]
}

test "a number that's too long for an Int is refused, and isn't a mistake" {
  expect read_problem("{most}x = -{most}\ny = 0") == matrix("{most} 0 -{most}; 0 1 0")
  line = each("9223372036854775808x = 1", "x = -9223372036854775808", "x = {"9".repeat(50)}")
  expect read_problem("{line}\ny = 0") fails :number_too_long
  expect mistakes_in("{line}\ny =") == [Mistake { line_number: 2, fault: :malformed }]
}

test "a problem is read back from the way that a sheet writes it" (seed: u32) {
  var rng = random.new(seed), problem = List<Equation>()
  size = rng.between(2, 12)
  for _ in 0..size {
    var coefficients = List<Int>()
    for _ in 0..size {
      coefficients.push(if rng.chance(0.5) { 0 } else { rng.between(-12, 12) })
    }

    if coefficients.all(n => n == 0) { coefficients[rng.below(size)] = -1 }
    problem.push(Equation(coefficients, rng.between(-20, 20)))
  }

  written = aligned(problem).join("\n")
  expect read_problem(written) == problem
  expect read_problem(written.replace(" ", "")) == problem
}

test "any text after an equation's number makes just that line a mistake" (junk: Text) {
  line = "x + y = 1 {junk.replace("\n", "")};"
  expect mistakes_in("{line}\ny = 1") == [Mistake { line_number: 1, fault: :malformed }]
}
