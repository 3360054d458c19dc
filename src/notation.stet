// Writes equations and answers as they'd appear on paper.
import ./equations { Equation, Fraction }
import ./method { is_solved }

const letters: List<Text> = ["x", "y", "z", "w"]

pub fn unknown_name(unknown: Int, size: Int) -> Text {
  if size <= letters.size { letters[unknown] } else { "x_{unknown + 1}" }
}

// Returns a line for each equation, with like terms one above another.
pub fn aligned(rows: [Equation]) -> List<Text> {
  terms = rows.map(row => left_terms(row))
  constants = rows.map(row => fraction_text(row.constant))
  var widths = List.filled(terms[0].size, 0), constant_width = 0
  for at, row in terms {
    for column, term in row { widths[column] = max(widths[column], term.body.size) }
    constant_width = max(constant_width, constants[at].size)
  }

  var lines = List<Text>()
  for at, row in terms {
    var line = ""
    for column, term in row {
      if column > 0 { line.add(" {term.sign} ") }
      line.add(term.body.pad_start(widths[column]))
    }

    lines.push("{line} = {constants[at].pad_start(constant_width)}")
  }

  lines
}

// Says what each of a problem's unknowns is, given the rows that back substitution ends with.
pub fn solution(problem: [Equation], rows: [Equation]) -> Text {
  proved require is_solved(rows)

  // Solved rows come in the order of their unknowns, and a free unknown has no row.
  var parts = List<Text>(), next_row = 0
  for unknown in unknowns_in(problem) {
    if rows[next_row].leading_unknown() == unknown {
      parts.push(assignment(unknown, problem.size, value_in(rows[next_row], unknown)))
      next_row += 1
    } else {
      parts.push("{unknown_name(unknown, problem.size)} is free")
    }
  }

  parts.join(", ")
}

// Gives the value of each of a problem's unknowns, as in "x = 2, y = -7/3".
pub fn assignments(problem: [Equation], values: [Fraction]) -> Text {
  unknowns_in(problem)
    .map(unknown => assignment(unknown, problem.size, fraction_text(values[unknown])))
    .join(", ")
}

// The size allows an unknown for each column, but a column of zeros isn't one of the problem's.
fn unknowns_in(problem: [Equation]) -> List<Int> {
  var unknowns = List<Int>()
  for column in 0..problem.size {
    if problem.any(equation => equation.coefficients[column] != 0) { unknowns.push(column) }
  }

  unknowns
}

fn assignment(unknown: Int, size: Int, value: Str) -> Text {
  "{unknown_name(unknown, size)} = {value}"
}

// Writes what a solved row says that its unknown is, such as "3 - 2y".
fn value_in(row: Equation, unknown: Int) -> Text {
  size = row.coefficients.size
  var value = ""
  is_constant_left_out = row.constant.numerator == 0 and row.unknown_count() > 1
  if not is_constant_left_out { add_term(edit value, number_term(row.constant)) }
  for free in unknown + 1..size {
    moved = -row.coefficients[free]  // The term crosses the equals sign.
    if moved != 0 {
      add_term(edit value, multiple_term(moved, unknown_name(free, size)))
    }
  }

  value
}

// Writes one line of a check, such as "2(2) + (3) = 4 + 3 = 7".
pub fn with_values(equation: Equation, values: [Fraction], products: [Fraction]) -> Text {
  var left_side = "", sum = ""
  for unknown, coefficient in equation.coefficients {
    if coefficient == 0 { continue }
    add_term(edit left_side, multiple_term(coefficient, "({fraction_text(values[unknown])})"))
    add_term(edit sum, number_term(products[unknown]))
  }

  total = fraction_text(equation.constant)
  if equation.unknown_count() == 1 {
    "{left_side} = {total}"
  } else {
    "{left_side} = {sum} = {total}"
  }
}

// Writes a term that follows another, such as "+ 2y" or "- z".
pub fn signed_term(coefficient: Int, take name: Text) -> Text {
  term = multiple_term(coefficient, name)
  "{term.sign} {term.body}"
}

// One term of a sum. It's blank where a row lacks its column's unknown.
data Term { sign: Char = ' ', body: Text = "" }

fn multiple_term(coefficient: Int, take name: Text) -> Term {
  body = if coefficient.abs() == 1 { name } else { "{coefficient.abs()}{name}" }
  Term { sign: sign_of(coefficient), body }
}

fn number_term(number: Fraction) -> Term {
  magnitude = Fraction { ..number, numerator: number.numerator.abs() }
  Term { sign: sign_of(number.numerator), body: fraction_text(magnitude) }
}

fn sign_of(number: Int) -> Char {
  if number < 0 { '-' } else { '+' }
}

// The first term of a sum takes no plus sign, and a minus sign moves up against it.
fn Term.make_first(edit self) {
  if @sign == '-' { @body.insert(0, "-") }
  @sign = ' '
}

fn add_term(edit sum: Text, take term: Term) {
  if sum.is_empty() {
    term.make_first()
    sum = term.body
  } else {
    sum.add(" {term.sign} {term.body}")
  }
}

// Returns a term for each column.
fn left_terms(row: Equation) -> List<Term> {
  size = row.coefficients.size
  var terms = List.filled(size, Term {})
  for unknown, coefficient in row.coefficients {
    if coefficient != 0 {
      terms[unknown] = multiple_term(coefficient, unknown_name(unknown, size))
    }
  }

  match row.leading_unknown() {
    some(first) => terms[first].make_first()
    none => terms[size - 1].body = "0"
  }

  terms
}

fn fraction_text(fraction: Fraction) -> Text {
  if fraction.is_whole() {
    "{fraction.numerator}"
  } else {
    "{fraction.numerator}/{fraction.denominator}"
  }
}
