// Writes equations and answers as they'd appear on paper.
import ./equations { Equation, Fraction }
import ./method { is_solved }

const letters: List<Text> = ["x", "y", "z", "w"]

pub fn unknown_name(unknown: Int, size: Int) -> Text {
  if size <= letters.size { letters[unknown] } else { "x_{unknown + 1}" }
}

// Returns a line for each equation, with like terms one above another.
pub fn aligned(rows: [Equation]) -> List<Text> {
  terms = rows.map(row => left_terms(row))
  constants = rows.map(row => fraction_text(row.constant))
  var widths = List.filled(terms[0].size, 0), constant_width = 0
  for at, row in terms {
    for column, term in row { widths[column] = max(widths[column], term.body.size) }
    constant_width = max(constant_width, constants[at].size)
  }

  var lines = List<Text>()
  for at, row in terms {
    var line = ""
    for column, term in row {
      if column > 0 { line.add(" {term.sign} ") }
      line.add(term.body.pad_start(widths[column]))
    }

    lines.push("{line} = {constants[at].pad_start(constant_width)}")
  }

  lines
}

// Says what each of a problem's unknowns is, given the rows that back substitution ends with.
pub fn solution(problem: [Equation], rows: [Equation]) -> Text {
  proved require is_solved(rows)

  var parts = List.filled_by(rows.size, unknown => "{unknown_name(unknown, rows.size)} is free")
  for row in rows {
    unknown = row.leading_unknown() else continue
    is_constant_left_out = row.constant.numerator == 0 and row.unknown_count() > 1
    var value = if is_constant_left_out { "" } else { fraction_text(row.constant) }
    for free in unknown + 1..rows.size {
      moved = -row.coefficients[free]  // The term crosses the equals sign.
      if moved == 0 { continue }
      name = unknown_name(free, rows.size)
      value.add(
        if value.is_empty() { first_term(moved, name) } else { " {signed_term(moved, name)}" }
      )
    }

    parts[unknown] = "{unknown_name(unknown, rows.size)} = {value}"
  }

  listed(problem, parts)
}

// Gives the value of each of a problem's unknowns, as in "x = 2, y = -7/3".
pub fn assignments(problem: [Equation], values: [Fraction]) -> Text {
  parts = List.filled_by(
    values.size,
    unknown => "{unknown_name(unknown, values.size)} = {fraction_text(values[unknown])}",
  )

  listed(problem, parts)
}

// There's a part for each column, but a column of zeros isn't one of the problem's unknowns.
fn listed(problem: [Equation], parts: [Text]) -> Text {
  var kept = List<Text>()
  for unknown, text in parts {
    if problem.any(equation => equation.coefficients[unknown] != 0) { kept.push(text) }
  }

  kept.join(", ")
}

// Writes one line of a check, such as "2(2) + (3) = 4 + 3 = 7".
pub fn with_values(equation: Equation, values: [Fraction], products: [Fraction]) -> Text {
  var left_side = "", sum = ""
  for unknown, coefficient in equation.coefficients {
    if coefficient == 0 { continue }
    value = "({fraction_text(values[unknown])})"
    product = products[unknown]
    if left_side.is_empty() {
      left_side = first_term(coefficient, value)
      sum = fraction_text(product)
    } else {
      magnitude = Fraction { ..product, numerator: product.numerator.abs() }
      left_side.add(" {signed_term(coefficient, value)}")
      sum.add(" {sign_of(product.numerator)} {fraction_text(magnitude)}")
    }
  }

  total = fraction_text(equation.constant)
  if equation.unknown_count() == 1 {
    "{left_side} = {total}"
  } else {
    "{left_side} = {sum} = {total}"
  }
}

// Writes a term that follows another, such as "+ 2y" or "- z".
pub fn signed_term(coefficient: Int, name: Str) -> Text {
  "{sign_of(coefficient)} {unsigned_term(coefficient, name)}"
}

// The sign has a column of its own, except in a row's first term.
data Term { sign: Char = ' ', body: Text = "" }

fn left_terms(row: Equation) -> List<Term> {
  size = row.coefficients.size
  var terms = List.filled(size, Term {})
  first = row.leading_unknown() else {
    terms[size - 1].body = "0"
    return terms
  }

  for unknown, coefficient in row.coefficients {
    if coefficient == 0 { continue }
    name = unknown_name(unknown, size)
    terms[unknown] = if unknown > first {
      Term { sign: sign_of(coefficient), body: unsigned_term(coefficient, name) }
    } else {
      Term { body: first_term(coefficient, name) }
    }
  }

  terms
}

fn first_term(coefficient: Int, name: Str) -> Text {
  body = unsigned_term(coefficient, name)
  if coefficient < 0 { "-{body}" } else { body }
}

fn sign_of(coefficient: Int) -> Char {
  if coefficient < 0 { '-' } else { '+' }
}

fn unsigned_term(coefficient: Int, name: Str) -> Text {
  if coefficient.abs() == 1 { name } else { "{coefficient.abs()}{name}" }
}

fn fraction_text(fraction: Fraction) -> Text {
  if fraction.is_whole() {
    "{fraction.numerator}"
  } else {
    "{fraction.numerator}/{fraction.denominator}"
  }
}
