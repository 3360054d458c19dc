// Lays out a student's sheet, and the teacher's key to it.
import ./code { code_of, given_numbers, sheet_code }
import ./equations { Equation }
import ./lessons { Lessons, Tally }
import ./method { Key, Subtraction }
import ./notation { aligned, assignments, signed_term, solution, unknown_name, with_values }
import ./search { Sheet }

// A printer starts a new page at a form feed.
pub const page_break = "\u{c}\n"

// Every sheet has the same instruction, so that it gives no lesson away.
const instruction = """
  Solve each system by elimination, and show your working. If it has many
  solutions, describe them all. If it has none, show why.
  """

const check_instruction = "Check any answer in each of the given equations."

spec fn written_code(sheet: Sheet) -> Text { code_of(given_numbers(sheet.keys)).zero_pad(6) }

pub fn sheet_page(sheet: Sheet, number: Int, set: Int, wants_checks: Bool = false) -> Text {
  claim result.starts_with("Sheet {number} of set {set}, code {written_code(sheet)} ")

  var page = "Sheet {label(sheet, number, set)} ".pad_end(40)
  page.add("Name: {"_".repeat(26)}\n\n{instruction}\n")
  if wants_checks { page.add("{check_instruction}\n") }
  for at, key in sheet.keys {
    page.add("\nProblem {at + 1}\n\n")
    for line in aligned(key.problem) { page.add("    {line}\n") }
  }

  page
}

pub fn key_page(sheet: Sheet, number: Int, set: Int) -> Text {
  claim result.starts_with("Key to sheet {number} of set {set}, code {written_code(sheet)}:")

  total = sheet.keys.sum(key => key.steps.size)
  var page = "Key to sheet {label(sheet, number, set)}: {counted(total, "operation")}\n"
  for at, key in sheet.keys {
    page.add("\nProblem {at + 1} ({Lessons.of(key)})\n\n{worked_problem(key)}")
  }

  page
}

// One problem's working, answer and count, and then any check.
pub fn worked_problem(key: Key) -> Text {
  "{working(key)}\n  Answer: {answer(key)}\n  {operations(Tally.of(key))}\n{check_section(key)}"
}

fn check_section(key: Key) -> Text {
  check = key.check else return ""
  var text = "\n  Check with {assignments(key.problem, check.values)}\n"
  for row, equation in key.problem {
    text.add("    {row_name(row)}:  {with_values(equation, check.values, check.products[row])}\n")
  }

  text
}

// This is on both pages, so that a sheet isn't marked against the key to other problems.
fn label(sheet: Sheet, number: Int, set: Int) -> Text {
  "{number} of set {set}, code {sheet_code(sheet).zero_pad(6)}"
}

// One line of a working: why a row changes, how, and what it becomes.
data Line { purpose: Text = "", formula: Text = "", row: Int, equation: Equation }

fn working(key: Key) -> Text {
  lines = working_lines(key)
  var purpose_width = 0, formula_width = 0
  for line in lines {
    purpose_width = max(purpose_width, line.purpose.size)
    formula_width = max(formula_width, line.formula.size)
  }

  label_width = row_name(key.problem.size - 1).size
  written = aligned(lines.map(line => line.equation))
  var text = ""
  for at, line in lines {
    text.add("  {line.purpose.pad_end(purpose_width)}  {line.formula.pad_end(formula_width)}")
    text.add("   {row_name(line.row).pad_start(label_width)}:  {written[at]}\n")
  }

  text
}

fn working_lines(key: Key) -> List<Line> {
  size = key.problem.size
  var lines = List.filled_by(size, row => Line { row, equation: key.problem[row] })
  lines[0].purpose = "Given"
  for step in key.steps {
    match step {
      :swap(upper, lower, raised, lowered) => {
        formula = "{row_name(upper)} <-> {row_name(lower)}"
        lines.push(Line { purpose: "Swap", formula, row: upper, equation: raised })
        lines.push(Line { row: lower, equation: lowered })
      }
      :scale(scaling) => {
        formula = "{scaling.factor}{row_name(scaling.row)}"
        lines.push(Line { purpose: "Scale", formula, row: scaling.row, equation: scaling.product })
      }
      :eliminate(subtraction) => lines.push(subtraction_line("Eliminate", subtraction, size))
      :divide(row, divisor, quotient) => {
        formula = "{row_name(row)} / {divisor}"
        lines.push(Line { purpose: "Divide", formula, row, equation: quotient })
      }
      :substitute(subtraction) => lines.push(subtraction_line("Substitute", subtraction, size))
    }
  }

  lines
}

fn subtraction_line(verb: Str, step: Subtraction, size: Int) -> Line {
  Line {
    purpose: "{verb} {unknown_name(step.unknown, size)}",
    formula: "{row_name(step.row)} {signed_term(-step.multiplier, row_name(step.source))}",
    row: step.row,
    equation: step.difference,
  }
}

fn row_name(row: Int) -> Text { "R{row + 1}" }

fn answer(key: Key) -> Text {
  impossible =
    key.rows.first_where(row => row.is_contradiction()) else return solution(key.problem, key.rows)
  "no solution, since 0 = {impossible.constant.numerator} is false"
}

fn operations(tally: Tally) -> Text {
  kinds = [
    (tally.swaps, "swap"),
    (tally.scalings, "scaling"),
    (tally.eliminations, "elimination"),
    (tally.divisions, "division"),
    (tally.substitutions, "substitution"),
  ]
  used = kinds.filter(((count, _)) => count > 0).map(((count, noun)) => counted(count, noun))
  total = counted(tally.total(), "operation")
  if used.is_empty() { total } else { "{total}: {used.join(", ")}" }
}

fn counted(count: Int, noun: Str) -> Text { count.with_noun(noun, "{noun}s") }
