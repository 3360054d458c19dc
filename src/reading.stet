// Reads a problem that the teacher has typed, with an equation on each line.
import scan { Scanner }
import ./equations { Equation }
import ./notation { unknown_name }

const digits = ascii_set_where(c => c.is_digit())
const name_bytes = ascii_set_where(c => c.is_letter() or c.is_digit() or c == '_')

pub type Fault =
  | malformed
  | no_unknown
  | repeated_unknown(name: Text)
  | foreign_unknown(name: Text, size: Int)  // A problem of this size has no such unknown.

pub data Mistake { line_number: Int, fault: Fault }

pub Mistake is Shown {
  fn text(self) -> Text {
    reason = match @fault {
      :malformed => "expected an equation in whole numbers, such as 2x - y = 3"
      :no_unknown => "there's no unknown on the left"
      :repeated_unknown(name) => "{name} appears twice"
      :foreign_unknown(name, size) => {
        range = "{unknown_name(0, size)} to {unknown_name(size - 1, size)}"
        "with {size} equations, the unknowns are {range}, and {name} isn't one"
      }
    }

    "line {@line_number}: {reason}"
  }
}

pub type Unreadable =
  | too_few_equations
  | mistakes(List<Mistake>)
  | number_too_long  // No line is at fault, but no limit would admit one of the numbers.

// An equation as it was typed. A number is none if it's too long for an Int.
data Typed { coefficients: Map<Int, Int?>, constant: Int? }

pub fn read_problem(text: Str) -> List<Equation> {
  lines = text.lines()
  size = lines.count(line => not line.is_blank())
  if size < 2 { fail Unreadable.too_few_equations }

  var unknowns = Map<Text, Int>()
  for unknown in 0..size { unknowns[unknown_name(unknown, size)] = unknown }

  var rows = List<Typed>(), mistakes = List<Mistake>()
  for at, line in lines {
    if line.is_blank() { continue }
    rows.push(read_line(line, unknowns) catch fault {
      mistakes.push(Mistake { line_number: at + 1, fault })
      continue
    })
  }

  if not mistakes.is_empty() { fail Unreadable.mistakes(mistakes) }
  rows.map(row => row.equation(size))
}

fn read_line(line: Str, unknowns: Map<Text, Int>) -> Typed {
  var scanner = scan.new(line), coefficients = Map<Int, Int?>()
  while not scanner.eat_token("=") {
    written_sign = read_sign(edit scanner)
    if written_sign is none and not coefficients.is_empty() { fail Fault.malformed }
    magnitude = scanner.eat_word(digits)
    name = scanner.eat_word(name_bytes)
    if name.is_empty() or not name[0].is_letter() { fail Fault.malformed }
    unknown = unknowns.get(name) else fail Fault.foreign_unknown(name, unknowns.size)
    if coefficients.has(unknown) { fail Fault.repeated_unknown(name) }
    coefficients[unknown] = number(written_sign, if magnitude.is_empty() { "1" } else { magnitude })
  }

  constant_sign = read_sign(edit scanner)
  constant = scanner.eat_word(digits)
  if constant.is_empty() or scanner.skip_to_token() is not none { fail Fault.malformed }
  if coefficients.all((_, coefficient) => coefficient == 0) { fail Fault.no_unknown }
  Typed { coefficients, constant: number(constant_sign, constant) }
}

fn read_sign(edit scanner: Scanner) -> Int? {
  if scanner.eat_token("-") { -1 } else if scanner.eat_token("+") { 1 } else { none }
}

fn number(sign: Int?, magnitude: Str) -> Int? { (try magnitude.parse_digits(10)) * (sign else 1) }

fn Typed.equation(self, size: Int) -> Equation {
  var coefficients = List.filled(size, 0)
  for unknown, coefficient in @coefficients {
    coefficients[unknown] = coefficient else fail Unreadable.number_too_long
  }

  Equation(coefficients, @constant else fail Unreadable.number_too_long)
}
