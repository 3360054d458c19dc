// The code that ties a sheet to its key. It depends only on the sheet's problems.
import ./equations { Equation }
import ./method { Key }
import ./search { Sheet }

const multiplier = 101
const modulus = 999_983

pub type Code = Int where 0 <= it < modulus

// The owner's recipe, in exact arithmetic.
pub spec fn code_of(numbers: [Int]) -> Int {
  claim 0 <= result <= 999_982

  last = numbers.last() else return 1
  (code_of(numbers[..numbers.size - 1]) * 101 + last).floor_mod(999_983)
}

// The numbers in these keys' problems, in the order that they're read.
pub spec fn given_numbers(keys: [Key]) -> [Int] { keys.flat_map(key => numbers_in(key.problem)) }

spec fn numbers_in(rows: [Equation]) -> [Int] {
  rows.flat_map(row => row.coefficients + [row.constant.numerator])
}

pub fn sheet_code(sheet: Sheet) -> Code {
  claim result == code_of(given_numbers(sheet.keys))
  claim never panics

  var code: Code = 1
  for at, key in sheet.keys {
    invariant code == code_of(given_numbers(sheet.keys[..at]))

    spec earlier = given_numbers(sheet.keys[..at])
    for row, equation in key.problem {
      invariant code == code_of(earlier + numbers_in(key.problem[..row]))

      spec above = earlier + numbers_in(key.problem[..row])
      for column, coefficient in equation.coefficients {
        invariant code == code_of(above + equation.coefficients[..column])

        code = mix(code, coefficient)
      }

      code = mix(code, equation.constant.numerator)  // A problem's constants are whole.
    }
  }

  code
}

// The number may be as large as an Int can be, so the sum needs an i128.
fn mix(code: Code, number: Int) -> Code {
  Int((i128(code) * multiplier + number).floor_mod(modulus))
}
