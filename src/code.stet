// The code that ties a sheet to its key. It depends only on the sheet's problems.
import ./search { Sheet }

const multiplier = 101
const modulus = 999_983

pub type Code = Int where 0 <= it < modulus

pub fn sheet_code(sheet: Sheet) -> Code {
  var code: Code = 1
  for key in sheet.keys {
    for equation in key.problem {
      for coefficient in equation.coefficients { code = mix(code, coefficient) }
      code = mix(code, equation.constant.numerator)  // A problem's constants are whole.
    }
  }

  code
}

// The number may be as large as an Int can be, so the sum needs an i128.
fn mix(code: Code, number: Int) -> Code {
  Int((i128(code) * multiplier + number).floor_mod(modulus))
}
