// What the tests of several modules share.
import ./equations { Equation, Limits }

pub const usual_limits = Limits { max_number: 20, max_denominator: 4 }

// Reads rows such as "1 2 3; 4 5 6", where each row's last number is its constant.
pub fn matrix(text: Text) -> List<Equation> {
  text.split(';').map(row => {
    numbers = row.words().map(word => word.to_int() else panic("not a number"))
    Equation(copy numbers[..numbers.size - 1], numbers[numbers.size - 1])
  })
}
