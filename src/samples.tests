// What the tests of several modules share.
import ./equations { Equation, Limits }
import ./lessons { Exercise, Lessons, SystemSize }
import ./method { Key }

pub const most = Int.max_value()
pub const usual_limits = Limits { max_number: 20, max_denominator: 4 }
pub const widest_limits = Limits { max_number: most, max_denominator: most }

// Reads rows such as "1 2 3; 4 5 6", where each row's last number is its constant.
pub fn matrix(text: Text) -> List<Equation> {
  text.split(';').map(row => {
    numbers = row.words().map(word => word.to_int() else panic("not a number"))
    Equation(copy numbers[..numbers.size - 1], numbers[numbers.size - 1])
  })
}

pub fn worked(rows: Text, limits: Limits = usual_limits) -> Key {
  method.solve(matrix(rows), limits)
}

pub fn exercise(size: SystemSize, lessons: Text) -> Exercise {
  Exercise(size, Lessons.read(lessons) else panic("not lessons"))
}
