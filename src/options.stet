// The command line. The comments on Options and its fields are the text of --help.
import cli
import ./equations { Limits, Positive }
import ./lessons { Lessons, SystemSize }

// Prints equally hard sheets of simultaneous equations, and a worked key to each.
pub data Options {
  // each problem's lessons: plain, or any of swap, scale, fraction, free and contradiction joined
  // by +
  problems: List<Lessons>,
  size: SystemSize = 3,           // how many equations and unknowns a problem has
  sheets: Positive = 30,          // how many different sheets to make
  max_number: Positive = 20,      // no number in a key is further from 0 than this
  max_denominator: Positive = 4,  // no denominator in a key is larger than this
  set: Int = 1,                   // which set of problems to print; two sets may share some
  print: Pages = :both,           // which pages to print
  // work one problem from standard input instead, with an equation such as 2x + 3y = 12 on each
  // line
  work: Bool,
  // put each answer back into the given equations; the limits cover this check too
  check: Bool,
}
  where work or problems.size > 0, "too few arguments for PROBLEM...: expected at least 1",
    not work or problems.size == 0,
    "--work reads its problem from standard input, and takes no lesson"

pub type Pages = sheets | keys | both

pub Options is cli.Cli { problems as "PROBLEM", print as "--print" }

pub fn Options.limits(self) -> Limits {
  Limits { max_number: @max_number, max_denominator: @max_denominator }
}
