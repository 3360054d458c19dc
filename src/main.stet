// worksheets [OPTIONS] PROBLEM...
// worksheets [OPTIONS] --work
//
// Reads the teacher's request from the command line, and prints the sheets and then their keys.
// With --work, it works one problem from standard input instead.
import cli
import io
import system
import ./equations { Limits, Positive, Ugliness }
import ./lessons { Exercise, Impossible, Lessons, SystemSize }
import ./method { Key, is_checked_as_wanted }
import ./pages
import ./reading { Unreadable }
import ./search { Request, Sheet, Shortfall }

// Prints equally hard sheets of simultaneous equations, and a worked key to each.
data Options {
  // each problem's lessons: plain, or any of swap, scale, fraction, free and contradiction joined
  // by +
  problems: List<Lessons>,
  size: SystemSize = 3,           // how many equations and unknowns a problem has
  sheets: Positive = 30,          // how many different sheets to make
  max_number: Positive = 20,      // no number in a key is further from 0 than this
  max_denominator: Positive = 4,  // no denominator in a key is larger than this
  set: Int = 1,                   // which set of problems to print; two sets may share some
  print: Pages = :both,           // which pages to print
  // work one problem from standard input instead, with an equation such as 2x + 3y = 12 on each
  // line
  work: Bool,
  // put each answer back into the given equations; the limits cover this check too
  check: Bool,
}
  where work or problems.size > 0, "too few arguments for PROBLEM...: expected at least 1",
    not work or problems.size == 0,
    "--work reads its problem from standard input, and takes no lesson"

type Pages = sheets | keys | both

Options is cli.Cli { problems as "PROBLEM", print as "--print" }

// A printer starts a new page at a form feed.
const page_break = "\u{c}\n"

fn Options.limits(self) -> Limits {
  Limits { max_number: @max_number, max_denominator: @max_denominator }
}

fn request_for(options: Options) -> Request {
  // The search is held to what the teacher asked for.
  claim if succeeds {
    result.limits.max_number == options.max_number
      and result.limits.max_denominator == options.max_denominator
      and result.sheets == options.sheets
      and result.seed == options.set
      and result.wants_checks == options.check
      and result.exercises.size == options.problems.size
      and every i, exercise in result.exercises {
        exercise.size == options.size and exercise.lessons == options.problems[i]
      }
  }

  var exercises = List<Exercise>()
  for wanted in options.problems {
    exercises.push(Exercise(options.size, wanted) catch e { fail Refusal { wanted, reason: e } })
  }

  Request {
    exercises,
    sheets: options.sheets,
    limits: options.limits(),
    seed: options.set,
    wants_checks: options.check,
  }
}

data Refusal { wanted: Lessons, reason: Impossible }

fn Refusal.message(self) -> Text {
  match @reason {
    :second_fraction => "{@wanted}: a problem can have only one fraction"
    :contradiction_with_answer =>
      "{@wanted}: a contradiction ends the working, so only swaps and scalings can go with it"
    :needs_size(least) => "{@wanted}: this needs a --size of at least {least}"
  }
}

fn report_shortfall(shortfall: Shortfall, options: Options) -> u8 {
  match shortfall {
    :no_room_for_fraction =>
      report(2, "a fraction needs a --max-number and a --max-denominator of at least 2")
    :too_large_to_try =>
      report(1, "a system this large is beyond the search; {way_to_simplify(options)}")
    :gave_up(exercise, full_sheets) => {
      var advice = if full_sheets > 0 { "ask for fewer sheets" } else { way_to_simplify(options) }
      if options.max_number < Int.max_value() { advice = "raise --max-number or {advice}" }
      progress = "filled only {full_sheets} of {options.sheets} sheets"
      cause = "found no new {exercise.lessons} problem within the limits"
      report(1, "{progress}, and then {cause}; {advice}")
    }
  }
}

// One size serves the whole sheet, so it can be lowered only if every problem has room to spare.
fn way_to_simplify(options: Options) -> Text {
  has_room = options.problems.all(lessons => lessons.least_size() < options.size)
  if has_room { "lower --size" } else { "choose other lessons" }
}

fn print_pages(sheets: [Sheet], options: Options) {
  io.with_stdout(add => {
    if options.print != :keys {
      for at, sheet in sheets {
        if at > 0 { add(page_break) }
        add(pages.sheet_page(sheet, at + 1, options.set, options.check))
      }
    }

    if options.print == :both { add(page_break) }
    if options.print != :sheets {
      for at, sheet in sheets {
        if at > 0 { add(page_break) }
        add(pages.key_page(sheet, at + 1, options.set))
      }
    }
  })
}

fn work_problem(options: Options) -> u8 {
  // What's printed is a key to the problem that was read, within the teacher's limits, and with a
  // check if she asked for one.
  claim before print_working(printed) {
    printed.limits.max_number == options.max_number
      and printed.limits.max_denominator == options.max_denominator
      and is_checked_as_wanted(printed, options.check)
      and any reading.read_problem(_) returned problem { printed.problem == problem }
  }

  input = io.read_stdin() catch e { return report(2, "couldn't read the problem: {e}") }
  typed = reading.read_problem(input.utf8_lossy()) catch reason { return report_unreadable(reason) }
  var key = method.solve(typed, options.limits()) catch ugliness {
    return report(1, obstacle(ugliness, "working", options))
  }

  if options.check {
    key.add_check() catch ugliness { return report(1, obstacle(ugliness, "check", options)) }
  }

  print_working(key) catch e { return report(3, "the output is incomplete: {e}") }
  0
}

fn print_working(key: Key) { io.write_stdout(pages.worked_problem(key)) }

fn report_unreadable(reason: Unreadable) -> u8 {
  match reason {
    :too_few_equations => report(2, "a problem needs at least 2 equations")
    :mistakes(mistakes) => {
      for mistake in mistakes { _ = report(2, "{mistake}") }
      2
    }
    :number_too_long => report(1, beyond_every_limit("working"))
  }
}

fn obstacle(ugliness: Ugliness, stage: Str, options: Options) -> Text {
  match ugliness {
    :stray_fraction => "the {stage} needs a fraction that isn't the constant left by a division"
    :large_denominator =>
      "the {stage} has a denominator over {options.max_denominator}; raise --max-denominator"
    :over_limit if options.max_number == Int.max_value() => beyond_every_limit(stage)
    :over_limit => "the {stage} has a number beyond {options.max_number}; raise --max-number"
  }
}

fn beyond_every_limit(stage: Str) -> Text {
  "the {stage} has a number beyond the largest --max-number"
}

fn report(exit_code: u8, message: Str) -> u8 {
  io.report(exit_code, "worksheets: {system.unquoted_line(message)}")
}

fn main() -> u8 {
  // Pages are printed only from a whole set, made for the teacher's request.
  claim before search.make_sheets(made_for) {
    any request_for(_) returned asked { asked == made_for }
  }

  claim before print_pages(printed, _) {
    any search.make_sheets(_) returned made { made == printed }
  }

  options = cli.read<Options>("worksheets") catch e { return cli.report(e) }
  if options.work { return work_problem(options) }
  request = request_for(options) catch refusal { return report(2, refusal.message()) }
  sheets = search.make_sheets(request) catch shortfall {
    return report_shortfall(shortfall, options)
  }

  print_pages(sheets, options) catch e { return report(3, "the output is incomplete: {e}") }
  0
}
