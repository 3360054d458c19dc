// worksheets [OPTIONS] PROBLEM...
// worksheets [OPTIONS] --work
//
// Reads the teacher's request from the command line, and prints the sheets and then their keys.
// With --work, it works one problem from standard input instead.
import cli
import io
import ./complaints
import ./lessons { Exercise }
import ./method { is_checked_as_wanted }
import ./options { Options }
import ./pages
import ./reading
import ./search { Request, Sheet }

// A printer starts a new page at a form feed.
const page_break = "\u{c}\n"

fn request_for(options: Options) -> Request {
  // The search is held to what the teacher asked for.
  claim if succeeds {
    result.limits.max_number == options.max_number
      and result.limits.max_denominator == options.max_denominator
      and result.sheets == options.sheets
      and result.seed == options.set
      and result.wants_checks == options.check
      and result.exercises.size == options.problems.size
      and every i, exercise in result.exercises {
        exercise.size == options.size and exercise.lessons == options.problems[i]
      }
  }

  var exercises = List<Exercise>()
  for wanted in options.problems {
    exercise = Exercise(options.size, wanted) catch e { fail complaints.impossible(wanted, e) }
    exercises.push(exercise)
  }

  Request {
    exercises,
    sheets: options.sheets,
    limits: options.limits(),
    seed: options.set,
    wants_checks: options.check,
  }
}

fn print_pages(sheets: [Sheet], options: Options) {
  io.with_stdout(add => {
    if options.print != :keys {
      for at, sheet in sheets {
        if at > 0 { add(page_break) }
        add(pages.sheet_page(sheet, at + 1, options.set, options.check))
      }
    }

    if options.print == :both { add(page_break) }
    if options.print != :sheets {
      for at, sheet in sheets {
        if at > 0 { add(page_break) }
        add(pages.key_page(sheet, at + 1, options.set))
      }
    }
  })
}

fn work_problem(options: Options) {
  // What's printed is a key to the problem that was read, within the teacher's limits, and with a
  // check if she asked for one.
  claim before pages.worked_problem(printed) {
    printed.limits.max_number == options.max_number
      and printed.limits.max_denominator == options.max_denominator
      and is_checked_as_wanted(printed, options.check)
      and any reading.read_problem(_) returned problem { printed.problem == problem }
  }

  limits = options.limits()
  input = io.read_stdin() catch e { fail complaints.lost_input(e) }
  typed = reading.read_problem(input.utf8_lossy()) catch e { fail complaints.unreadable(e) }
  var key = method.solve(typed, limits) catch e { fail complaints.ugly(:working, e, limits) }
  if options.check {
    key.add_check() catch e { fail complaints.ugly(:check, e, limits) }
  }

  io.write_stdout(pages.worked_problem(key)) catch e { fail complaints.lost_output(e) }
}

fn print_set(options: Options) {
  request = request_for(options)
  sheets = search.make_sheets(request) catch e { fail complaints.unfilled(e, options) }
  print_pages(sheets, options) catch e { fail complaints.lost_output(e) }
}

// Either job fails with a Complaint.
fn do_job(options: Options) {
  if options.work { work_problem(options) } else { print_set(options) }
}

fn main() -> u8 {
  // Pages are printed only from a whole set, made for the teacher's request.
  claim before search.make_sheets(made_for) {
    any request_for(_) returned asked { asked == made_for }
  }

  claim before print_pages(printed, _) {
    any search.make_sheets(_) returned made { made == printed }
  }

  options = cli.read<Options>("worksheets") catch e { return cli.report(e) }
  do_job(options) catch complaint { return complaint.report() }
  0
}
