// worksheets [OPTIONS] PROBLEM...
//
// Reads the teacher's request from the command line, and prints the sheets and then their keys.
import cli
import io
import system
import ./equations { Limits, Positive }
import ./lessons { Exercise, Impossible, Lessons, SystemSize }
import ./pages
import ./search { Request, Sheet, Shortfall }

// Prints equally hard sheets of simultaneous equations, and a worked key to each.
data Options {
  // each problem's lessons: plain, or any of swap, fraction, free and contradiction joined by +
  problems: Problems,
  size: SystemSize = 3,           // how many equations and unknowns a problem has
  sheets: Positive = 30,          // how many different sheets to make
  max_number: Positive = 20,      // no number in a key is further from 0 than this
  max_denominator: Positive = 4,  // no denominator in a key is larger than this
  set: Int = 1,                   // another number gives other problems
  print: Pages = :both,           // which pages to print
}

type Problems = List<Lessons> where it.size > 0
type Pages = sheets | keys | both

Options is cli.Cli { problems as "PROBLEM", print as "--print" }

// A printer starts a new page at a form feed.
const page_break = "\u{c}\n"

fn request_for(options: Options) -> Request {
  // The search is held to what the teacher asked for.
  claim if succeeds {
    result.limits.max_number == options.max_number
      and result.limits.max_denominator == options.max_denominator
      and result.sheets == options.sheets
      and result.seed == options.set
      and result.exercises.size == options.problems.size
      and every i, exercise in result.exercises {
        exercise.size == options.size and exercise.lessons == options.problems[i]
      }
  }

  var exercises = List<Exercise>()
  for wanted in options.problems {
    exercises.push(Exercise(options.size, wanted) catch e { fail Refusal { wanted, reason: e } })
  }

  limits = Limits { max_number: options.max_number, max_denominator: options.max_denominator }
  Request { exercises, sheets: options.sheets, limits, seed: options.set }
}

data Refusal { wanted: Lessons, reason: Impossible }

fn Refusal.message(self) -> Text {
  match @reason {
    :second_fraction => "{@wanted}: a problem can have only one fraction"
    :contradiction_with_answer =>
      "{@wanted}: a contradiction ends the working, so only swaps can go with it"
    :needs_size(least) => "{@wanted}: this needs a --size of at least {least}"
  }
}

fn report_shortfall(shortfall: Shortfall, options: Options) -> u8 {
  match shortfall {
    :no_room_for_fraction =>
      report(2, "a fraction needs a --max-number and a --max-denominator of at least 2")
    :too_large_to_try =>
      report(1, "a system this large is beyond the search; {way_to_simplify(options)}")
    :gave_up(exercise, full_sheets) => {
      var advice = if full_sheets > 0 { "ask for fewer sheets" } else { way_to_simplify(options) }
      if options.max_number < Int.max_value() { advice = "raise --max-number or {advice}" }
      progress = "filled only {full_sheets} of {options.sheets} sheets"
      cause = "found no new {exercise.lessons} problem within the limits"
      report(1, "{progress}, and then {cause}; {advice}")
    }
  }
}

// One size serves the whole sheet, so it can be lowered only if every problem has room to spare.
fn way_to_simplify(options: Options) -> Text {
  has_room = options.problems.all(lessons => lessons.least_size() < options.size)
  if has_room { "lower --size" } else { "choose other lessons" }
}

fn print_pages(sheets: [Sheet], options: Options) {
  io.with_stdout(add => {
    if options.print != :keys {
      for at, sheet in sheets {
        if at > 0 { add(page_break) }
        add(pages.sheet_page(sheet, at + 1, options.set))
      }
    }

    if options.print == :both { add(page_break) }
    if options.print != :sheets {
      for at, sheet in sheets {
        if at > 0 { add(page_break) }
        add(pages.key_page(sheet, at + 1, options.set))
      }
    }
  })
}

fn report(exit_code: u8, message: Str) -> u8 {
  io.report(exit_code, "worksheets: {system.unquoted_line(message)}")
}

fn main() -> u8 {
  // Pages are printed only from a whole set, made for the teacher's request.
  claim before search.make_sheets(made_for) {
    any request_for(_) returned asked { asked == made_for }
  }

  claim before print_pages(printed, _) {
    any search.make_sheets(_) returned made { made == printed }
  }

  options = cli.read<Options>("worksheets") catch e { return cli.report(e) }
  request = request_for(options) catch refusal { return report(2, refusal.message()) }
  sheets = search.make_sheets(request) catch shortfall {
    return report_shortfall(shortfall, options)
  }

  print_pages(sheets, options) catch e { return report(3, "the output is incomplete: {e}") }
  0
}
