// The usual job: makes the set that the teacher asked for, and prints its sheets and then its keys.
import io
import ./complaints
import ./lessons { Exercise }
import ./options { Options }
import ./pages { page_break }
import ./search { Request, Sheet }

pub fn print_set(options: Options) {
  request = request_for(options)
  sheets = search.make_sheets(request) catch e { fail complaints.unfilled(e, options) }
  print_pages(sheets, options) catch e { fail complaints.lost_output(e) }
}

fn request_for(options: Options) -> Request {
  // The search is held to what the teacher asked for.
  claim if succeeds {
    result.limits.max_number == options.max_number
      and result.limits.max_denominator == options.max_denominator
      and result.sheets == options.sheets
      and result.set == options.set
      and result.wants_checks == options.check
      and result.exercises.size == options.problems.size
      and every i, exercise in result.exercises {
        exercise.size == options.size and exercise.lessons == options.problems[i]
      }
  }

  var exercises = List<Exercise>()
  for wanted in options.problems {
    exercise = Exercise(options.size, wanted) catch e { fail complaints.impossible(wanted, e) }
    exercises.push(exercise)
  }

  Request {
    exercises,
    sheets: options.sheets,
    limits: options.limits(),
    set: options.set,
    wants_checks: options.check,
  }
}

fn print_pages(sheets: [Sheet], options: Options) {
  io.with_stdout(add => {
    if options.print != :keys {
      for at, sheet in sheets {
        if at > 0 { add(page_break) }
        add(pages.sheet_page(sheet, at + 1, options.set, options.check))
      }
    }

    if options.print == :both { add(page_break) }
    if options.print != :sheets {
      for at, sheet in sheets {
        if at > 0 { add(page_break) }
        add(pages.key_page(sheet, at + 1, options.set))
      }
    }
  })
}
