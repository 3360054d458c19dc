// The job that --work asks for: reads one problem from standard input, and prints its working.
import io
import ./complaints
import ./method { is_checked_as_wanted }
import ./options { Options }
import ./pages
import ./reading

pub fn work_problem(options: Options) {
  // What's printed is a key to the problem that was read, within the teacher's limits, and with a
  // check if she asked for one.
  claim before pages.worked_problem(printed) {
    printed.limits.max_number == options.max_number
      and printed.limits.max_denominator == options.max_denominator
      and is_checked_as_wanted(printed, options.check)
      and any reading.read_problem(_) returned problem { printed.problem == problem }
  }

  limits = options.limits()
  input = io.read_stdin() catch e { fail complaints.lost_input(e) }
  typed = reading.read_problem(input.utf8_lossy()) catch e { fail complaints.unreadable(e) }
  var key = method.solve(typed, limits) catch e { fail complaints.ugly(:working, e, limits) }
  if options.check {
    key.add_check() catch e { fail complaints.ugly(:check, e, limits) }
  }

  io.write_stdout(pages.worked_problem(key)) catch e { fail complaints.lost_output(e) }
}
