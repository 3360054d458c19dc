// worksheets [OPTIONS] PROBLEM...
// worksheets [OPTIONS] --work
//
// Reads the teacher's request from the command line, does the job that it asks for, and reports any
// complaint.
import cli
import ./options { Options }
import ./search
import ./sheet_job
import ./work_job

// Either job fails with a Complaint.
fn do_job(options: Options) {
  if options.work { work_job.work_problem(options) } else { sheet_job.print_set(options) }
}

fn main() -> u8 {
  // Pages are printed only from a whole set, made for the teacher's request.
  claim before search.make_sheets(made_for) {
    any sheet_job.request_for(_) returned asked { asked == made_for }
  }

  claim before sheet_job.print_pages(printed, _) {
    any search.make_sheets(_) returned made { made == printed }
  }

  options = cli.read<Options>("worksheets") catch e { return cli.report(e) }
  do_job(options) catch complaint { return complaint.report() }
  0
}
