// Tests of the command line. They run the real main on a simulated machine, with helpers that the
// tests of each job, of --check and of missing unknowns use too.
import server/scenarios { CommandResult, run_command, start_command }

pub fn with_tool(scene: fn()) { scenarios.run(main, autostart: false, scene) }

pub fn refused(exit_code: u8, message: Str) -> CommandResult {
  CommandResult { exit_code, stderr: "worksheets: {message}\n" }
}

// Expects the command to succeed, and to print these lines and nothing else.
pub fn expect_working(arguments: Str, input: Str, working: Str) {
  with_tool(() => {
    expect run_command(arguments, input: input) == CommandResult { stdout: "{working}\n" }
  })
}

test "the other defaults are those in the README" with scenarios {
  with_tool(() => {
    spelled_out = "--size 3 --max-number 20 --max-denominator 4 --set 1 --print both"
    expect run_command("fraction") == run_command("{spelled_out} fraction")
  })
}

test "--help covers --check" with scenarios {
  with_tool(() => { expect run_command("--help").stdout.contains("\n  --check ") })
}

test "--help doesn't promise that another set has all new problems" with scenarios {
  with_tool(() => {
    expect run_command("--help").stdout.contains("sets may share some")
  })
}

test "a wrong command line prints no sheets" with scenarios {
  arguments = each("", "swop", "--size 1 plain", "--sheets 0 plain", "--max-number 0 plain")
  with_tool(() => {
    outcome = run_command(arguments)
    expect outcome.exit_code == 2 and outcome.stdout == "" and outcome.stderr != ""
  })
}

test "a reader that goes away ends the tool with 141" with scenarios {
  with_tool(() => {
    process = start_command("plain")
    process.close_output()
    expect process.wait_for_exit(1m) == 141
  })
}
