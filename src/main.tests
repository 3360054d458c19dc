// These tests run the real main on a simulated machine.
import server/scenarios { CommandResult, run_command, start_command }

fn with_tool(scene: fn()) { scenarios.run(main, autostart: false, scene) }

fn headings(output: Str) -> List<Text> {
  output.split_text(page_break).map(page => copy page.cut(':').0.trim_suffix("Name").trim())
}

fn refused(exit_code: u8, message: Str) -> CommandResult {
  CommandResult { exit_code, stderr: "worksheets: {message}\n" }
}

test "the sheets come first, and then the keys, each on its own page" with scenarios {
  with_tool(() => {
    expect headings(run_command("--sheets 2 --set 5 swap free").stdout) == [
      "Sheet 1 of set 5, code 059841",
      "Sheet 2 of set 5, code 464228",
      "Key to sheet 1 of set 5, code 059841",
      "Key to sheet 2 of set 5, code 464228",
    ]
  })
}

test "there are thirty sheets unless the teacher says otherwise" with scenarios {
  with_tool(() => {
    expect headings(run_command("--print sheets plain").stdout).size == 30
  })
}

test "the other defaults are those in the README" with scenarios {
  with_tool(() => {
    spelled_out = "--size 3 --max-number 20 --max-denominator 4 --set 1 --print both"
    expect run_command("fraction") == run_command("{spelled_out} fraction")
  })
}

test "the README's example prints the problem that it shows" with scenarios {
  with_tool(() => {
    key = run_command("--sheets 1 --print keys swap+fraction").stdout
    expect key.contains("Given                     R1:  -6x - 3y + 2z =   11\n")
    expect key.contains("Answer: x = -7/3, y = 5, z = 6\n")
  })
}

test "sheets and keys that are printed by separate runs belong together" with scenarios {
  with_tool(() => {
    sheets = run_command("--sheets 2 --print sheets fraction").stdout
    keys = run_command("--sheets 2 --print keys fraction").stdout
    expect run_command("--sheets 2 fraction")
      == CommandResult { stdout: sheets + page_break + keys }
  })
}

test "an impossible request is refused with the reason" with scenarios {
  with_tool(() => {
    expect run_command("--size 2 plain free+swap")
      == refused(2, "swap+free: this needs a --size of at least 3")
    expect run_command("fraction+fraction")
      == refused(2, "fraction+fraction: a problem can have only one fraction")
    expect run_command("free+contradiction") == refused(
      2,
      "free+contradiction: a contradiction ends the working, so only swaps can go with it",
    )
    expect run_command("--size 1000 plain")
      == refused(1, "a system this large is beyond the search; lower --size")
    expect run_command("--max-denominator 1 fraction")
      == refused(2, "a fraction needs a --max-number and a --max-denominator of at least 2")
  })
}

test "a wrong command line prints no sheets" with scenarios {
  arguments = each("", "swop", "--size 1 plain", "--sheets 0 plain", "--max-number 0 plain")
  with_tool(() => {
    outcome = run_command(arguments)
    expect outcome.exit_code == 2 and outcome.stdout == "" and outcome.stderr != ""
  })
}

test "a reader that goes away ends the tool with 141" with scenarios {
  with_tool(() => {
    process = start_command("plain")
    process.close_output()
    expect process.wait_for_exit(1m) == 141
  })
}
