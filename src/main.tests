// These tests run the real main on a simulated machine.
import random
import server/scenarios { CommandResult, run_command, start_command }
import ./duplicates { Fingerprint, fingerprint }
import ./pages { page_break }
import ./reading
import ./samples { most }

fn with_tool(scene: fn()) { scenarios.run(main, autostart: false, scene) }

fn headings(output: Str) -> List<Text> {
  output.split_text(page_break).map(page => copy page.cut(':').0.trim_suffix("Name").trim())
}

fn refused(exit_code: u8, message: Str) -> CommandResult {
  CommandResult { exit_code, stderr: "worksheets: {message}\n" }
}

test "the sheets come first, and then the keys, each on its own page" with scenarios {
  with_tool(() => {
    expect headings(run_command("--sheets 2 --set 5 swap free").stdout) == [
      "Sheet 1 of set 5, code 059841",
      "Sheet 2 of set 5, code 464228",
      "Key to sheet 1 of set 5, code 059841",
      "Key to sheet 2 of set 5, code 464228",
    ]
  })
}

test "there are thirty sheets unless the teacher says otherwise" with scenarios {
  with_tool(() => {
    expect headings(run_command("--print sheets plain").stdout).size == 30
  })
}

test "the other defaults are those in the README" with scenarios {
  with_tool(() => {
    spelled_out = "--size 3 --max-number 20 --max-denominator 4 --set 1 --print both"
    expect run_command("fraction") == run_command("{spelled_out} fraction")
  })
}

test "the README's example prints the problem that it shows" with scenarios {
  with_tool(() => {
    key = run_command("--sheets 1 --print keys swap+fraction").stdout
    expect key.contains("Given                     R1:  -6x - 3y + 2z =   11\n")
    expect key.contains("Answer: x = -7/3, y = 5, z = 6\n")
  })
}

test "sheets and keys that are printed by separate runs belong together" with scenarios {
  with_tool(() => {
    sheets = run_command("--sheets 2 --print sheets fraction").stdout
    keys = run_command("--sheets 2 --print keys fraction").stdout
    expect run_command("--sheets 2 fraction")
      == CommandResult { stdout: sheets + page_break + keys }
  })
}

test "with --check too, sheets and keys from separate runs belong together" with scenarios {
  with_tool(() => {
    sheets = run_command("--sheets 5 --check --print sheets plain").stdout
    keys = run_command("--sheets 5 --check --print keys plain").stdout
    expect run_command("--sheets 5 --check plain")
      == CommandResult { stdout: sheets + page_break + keys }
  })
}

fn problems_on(sheets: Str) -> List<Fingerprint> {
  sheets.split_text("\n\n")
    .filter(paragraph => paragraph.starts_with("    "))
    .map(equations => fingerprint(reading.read_problem(equations.cut_text(page_break).0)))
}

test "any request with twice the sheets adds a retest that shares nothing" (seed: u32)
    with scenarios {
  var rng = random.new(seed)
  lessons = ["plain", "swap", "scale", "fraction", "free", "contradiction"]
  problems = rng.between(1, 3)
  sheets = rng.between(1, 10)
  var request = "--print sheets --size {rng.between(2, 3)} --set {rng.between(-99, 99)}"
  request.add(" --max-number {rng.between(20, 40)} --max-denominator {rng.between(2, 6)}")
  if rng.chance(0.5) { request.add(" --check") }
  for _ in 0..problems { request.add(" {lessons[rng.below(lessons.size)]}") }

  with_tool(() => {
    first_test = run_command("--sheets {sheets} {request}").stdout
    both_tests = run_command("--sheets {2 * sheets} {request}").stdout
    retest = both_tests.strip_prefix(first_test + page_break) else panic("the first test changed")
    expect problems_on(retest).size == problems_on(first_test).size == sheets * problems
    expect not Set.of(problems_on(retest)).has_any(Set.of(problems_on(first_test)))
  })
}

test "--check adds a line to each sheet, and a check to each answer on its key" with scenarios {
  with_tool(() => {
    request = "--size 2 --sheets 1 plain contradiction"
    instruction = "Check any answer in each of the given equations.\n"
    check = """
        Check with x = 8, y = 4
          R1:  (8) + 2(4) = 8 + 8 = 16
          R2:  -(8) + (4) = -8 + 4 = -4
      """
    pages = run_command(request).stdout
      .replace("show why.\n", "show why.\n{instruction}")
      .replace("1 substitution\n", "1 substitution\n\n{check}\n")
    expect run_command("--check {request}") == CommandResult { stdout: pages }
  })
}

test "--check doesn't give away that a sheet has no answers" with scenarios {
  with_tool(() => {
    expect run_command("--check --sheets 1 contradiction").stdout.contains("Check any answer")
  })
}

test "--help covers --check" with scenarios {
  with_tool(() => { expect run_command("--help").stdout.contains("\n  --check ") })
}

test "--help doesn't promise that another set has all new problems" with scenarios {
  with_tool(() => {
    expect run_command("--help").stdout.contains("sets may share some")
  })
}

test "an impossible request is refused with the reason" with scenarios {
  with_tool(() => {
    expect run_command("--size 2 plain free+swap")
      == refused(2, "swap+free: this needs a --size of at least 3")
    expect run_command("--size 2 plain scale+free")
      == refused(2, "scale+free: this needs a --size of at least 3")
    expect run_command("fraction+fraction")
      == refused(2, "fraction+fraction: a problem can have only one fraction")
    expect run_command("{each("", "plain ")}free+contradiction") == refused(
      2,
      "free+contradiction: a contradiction ends the working, so only swaps and scalings can go with it",
    )
    expect run_command("--size {each(369, 1000)} plain")
      == refused(1, "a system this large is beyond the search; lower --size")
    expect run_command("--max-denominator 1 fraction")
      == refused(2, "a fraction needs a --max-number and a --max-denominator of at least 2")
  })
}

test "a wrong command line prints no sheets" with scenarios {
  arguments = each("", "swop", "--size 1 plain", "--sheets 0 plain", "--max-number 0 plain")
  with_tool(() => {
    outcome = run_command(arguments)
    expect outcome.exit_code == 2 and outcome.stdout == "" and outcome.stderr != ""
  })
}

test "a reader that goes away ends the tool with 141" with scenarios {
  with_tool(() => {
    process = start_command("plain")
    process.close_output()
    expect process.wait_for_exit(1m) == 141
  })
}

// Expects the command to succeed, and to print these lines and nothing else.
fn expect_working(arguments: Str, input: Str, working: Str) {
  with_tool(() => {
    expect run_command(arguments, input: input) == CommandResult { stdout: "{working}\n" }
  })
}

test "--work: both equations need multiplying" with scenarios {
  working = """
      Given                    R1:  2x +  3y =  12
                               R2:  3x +  2y =  13
      Scale         2R2        R2:  6x +  4y =  26
      Eliminate x   R2 - 3R1   R2:       -5y = -10
      Divide        R2 / -5    R2:         y =   2
      Substitute y  R1 - 3R2   R1:  2x       =   6
      Divide        R1 / 2     R1:   x       =   3

      Answer: x = 3, y = 2
      5 operations: 1 scaling, 1 elimination, 2 divisions, 1 substitution
    """
  expect_working("--work --max-number 36", "2x + 3y = 12\n3x + 2y = 13\n", working)
}

test "--work: a swap, a scaling and a fraction" with scenarios {
  working = """
      Given                     R1:  -2x +  y + 2z =   1
                                R2:   4x - 2y + 2z =   1
                                R3:   3x + 2y - 2z =   6
      Eliminate x   R2 + 2R1    R2:             6z =   3
      Scale         2R3         R3:   6x + 4y - 4z =  12
      Eliminate x   R3 + 3R1    R3:        7y + 2z =  15
      Swap          R2 <-> R3   R2:        7y + 2z =  15
                                R3:             6z =   3
      Divide        R3 / 6      R3:              z = 1/2
      Substitute z  R2 - 2R3    R2:        7y      =  14
      Substitute z  R1 - 2R3    R1:  -2x +  y      =   0
      Divide        R2 / 7      R2:         y      =   2
      Substitute y  R1 - R2     R1:  -2x           =  -2
      Divide        R1 / -2     R1:    x           =   1

      Answer: x = 1, y = 2, z = 1/2
      10 operations: 1 swap, 1 scaling, 2 eliminations, 3 divisions, 3 substitutions
    """
  expect_working(
    "--work",
    "    -2x +  y + 2z =  1\n     4x - 2y + 2z =  1\n\n     3x + 2y - 2z =  6\n",
    working,
  )
}

test "--work: a free variable that isn't the last unknown" with scenarios {
  working = """
      Given                    R1:  2x +  4y +  z =  1
                               R2:  3x +  6y +  z =  1
                               R3:   x +  2y +  z =  1
      Scale         2R2        R2:  6x + 12y + 2z =  2
      Eliminate x   R2 - 3R1   R2:             -z = -1
      Scale         2R3        R3:  2x +  4y + 2z =  2
      Eliminate x   R3 - R1    R3:              z =  1
      Eliminate z   R3 + R2    R3:              0 =  0
      Divide        R2 / -1    R2:              z =  1
      Substitute z  R1 - R2    R1:  2x +  4y      =  0
      Divide        R1 / 2     R1:   x +  2y      =  0

      Answer: x = -2y, y is free, z = 1
      8 operations: 2 scalings, 3 eliminations, 2 divisions, 1 substitution
    """
  expect_working("--work", "4y+2x+z=1\n3x+6y+z=1\nz+2y+x=1\n", working)
}

test "--work: a contradiction" with scenarios {
  working = """
      Given                   R1:    4x -  6y = 1
                              R2:   -6x +  9y = 2
      Scale        2R2        R2:  -12x + 18y = 4
      Eliminate x  R2 + 3R1   R2:           0 = 7

      Answer: no solution, since 0 = 7 is false
      2 operations: 1 scaling, 1 elimination
    """
  expect_working("--work", "4x - 6y = 1\n-6x + 9y = 2\n", working)
}

test "--work: a problem that's already solved takes no operations" with scenarios {
  working = """
      Given     R1:  x     =  3
                R2:      y = -2

      Answer: x = 3, y = -2
      0 operations
    """
  expect_working("--work", "x = 3\ny = -2\n", working)
}

test "--work names the limit to raise, or says that it needs a fraction" with scenarios {
  with_tool(() => {
    expect run_command("--work --max-number 35", input: "2x + 3y = 12\n3x + 2y = 13\n")
      == refused(1, "the working has a number beyond 35; raise --max-number")
    expect run_command("--work", input: "5x = 1\ny = 1\n")
      == refused(1, "the working has a denominator over 4; raise --max-denominator")
    expect run_command("--work --max-denominator 5", input: "2x + 3y = 4\n3x + 2y = 5\n")
      == refused(1, "the working needs a fraction that isn't the constant left by a division")
  })
}

const beyond_any_limit = "beyond the largest --max-number"

// Returns the options and the input for problems with a number near the largest limit, on either
// side of it, and how the complaint about each should end.
fn drawn_long_numbers(seed: u32) -> List<(Text, Text, Text)> {
  var rng = random.new(seed), cases = List<(Text, Text, Text)>()
  for distance in [-1, 0, 1, 2, rng.between(3, most)] {
    for limit in [1, rng.between(2, most - 2)] {
      // The others may pass the limit too, and may come first.
      var numbers = List.filled_by(6, _ => "+{rng.between(1, 30)}")
      sign = if rng.chance(0.5) { "-" } else { "+" }
      numbers[rng.below(6)] = "{sign}{"0".repeat(rng.below(3))}{i128(most) + distance}"
      input = numbers.chunks(3).map(row => "{row[0]}x {row[1]}y = {row[2]}\n").join("")
      options = "--max-number {limit} {if rng.chance(0.5) { "--check" } else { "" }}"
      ending = if distance > 0 { beyond_any_limit } else { "beyond {limit}; raise --max-number" }
      cases.push((options, input, ending))
    }
  }

  cases
}

test "--work advises raising --max-number for a typed number only if a limit admits it" (seed: u32)
    with scenarios {
  examples: List<(Text, Text, Text)> = [
    ("", "x + y = 99999999999999999999\nx - y = 0\n", beyond_any_limit),
    ("--check", "x + y = 21\nx - y = -9223372036854775808\n", beyond_any_limit),
    ("--max-number {most}", "x = {"9".repeat(19)}\ny = 1", beyond_any_limit),
    ("", "x + y = 9223372036854775807\ny = 0\n", "beyond 20; raise --max-number"),
  ]
  (options, input, ending) = each(examples + drawn_long_numbers(seed))
  with_tool(() => {
    expect run_command("--work {options}", input: input)
      == refused(1, "the working has a number {ending}")
    expect run_command("--work {options}", input: "{input.trim_end()}\nx + x = 1\n")
      == refused(2, "line 3: x appears twice")
  })
}

test "--work allows a fraction in each row that's divided" with scenarios {
  with_tool(() => {
    expect run_command("--work", input: "2x = 1\n3y = -1").stdout.contains("x = 1/2, y = -1/3\n")
  })
}

test "--work refuses a problem that it can't read, and names each line at fault" with scenarios {
  with_tool(() => {
    expect run_command("--work", input: "2x + 3y = 12\n\n3x + 2z = 13\n")
      == refused(2, "line 3: with 2 equations, the unknowns are x to y, and z isn't one")
    expect run_command("--work", input: "x + x = 1\n0y = 2") == CommandResult {
      exit_code: 2,
      stderr: "worksheets: line 1: x appears twice\nworksheets: line 2: there's no unknown on the left\n",
    }

    expect run_command("--work", input: "x = 1\n")
      == refused(2, "a problem needs at least 2 equations")
  })
}

test "--work ignores the options for sheets, and refuses a lesson" with scenarios {
  with_tool(() => {
    input = "x + y = 3\nx - y = 1\n"
    worked = run_command("--work", input: input)
    expect worked.exit_code == 0
    expect run_command("--work --size 1000 --sheets 2 --set 9 --print sheets", input: input)
      == worked
    expect run_command("--work {each("plain", "swap")}", input: input) == refused(
      2,
      "--work reads its problem from standard input, and takes no lesson (see --help)",
    )
  })
}

// Expects --check to print all that --work does without it, and then a blank line and this check.
fn expect_check(input: Str, check: Str) {
  with_tool(() => {
    working = run_command("--work", input: input).stdout
    expect run_command("--work --check", input: input)
      == CommandResult { stdout: "{working}\n{check}\n" }
  })
}

test "--work --check: each value goes into each equation" with scenarios {
  check = """
      Check with x = 2, y = 3
        R1:  2(2) + (3) = 4 + 3 = 7
        R2:  4(2) - (3) = 8 - 3 = 5
    """
  expect_check("2x + y = 7\n4x - y = 5\n", check)
}

test "--work --check: the equations are in the order from before a swap" with scenarios {
  check = """
      Check with x = 2, y = 3, z = -1
        R1:  (3) + 2(-1) = 3 - 2 = 1
        R2:  (2) - (3) + (-1) = 2 - 3 - 1 = -2
        R3:  -(2) + 3(-1) = -2 - 3 = -5
    """
  expect_check("y + 2z = 1\nx - y + z = -2\n-x + 3z = -5\n", check)
}

test "--work --check: a negative value and a fraction keep their parentheses" with scenarios {
  check = """
      Check with x = -4, y = -7/3
        R1:  -(-4) + 3(-7/3) = 4 - 7 = -3
        R2:  (-4) + 3(-7/3) = -4 - 7 = -11
    """
  expect_check("-x + 3y = -3\nx + 3y = -11\n", check)
}

test "--work --check: a free variable is 1, and a product of 0 is positive" with scenarios {
  check = """
      Check with x = 0, y = 2, z = 1
        R1:  (0) + 2(2) - (1) = 0 + 4 - 1 = 3
        R2:  2(0) + 5(2) - (1) = 0 + 10 - 1 = 9
        R3:  (0) + 3(2) = 0 + 6 = 6
    """
  expect_check("x + 2y - z = 3\n2x + 5y - z = 9\nx + 3y = 6\n", check)
}

test "--work --check: a contradiction gets no check and no blank line" with scenarios {
  working = """
      Given                   R1:   x + 2y = 3
                              R2:  2x + 4y = 7
      Eliminate x  R2 - 2R1   R2:        0 = 1

      Answer: no solution, since 0 = 1 is false
      1 operation: 1 elimination
    """
  expect_working("--work --check", "x + 2y = 3\n2x + 4y = 7\n", working)
}

test "--work --check: a single term has no sum" with scenarios {
  check = """
      Check with x = 0, y = 2
        R1:  -3(0) - 2(2) = 0 - 4 = -4
        R2:  2(2) = 4
    """
  expect_check("-3x - 2y = -4\n2y = 4\n", check)
}

test "--work --check: a product may be a fraction, and is from before a scaling" with scenarios {
  check = """
      Check with x = 1/2, y = 1/2
        R1:  2(1/2) + 4(1/2) = 1 + 2 = 3
        R2:  3(1/2) + 5(1/2) = 3/2 + 5/2 = 4
    """
  expect_check("2x + 4y = 3\n3x + 5y = 4\n", check)
}

test "--work --check: a lone unknown is swapped down, and checked where it was" with scenarios {
  working = """
      Given                     R1:            z =    3
                                R2:        y + z =    5
                                R3:  2x + 2y     =    3
      Swap          R1 <-> R3   R1:  2x + 2y     =    3
                                R3:            z =    3
      Substitute z  R2 - R3     R2:        y     =    2
      Substitute y  R1 - 2R2    R1:  2x          =   -1
      Divide        R1 / 2      R1:   x          = -1/2

      Answer: x = -1/2, y = 2, z = 3
      4 operations: 1 swap, 1 division, 2 substitutions

      Check with x = -1/2, y = 2, z = 3
        R1:  (3) = 3
        R2:  (2) + (3) = 2 + 3 = 5
        R3:  2(-1/2) + 2(2) = -1 + 4 = 3
    """
  expect_working("--work --check", "z = 3\ny + z = 5\n2x + 2y = 3\n", working)
}

test "--work --check leaves out a first unknown that no equation has" with scenarios {
  working = """
      Given                   R1:      y - 2z = 0
                              R2:     2y - 4z = 0
                              R3:     -y + 2z = 0
      Eliminate y  R2 - 2R1   R2:           0 = 0
      Eliminate y  R3 + R1    R3:           0 = 0

      Answer: y = 2z, z is free
      2 operations: 2 eliminations

      Check with y = 2, z = 1
        R1:  (2) - 2(1) = 2 - 2 = 0
        R2:  2(2) - 4(1) = 4 - 4 = 0
        R3:  -(2) + 2(1) = -2 + 2 = 0
    """
  expect_working("--work --check", "y - 2z = 0\n2y - 4z = 0\n-y + 2z = 0\n", working)
}

test "--work --check leaves out a last unknown that no equation has" with scenarios {
  working = """
      Given                    R1:   x +   y     =  3
                               R2:   x -   y     =  1
                               R3:  2x +   y     =  5
      Eliminate x   R2 - R1    R2:       -2y     = -2
      Eliminate x   R3 - 2R1   R3:        -y     = -1
      Scale         2R3        R3:       -2y     = -2
      Eliminate y   R3 - R2    R3:             0 =  0
      Divide        R2 / -2    R2:         y     =  1
      Substitute y  R1 - R2    R1:   x           =  2

      Answer: x = 2, y = 1
      6 operations: 1 scaling, 3 eliminations, 1 division, 1 substitution

      Check with x = 2, y = 1
        R1:  (2) + (1) = 2 + 1 = 3
        R2:  (2) - (1) = 2 - 1 = 1
        R3:  2(2) + (1) = 4 + 1 = 5
    """
  expect_working("--work --check", "x + y = 3\nx - y = 1\n2x + y = 5\n", working)
}

test "--work --check still lists a free unknown that an equation has" with scenarios {
  working = """
      Given                   R1:   x + 2y        =  3
                              R2:  2x + 4y        =  6
                              R3:  3x + 6y        =  9
                              R4:  -x - 2y        = -3
      Eliminate x  R2 - 2R1   R2:               0 =  0
      Eliminate x  R3 - 3R1   R3:               0 =  0
      Eliminate x  R4 + R1    R4:               0 =  0

      Answer: x = 3 - 2y, y is free
      3 operations: 3 eliminations

      Check with x = 1, y = 1
        R1:  (1) + 2(1) = 1 + 2 = 3
        R2:  2(1) + 4(1) = 2 + 4 = 6
        R3:  3(1) + 6(1) = 3 + 6 = 9
        R4:  -(1) - 2(1) = -1 - 2 = -3
    """
  expect_working("--work --check", "x + 2y = 3\n2x + 4y = 6\n3x + 6y = 9\n-x - 2y = -3\n", working)
}

test "--work leaves out a middle unknown that's typed only as 0y" with scenarios {
  working = """
      Given                    R1:   x    +   z =  3
                               R2:   x    -   z =  1
                               R3:  2x          =  4
      Eliminate x   R2 - R1    R2:          -2z = -2
      Eliminate x   R3 - 2R1   R3:          -2z = -2
      Eliminate z   R3 - R2    R3:            0 =  0
      Divide        R2 / -2    R2:            z =  1
      Substitute z  R1 - R2    R1:   x          =  2

      Answer: x = 2, z = 1
      5 operations: 3 eliminations, 1 division, 1 substitution
    """
  expect_working("--work", "x + z = 3\nx + 0y - z = 1\n2x = 4\n", working)
}

test "--work --check: a contradiction is the same without an unknown" with scenarios {
  working = """
      Given                   R1:   x +   y     =  3
                              R2:   x -   y     =  1
                              R3:  2x +   y     =  6
      Eliminate x  R2 - R1    R2:       -2y     = -2
      Eliminate x  R3 - 2R1   R3:        -y     =  0
      Scale        2R3        R3:       -2y     =  0
      Eliminate y  R3 - R2    R3:             0 =  2

      Answer: no solution, since 0 = 2 is false
      4 operations: 1 scaling, 3 eliminations
    """
  expect_working("--work --check", "x + y = 3\nx - y = 1\n2x + y = 6\n", working)
}

test "--work leaves out numbered unknowns that no equation has" with scenarios {
  working = """
      Given                      R1:      x_2    +  x_4     =  5
                                 R2:      x_2    + 2x_4     =  7
                                 R3:                x_4     =  2
                                 R4:     2x_2    + 2x_4     = 10
                                 R5:      x_2               =  3
      Eliminate x_2   R2 - R1    R2:                x_4     =  2
      Eliminate x_2   R4 - 2R1   R4:                      0 =  0
      Eliminate x_2   R5 - R1    R5:               -x_4     = -2
      Eliminate x_4   R3 - R2    R3:                      0 =  0
      Eliminate x_4   R5 + R2    R5:                      0 =  0
      Substitute x_4  R1 - R2    R1:      x_2               =  3

      Answer: x_2 = 3, x_4 = 2
      6 operations: 5 eliminations, 1 substitution
    """
  expect_working(
    "--work",
    "x_2 + x_4 = 5\nx_2 + 2x_4 = 7\nx_4 = 2\n2x_2 + 2x_4 = 10\nx_2 = 3\n",
    working,
  )
}

test "--work --check doesn't pad its labels" with scenarios {
  input = List.filled_by(10, at => "x_{at + 1} = {at}").join("\n")
  with_tool(() => {
    expect run_command("--work --check", input: input).stdout
      .ends_with("\n    R9:  (8) = 8\n    R10:  (9) = 9\n")
  })
}

test "--work --check prints nothing if only the check passes a limit" with scenarios {
  with_tool(() => {
    input = "x - y = 1\n3x - 2y = 10\n"
    expect run_command("--work", input: input).exit_code == 0
    expect run_command("--work --check --max-number 23", input: input)
      == refused(1, "the check has a number beyond 23; raise --max-number")
    expect run_command("--work --check --max-number 24", input: input).stdout
      .ends_with("R2:  3(8) - 2(7) = 24 - 14 = 10\n")

    expect run_command("--work --check --max-number {most}", input: "x - y = {most}\n".repeat(2))
      == refused(1, "the check has a number beyond the largest --max-number")
  })
}
