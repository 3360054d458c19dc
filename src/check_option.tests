// What --check adds to each job: to the sheets and their keys, and then to --work.
import server/scenarios { CommandResult, run_command }
import ./main { expect_working, refused, with_tool }
import ./pages { page_break }
import ./samples { most }

test "with --check too, sheets and keys from separate runs belong together" with scenarios {
  with_tool(() => {
    sheets = run_command("--sheets 5 --check --print sheets plain").stdout
    keys = run_command("--sheets 5 --check --print keys plain").stdout
    expect run_command("--sheets 5 --check plain")
      == CommandResult { stdout: sheets + page_break + keys }
  })
}

test "--check adds a line to each sheet, and a check to each answer on its key" with scenarios {
  with_tool(() => {
    request = "--size 2 --sheets 1 plain contradiction"
    instruction = "Check any answer in each of the given equations.\n"
    check = """
        Check with x = 8, y = 4
          R1:  (8) + 2(4) = 8 + 8 = 16
          R2:  -(8) + (4) = -8 + 4 = -4
      """
    pages = run_command(request).stdout
      .replace("show why.\n", "show why.\n{instruction}")
      .replace("1 substitution\n", "1 substitution\n\n{check}\n")
    expect run_command("--check {request}") == CommandResult { stdout: pages }
  })
}

test "--check doesn't give away that a sheet has no answers" with scenarios {
  with_tool(() => {
    expect run_command("--check --sheets 1 contradiction").stdout.contains("Check any answer")
  })
}

// Expects --check to print all that --work does without it, and then a blank line and this check.
fn expect_check(input: Str, check: Str) {
  with_tool(() => {
    working = run_command("--work", input: input).stdout
    expect run_command("--work --check", input: input)
      == CommandResult { stdout: "{working}\n{check}\n" }
  })
}

test "--work --check: each value goes into each equation" with scenarios {
  check = """
      Check with x = 2, y = 3
        R1:  2(2) + (3) = 4 + 3 = 7
        R2:  4(2) - (3) = 8 - 3 = 5
    """
  expect_check("2x + y = 7\n4x - y = 5\n", check)
}

test "--work --check: the equations are in the order from before a swap" with scenarios {
  check = """
      Check with x = 2, y = 3, z = -1
        R1:  (3) + 2(-1) = 3 - 2 = 1
        R2:  (2) - (3) + (-1) = 2 - 3 - 1 = -2
        R3:  -(2) + 3(-1) = -2 - 3 = -5
    """
  expect_check("y + 2z = 1\nx - y + z = -2\n-x + 3z = -5\n", check)
}

test "--work --check: a negative value and a fraction keep their parentheses" with scenarios {
  check = """
      Check with x = -4, y = -7/3
        R1:  -(-4) + 3(-7/3) = 4 - 7 = -3
        R2:  (-4) + 3(-7/3) = -4 - 7 = -11
    """
  expect_check("-x + 3y = -3\nx + 3y = -11\n", check)
}

test "--work --check: a free variable is 1, and a product of 0 is positive" with scenarios {
  check = """
      Check with x = 0, y = 2, z = 1
        R1:  (0) + 2(2) - (1) = 0 + 4 - 1 = 3
        R2:  2(0) + 5(2) - (1) = 0 + 10 - 1 = 9
        R3:  (0) + 3(2) = 0 + 6 = 6
    """
  expect_check("x + 2y - z = 3\n2x + 5y - z = 9\nx + 3y = 6\n", check)
}

test "--work --check: a contradiction gets no check and no blank line" with scenarios {
  working = """
      Given                   R1:   x + 2y = 3
                              R2:  2x + 4y = 7
      Eliminate x  R2 - 2R1   R2:        0 = 1

      Answer: no solution, since 0 = 1 is false
      1 operation: 1 elimination
    """
  expect_working("--work --check", "x + 2y = 3\n2x + 4y = 7\n", working)
}

test "--work --check: a single term has no sum" with scenarios {
  check = """
      Check with x = 0, y = 2
        R1:  -3(0) - 2(2) = 0 - 4 = -4
        R2:  2(2) = 4
    """
  expect_check("-3x - 2y = -4\n2y = 4\n", check)
}

test "--work --check: a product may be a fraction, and is from before a scaling" with scenarios {
  check = """
      Check with x = 1/2, y = 1/2
        R1:  2(1/2) + 4(1/2) = 1 + 2 = 3
        R2:  3(1/2) + 5(1/2) = 3/2 + 5/2 = 4
    """
  expect_check("2x + 4y = 3\n3x + 5y = 4\n", check)
}

test "--work --check: a lone unknown is swapped down, and checked where it was" with scenarios {
  working = """
      Given                     R1:            z =    3
                                R2:        y + z =    5
                                R3:  2x + 2y     =    3
      Swap          R1 <-> R3   R1:  2x + 2y     =    3
                                R3:            z =    3
      Substitute z  R2 - R3     R2:        y     =    2
      Substitute y  R1 - 2R2    R1:  2x          =   -1
      Divide        R1 / 2      R1:   x          = -1/2

      Answer: x = -1/2, y = 2, z = 3
      4 operations: 1 swap, 1 division, 2 substitutions

      Check with x = -1/2, y = 2, z = 3
        R1:  (3) = 3
        R2:  (2) + (3) = 2 + 3 = 5
        R3:  2(-1/2) + 2(2) = -1 + 4 = 3
    """
  expect_working("--work --check", "z = 3\ny + z = 5\n2x + 2y = 3\n", working)
}

test "--work --check doesn't pad its labels" with scenarios {
  input = List.filled_by(10, at => "x_{at + 1} = {at}").join("\n")
  with_tool(() => {
    expect run_command("--work --check", input: input).stdout
      .ends_with("\n    R9:  (8) = 8\n    R10:  (9) = 9\n")
  })
}

test "--work --check prints nothing if only the check passes a limit" with scenarios {
  with_tool(() => {
    input = "x - y = 1\n3x - 2y = 10\n"
    expect run_command("--work", input: input).exit_code == 0
    expect run_command("--work --check --max-number 23", input: input)
      == refused(1, "the check has a number beyond 23; raise --max-number")
    expect run_command("--work --check --max-number 24", input: input).stdout
      .ends_with("R2:  3(8) - 2(7) = 24 - 14 = 10\n")

    expect run_command("--work --check --max-number {most}", input: "x - y = {most}\n".repeat(2))
      == refused(1, "the check has a number beyond the largest --max-number")
  })
}
