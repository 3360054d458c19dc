import random
import server/scenarios { CommandResult, run_command }
import ./main { expect_working, refused, with_tool }
import ./samples { most }

test "--work: both equations need multiplying" with scenarios {
  working = """
      Given                    R1:  2x +  3y =  12
                               R2:  3x +  2y =  13
      Scale         2R2        R2:  6x +  4y =  26
      Eliminate x   R2 - 3R1   R2:       -5y = -10
      Divide        R2 / -5    R2:         y =   2
      Substitute y  R1 - 3R2   R1:  2x       =   6
      Divide        R1 / 2     R1:   x       =   3

      Answer: x = 3, y = 2
      5 operations: 1 scaling, 1 elimination, 2 divisions, 1 substitution
    """
  expect_working("--work --max-number 36", "2x + 3y = 12\n3x + 2y = 13\n", working)
}

test "--work: a swap, a scaling and a fraction" with scenarios {
  working = """
      Given                     R1:  -2x +  y + 2z =   1
                                R2:   4x - 2y + 2z =   1
                                R3:   3x + 2y - 2z =   6
      Eliminate x   R2 + 2R1    R2:             6z =   3
      Scale         2R3         R3:   6x + 4y - 4z =  12
      Eliminate x   R3 + 3R1    R3:        7y + 2z =  15
      Swap          R2 <-> R3   R2:        7y + 2z =  15
                                R3:             6z =   3
      Divide        R3 / 6      R3:              z = 1/2
      Substitute z  R2 - 2R3    R2:        7y      =  14
      Substitute z  R1 - 2R3    R1:  -2x +  y      =   0
      Divide        R2 / 7      R2:         y      =   2
      Substitute y  R1 - R2     R1:  -2x           =  -2
      Divide        R1 / -2     R1:    x           =   1

      Answer: x = 1, y = 2, z = 1/2
      10 operations: 1 swap, 1 scaling, 2 eliminations, 3 divisions, 3 substitutions
    """
  expect_working(
    "--work",
    "    -2x +  y + 2z =  1\n     4x - 2y + 2z =  1\n\n     3x + 2y - 2z =  6\n",
    working,
  )
}

test "--work: a free variable that isn't the last unknown" with scenarios {
  working = """
      Given                    R1:  2x +  4y +  z =  1
                               R2:  3x +  6y +  z =  1
                               R3:   x +  2y +  z =  1
      Scale         2R2        R2:  6x + 12y + 2z =  2
      Eliminate x   R2 - 3R1   R2:             -z = -1
      Scale         2R3        R3:  2x +  4y + 2z =  2
      Eliminate x   R3 - R1    R3:              z =  1
      Eliminate z   R3 + R2    R3:              0 =  0
      Divide        R2 / -1    R2:              z =  1
      Substitute z  R1 - R2    R1:  2x +  4y      =  0
      Divide        R1 / 2     R1:   x +  2y      =  0

      Answer: x = -2y, y is free, z = 1
      8 operations: 2 scalings, 3 eliminations, 2 divisions, 1 substitution
    """
  expect_working("--work", "4y+2x+z=1\n3x+6y+z=1\nz+2y+x=1\n", working)
}

test "--work: a contradiction" with scenarios {
  working = """
      Given                   R1:    4x -  6y = 1
                              R2:   -6x +  9y = 2
      Scale        2R2        R2:  -12x + 18y = 4
      Eliminate x  R2 + 3R1   R2:           0 = 7

      Answer: no solution, since 0 = 7 is false
      2 operations: 1 scaling, 1 elimination
    """
  expect_working("--work", "4x - 6y = 1\n-6x + 9y = 2\n", working)
}

test "--work: a problem that's already solved takes no operations" with scenarios {
  working = """
      Given     R1:  x     =  3
                R2:      y = -2

      Answer: x = 3, y = -2
      0 operations
    """
  expect_working("--work", "x = 3\ny = -2\n", working)
}

test "--work names the limit to raise, or says that it needs a fraction" with scenarios {
  with_tool(() => {
    expect run_command("--work --max-number 35", input: "2x + 3y = 12\n3x + 2y = 13\n")
      == refused(1, "the working has a number beyond 35; raise --max-number")
    expect run_command("--work", input: "5x = 1\ny = 1\n")
      == refused(1, "the working has a denominator over 4; raise --max-denominator")
    expect run_command("--work --max-denominator 5", input: "2x + 3y = 4\n3x + 2y = 5\n")
      == refused(1, "the working needs a fraction that isn't the constant left by a division")
  })
}

const beyond_any_limit = "beyond the largest --max-number"

// Returns the options and the input for problems with a number near the largest limit, on either
// side of it, and how the complaint about each should end.
fn drawn_long_numbers(seed: u32) -> List<(Text, Text, Text)> {
  var rng = random.new(seed), cases = List<(Text, Text, Text)>()
  for distance in [-1, 0, 1, 2, rng.between(3, most)] {
    for limit in [1, rng.between(2, most - 2)] {
      // The others may pass the limit too, and may come first.
      var numbers = List.filled_by(6, _ => "+{rng.between(1, 30)}")
      sign = if rng.chance(0.5) { "-" } else { "+" }
      numbers[rng.below(6)] = "{sign}{"0".repeat(rng.below(3))}{i128(most) + distance}"
      input = numbers.chunks(3).map(row => "{row[0]}x {row[1]}y = {row[2]}\n").join("")
      options = "--max-number {limit} {if rng.chance(0.5) { "--check" } else { "" }}"
      ending = if distance > 0 { beyond_any_limit } else { "beyond {limit}; raise --max-number" }
      cases.push((options, input, ending))
    }
  }

  cases
}

test "--work advises raising --max-number for a typed number only if a limit admits it" (seed: u32)
    with scenarios {
  examples: List<(Text, Text, Text)> = [
    ("", "x + y = 99999999999999999999\nx - y = 0\n", beyond_any_limit),
    ("--check", "x + y = 21\nx - y = -9223372036854775808\n", beyond_any_limit),
    ("--max-number {most}", "x = {"9".repeat(19)}\ny = 1", beyond_any_limit),
    ("", "x + y = 9223372036854775807\ny = 0\n", "beyond 20; raise --max-number"),
  ]
  (options, input, ending) = each(examples + drawn_long_numbers(seed))
  with_tool(() => {
    expect run_command("--work {options}", input: input)
      == refused(1, "the working has a number {ending}")
    expect run_command("--work {options}", input: "{input.trim_end()}\nx + x = 1\n")
      == refused(2, "line 3: x appears twice")
  })
}

test "--work allows a fraction in each row that's divided" with scenarios {
  with_tool(() => {
    expect run_command("--work", input: "2x = 1\n3y = -1").stdout.contains("x = 1/2, y = -1/3\n")
  })
}

test "--work refuses a problem that it can't read, and names each line at fault" with scenarios {
  with_tool(() => {
    expect run_command("--work", input: "2x + 3y = 12\n\n3x + 2z = 13\n")
      == refused(2, "line 3: with 2 equations, the unknowns are x to y, and z isn't one")
    expect run_command("--work", input: "x + x = 1\n0y = 2") == CommandResult {
      exit_code: 2,
      stderr: "worksheets: line 1: x appears twice\nworksheets: line 2: there's no unknown on the left\n",
    }

    expect run_command("--work", input: "x = 1\n")
      == refused(2, "a problem needs at least 2 equations")
  })
}

test "--work ignores the options for sheets, and refuses a lesson" with scenarios {
  with_tool(() => {
    input = "x + y = 3\nx - y = 1\n"
    worked = run_command("--work", input: input)
    expect worked.exit_code == 0
    expect run_command("--work --size 1000 --sheets 2 --set 9 --print sheets", input: input)
      == worked
    expect run_command("--work {each("plain", "swap")}", input: input) == refused(
      2,
      "--work reads its problem from standard input, and takes no lesson (see --help)",
    )
  })
}
