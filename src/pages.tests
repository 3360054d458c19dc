import ./samples { worked }

fn sample_sheet() -> Sheet {
  Sheet { keys: [worked("1 1 2 4; 2 2 6 11; -1 -3 2 -2"), worked("1 -2 3; -2 4 -1")] }
}

test "a sheet has the problems, and no hint of their lessons" {
  expect sheet_page(sample_sheet(), 2, 7) == """
    Sheet 2 of set 7, code 999713           Name: __________________________

    Solve each system by elimination, and show your working. If it has many
    solutions, describe them all. If it has none, show why.

    Problem 1

         x +  y + 2z =  4
        2x + 2y + 6z = 11
        -x - 3y + 2z = -2

    Problem 2

          x - 2y =  3
        -2x + 4y = -1

    """
}

fn before_name(set: Int) -> Text { sheet_page(sample_sheet(), 2, set).cut_text("Name:").0 }

test before_name {
  2_027_010_614   => "Sheet 2 of set 2027010614, code 999713  "
  20_270_106_140  => "Sheet 2 of set 20270106140, code 999713 "
  202_701_061_400 => "Sheet 2 of set 202701061400, code 999713 "
}

test "a key has every step, the answer and the count" {
  expect key_page(sample_sheet(), 2, 7) == """
    Key to sheet 2 of set 7, code 999713: 9 operations

    Problem 1 (swap+fraction)

      Given                     R1:   x +   y + 2z =   4
                                R2:  2x +  2y + 6z =  11
                                R3:  -x -  3y + 2z =  -2
      Eliminate x   R2 - 2R1    R2:             2z =   3
      Eliminate x   R3 + R1     R3:       -2y + 4z =   2
      Swap          R2 <-> R3   R2:       -2y + 4z =   2
                                R3:             2z =   3
      Divide        R3 / 2      R3:              z = 3/2
      Substitute z  R2 - 4R3    R2:       -2y      =  -4
      Substitute z  R1 - 2R3    R1:   x +   y      =   1
      Divide        R2 / -2     R2:         y      =   2
      Substitute y  R1 - R2     R1:   x            =  -1

      Answer: x = -1, y = 2, z = 3/2
      8 operations: 1 swap, 2 eliminations, 2 divisions, 3 substitutions

    Problem 2 (contradiction)

      Given                   R1:    x - 2y =  3
                              R2:  -2x + 4y = -1
      Eliminate x  R2 + 2R1   R2:         0 =  5

      Answer: no solution, since 0 = 5 is false
      1 operation: 1 elimination

    """
}

test "a scaling has a line of its own, and is counted before the eliminations" {
  key = worked("4 -6 1; -6 9 2")
  expect working(key).contains("  Scale        2R2        R2:  -12x + 18y = 4\n")
  expect operations(Tally.of(key)) == "2 operations: 1 scaling, 1 elimination"
}

test "a working with nothing to do has a bare count" {
  expect operations(Tally.of(worked("1 0 3; 0 1 2"))) == "0 operations"
}
