// Problems for --work that lack some of the unknowns that their size allows.
import server/scenarios
import ./main { expect_working }

test "--work --check leaves out a first unknown that no equation has" with scenarios {
  working = """
      Given                   R1:      y - 2z = 0
                              R2:     2y - 4z = 0
                              R3:     -y + 2z = 0
      Eliminate y  R2 - 2R1   R2:           0 = 0
      Eliminate y  R3 + R1    R3:           0 = 0

      Answer: y = 2z, z is free
      2 operations: 2 eliminations

      Check with y = 2, z = 1
        R1:  (2) - 2(1) = 2 - 2 = 0
        R2:  2(2) - 4(1) = 4 - 4 = 0
        R3:  -(2) + 2(1) = -2 + 2 = 0
    """
  expect_working("--work --check", "y - 2z = 0\n2y - 4z = 0\n-y + 2z = 0\n", working)
}

test "--work --check leaves out a last unknown that no equation has" with scenarios {
  working = """
      Given                    R1:   x +   y     =  3
                               R2:   x -   y     =  1
                               R3:  2x +   y     =  5
      Eliminate x   R2 - R1    R2:       -2y     = -2
      Eliminate x   R3 - 2R1   R3:        -y     = -1
      Scale         2R3        R3:       -2y     = -2
      Eliminate y   R3 - R2    R3:             0 =  0
      Divide        R2 / -2    R2:         y     =  1
      Substitute y  R1 - R2    R1:   x           =  2

      Answer: x = 2, y = 1
      6 operations: 1 scaling, 3 eliminations, 1 division, 1 substitution

      Check with x = 2, y = 1
        R1:  (2) + (1) = 2 + 1 = 3
        R2:  (2) - (1) = 2 - 1 = 1
        R3:  2(2) + (1) = 4 + 1 = 5
    """
  expect_working("--work --check", "x + y = 3\nx - y = 1\n2x + y = 5\n", working)
}

test "--work --check still lists a free unknown that an equation has" with scenarios {
  working = """
      Given                   R1:   x + 2y        =  3
                              R2:  2x + 4y        =  6
                              R3:  3x + 6y        =  9
                              R4:  -x - 2y        = -3
      Eliminate x  R2 - 2R1   R2:               0 =  0
      Eliminate x  R3 - 3R1   R3:               0 =  0
      Eliminate x  R4 + R1    R4:               0 =  0

      Answer: x = 3 - 2y, y is free
      3 operations: 3 eliminations

      Check with x = 1, y = 1
        R1:  (1) + 2(1) = 1 + 2 = 3
        R2:  2(1) + 4(1) = 2 + 4 = 6
        R3:  3(1) + 6(1) = 3 + 6 = 9
        R4:  -(1) - 2(1) = -1 - 2 = -3
    """
  expect_working("--work --check", "x + 2y = 3\n2x + 4y = 6\n3x + 6y = 9\n-x - 2y = -3\n", working)
}

test "--work leaves out a middle unknown that's typed only as 0y" with scenarios {
  working = """
      Given                    R1:   x    +   z =  3
                               R2:   x    -   z =  1
                               R3:  2x          =  4
      Eliminate x   R2 - R1    R2:          -2z = -2
      Eliminate x   R3 - 2R1   R3:          -2z = -2
      Eliminate z   R3 - R2    R3:            0 =  0
      Divide        R2 / -2    R2:            z =  1
      Substitute z  R1 - R2    R1:   x          =  2

      Answer: x = 2, z = 1
      5 operations: 3 eliminations, 1 division, 1 substitution
    """
  expect_working("--work", "x + z = 3\nx + 0y - z = 1\n2x = 4\n", working)
}

test "--work --check: a contradiction is the same without an unknown" with scenarios {
  working = """
      Given                   R1:   x +   y     =  3
                              R2:   x -   y     =  1
                              R3:  2x +   y     =  6
      Eliminate x  R2 - R1    R2:       -2y     = -2
      Eliminate x  R3 - 2R1   R3:        -y     =  0
      Scale        2R3        R3:       -2y     =  0
      Eliminate y  R3 - R2    R3:             0 =  2

      Answer: no solution, since 0 = 2 is false
      4 operations: 1 scaling, 3 eliminations
    """
  expect_working("--work --check", "x + y = 3\nx - y = 1\n2x + y = 6\n", working)
}

test "--work leaves out numbered unknowns that no equation has" with scenarios {
  working = """
      Given                      R1:      x_2    +  x_4     =  5
                                 R2:      x_2    + 2x_4     =  7
                                 R3:                x_4     =  2
                                 R4:     2x_2    + 2x_4     = 10
                                 R5:      x_2               =  3
      Eliminate x_2   R2 - R1    R2:                x_4     =  2
      Eliminate x_2   R4 - 2R1   R4:                      0 =  0
      Eliminate x_2   R5 - R1    R5:               -x_4     = -2
      Eliminate x_4   R3 - R2    R3:                      0 =  0
      Eliminate x_4   R5 + R2    R5:                      0 =  0
      Substitute x_4  R1 - R2    R1:      x_2               =  3

      Answer: x_2 = 3, x_4 = 2
      6 operations: 5 eliminations, 1 substitution
    """
  expect_working(
    "--work",
    "x_2 + x_4 = 5\nx_2 + 2x_4 = 7\nx_4 = 2\n2x_2 + 2x_4 = 10\nx_2 = 3\n",
    working,
  )
}
