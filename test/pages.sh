#!/bin/sh
# Compares all that the built program, $PROGRAM, prints with the owner's examples.
set -eu

form_feed=$(printf '\f')

expect_pages() {
  "$PROGRAM" "$@" > out
  diff - out
}

expect_pages --sheets 1 swap+fraction <<END
Sheet 1 of set 1, code 971225           Name: __________________________

Solve each system by elimination, and show your working. If it has many
solutions, describe them all. If it has none, show why.

Problem 1

    -6x - 3y + 2z = 11
     6x + 3y -  z = -5
     6x + 7y - 4z = -3
$form_feed
Key to sheet 1 of set 1, code 971225: 8 operations

Problem 1 (swap+fraction)

  Given                     R1:  -6x - 3y + 2z =   11
                            R2:   6x + 3y -  z =   -5
                            R3:   6x + 7y - 4z =   -3
  Eliminate x   R2 + R1     R2:              z =    6
  Eliminate x   R3 + R1     R3:        4y - 2z =    8
  Swap          R2 <-> R3   R2:        4y - 2z =    8
                            R3:              z =    6
  Substitute z  R2 + 2R3    R2:        4y      =   20
  Substitute z  R1 - 2R3    R1:  -6x - 3y      =   -1
  Divide        R2 / 4      R2:         y      =    5
  Substitute y  R1 + 3R2    R1:  -6x           =   14
  Divide        R1 / -6     R1:    x           = -7/3

  Answer: x = -7/3, y = 5, z = 6
  8 operations: 1 swap, 2 eliminations, 2 divisions, 3 substitutions
END

expect_pages --print sheets --size 2 --sheets 2 plain fraction contradiction <<END
Sheet 1 of set 1, code 277087           Name: __________________________

Solve each system by elimination, and show your working. If it has many
solutions, describe them all. If it has none, show why.

Problem 1

     x + 2y = 16
    -x +  y = -4

Problem 2

     4x - 2y = 1
    12x - 5y = 2

Problem 3

     x - 4y =  -6
    2x - 8y = -15
$form_feed
Sheet 2 of set 1, code 983726           Name: __________________________

Solve each system by elimination, and show your working. If it has many
solutions, describe them all. If it has none, show why.

Problem 1

    x -  y = 10
    x - 2y = 13

Problem 2

     x + 4y =  4
    3x + 8y = 10

Problem 3

      x -  4y = -2
    -3x + 12y = 12
END

expect_pages --print keys --size 2 --sheets 2 plain fraction contradiction <<END
Key to sheet 1 of set 1, code 277087: 7 operations

Problem 1 (plain)

  Given                    R1:   x + 2y = 16
                           R2:  -x +  y = -4
  Eliminate x   R2 + R1    R2:       3y = 12
  Divide        R2 / 3     R2:        y =  4
  Substitute y  R1 - 2R2   R1:   x      =  8

  Answer: x = 8, y = 4
  3 operations: 1 elimination, 1 division, 1 substitution

Problem 2 (fraction)

  Given                    R1:   4x - 2y =    1
                           R2:  12x - 5y =    2
  Eliminate x   R2 - 3R1   R2:         y =   -1
  Substitute y  R1 + 2R2   R1:   4x      =   -1
  Divide        R1 / 4     R1:    x      = -1/4

  Answer: x = -1/4, y = -1
  3 operations: 1 elimination, 1 division, 1 substitution

Problem 3 (contradiction)

  Given                   R1:   x - 4y =  -6
                          R2:  2x - 8y = -15
  Eliminate x  R2 - 2R1   R2:        0 =  -3

  Answer: no solution, since 0 = -3 is false
  1 operation: 1 elimination
$form_feed
Key to sheet 2 of set 1, code 983726: 7 operations

Problem 1 (plain)

  Given                   R1:  x -  y = 10
                          R2:  x - 2y = 13
  Eliminate x   R2 - R1   R2:      -y =  3
  Divide        R2 / -1   R2:       y = -3
  Substitute y  R1 + R2   R1:  x      =  7

  Answer: x = 7, y = -3
  3 operations: 1 elimination, 1 division, 1 substitution

Problem 2 (fraction)

  Given                    R1:   x +  4y =   4
                           R2:  3x +  8y =  10
  Eliminate x   R2 - 3R1   R2:       -4y =  -2
  Divide        R2 / -4    R2:         y = 1/2
  Substitute y  R1 - 4R2   R1:   x       =   2

  Answer: x = 2, y = 1/2
  3 operations: 1 elimination, 1 division, 1 substitution

Problem 3 (contradiction)

  Given                   R1:    x -  4y = -2
                          R2:  -3x + 12y = 12
  Eliminate x  R2 + 3R1   R2:          0 =  6

  Answer: no solution, since 0 = 6 is false
  1 operation: 1 elimination
END

expect_pages --sheets 1 --set 174 swap+free <<END
Sheet 1 of set 174, code 006382         Name: __________________________

Solve each system by elimination, and show your working. If it has many
solutions, describe them all. If it has none, show why.

Problem 1

          y - 3z =  2
    4x + 4y + 4z = -4
    4x + 6y - 2z =  0
$form_feed
Key to sheet 1 of set 174, code 006382: 5 operations

Problem 1 (swap+free)

  Given                     R1:        y -  3z =   2
                            R2:  4x + 4y +  4z =  -4
                            R3:  4x + 6y -  2z =   0
  Swap          R1 <-> R2   R1:  4x + 4y +  4z =  -4
                            R2:        y -  3z =   2
  Eliminate x   R3 - R1     R3:       2y -  6z =   4
  Eliminate y   R3 - 2R2    R3:              0 =   0
  Substitute y  R1 - 4R2    R1:  4x      + 16z = -12
  Divide        R1 / 4      R1:   x      +  4z =  -3

  Answer: x = -3 - 4z, y = 2 + 3z, z is free
  5 operations: 1 swap, 2 eliminations, 1 division, 1 substitution
END

expect_pages --print sheets --size 2 --sheets 1 --set 202701061400 plain <<END
Sheet 1 of set 202701061400, code 281244 Name: __________________________

Solve each system by elimination, and show your working. If it has many
solutions, describe them all. If it has none, show why.

Problem 1

     x - 2y = -2
    -x + 5y = -4
END

expect_pages --check --size 2 --sheets 1 scale free contradiction <<END
Sheet 1 of set 1, code 251663           Name: __________________________

Solve each system by elimination, and show your working. If it has many
solutions, describe them all. If it has none, show why.
Check any answer in each of the given equations.

Problem 1

    2x + 5y = 2
    3x + 7y = 2

Problem 2

     x + 4y = -6
    -x - 4y =  6

Problem 3

     x - y =  8
    -x + y = -3
$form_feed
Key to sheet 1 of set 1, code 251663: 7 operations

Problem 1 (scale)

  Given                    R1:  2x +  5y =  2
                           R2:  3x +  7y =  2
  Scale         2R2        R2:  6x + 14y =  4
  Eliminate x   R2 - 3R1   R2:        -y = -2
  Divide        R2 / -1    R2:         y =  2
  Substitute y  R1 - 5R2   R1:  2x       = -8
  Divide        R1 / 2     R1:   x       = -4

  Answer: x = -4, y = 2
  5 operations: 1 scaling, 1 elimination, 2 divisions, 1 substitution

  Check with x = -4, y = 2
    R1:  2(-4) + 5(2) = -8 + 10 = 2
    R2:  3(-4) + 7(2) = -12 + 14 = 2

Problem 2 (free)

  Given                  R1:   x + 4y = -6
                         R2:  -x - 4y =  6
  Eliminate x  R2 + R1   R2:        0 =  0

  Answer: x = -6 - 4y, y is free
  1 operation: 1 elimination

  Check with x = -10, y = 1
    R1:  (-10) + 4(1) = -10 + 4 = -6
    R2:  -(-10) - 4(1) = 10 - 4 = 6

Problem 3 (contradiction)

  Given                  R1:   x - y =  8
                         R2:  -x + y = -3
  Eliminate x  R2 + R1   R2:       0 =  5

  Answer: no solution, since 0 = 5 is false
  1 operation: 1 elimination
END

expect_pages --size 5 --sheets 1 --set=-7 swap+scale+fraction+free <<END
Sheet 1 of set -7, code 494169          Name: __________________________

Solve each system by elimination, and show your working. If it has many
solutions, describe them all. If it has none, show why.

Problem 1

    -x_1 +  x_2 + 2x_3 -  x_4 -  x_5 =  1
    -x_1 + 3x_2        - 2x_4        = -3
    -x_1 + 3x_2               - 2x_5 = -1
     x_1 +  x_2 - 6x_3 +  x_4 + 3x_5 = -5
    -x_1 + 4x_2 - 2x_3 -  x_4        = -4
$form_feed
Key to sheet 1 of set -7, code 494169: 21 operations

Problem 1 (swap+scale+fraction+free)

  Given                       R1:  -x_1 +  x_2 +  2x_3 -  x_4 -  x_5 =   1
                              R2:  -x_1 + 3x_2         - 2x_4        =  -3
                              R3:  -x_1 + 3x_2                - 2x_5 =  -1
                              R4:   x_1 +  x_2 -  6x_3 +  x_4 + 3x_5 =  -5
                              R5:  -x_1 + 4x_2 -  2x_3 -  x_4        =  -4
  Eliminate x_1   R2 - R1     R2:         2x_2 -  2x_3 -  x_4 +  x_5 =  -4
  Eliminate x_1   R3 - R1     R3:         2x_2 -  2x_3 +  x_4 -  x_5 =  -2
  Eliminate x_1   R4 + R1     R4:         2x_2 -  4x_3        + 2x_5 =  -4
  Eliminate x_1   R5 - R1     R5:         3x_2 -  4x_3        +  x_5 =  -5
  Eliminate x_2   R3 - R2     R3:                        2x_4 - 2x_5 =   2
  Eliminate x_2   R4 - R2     R4:                -2x_3 +  x_4 +  x_5 =   0
  Scale           2R5         R5:         6x_2 -  8x_3        + 2x_5 = -10
  Eliminate x_2   R5 - 3R2    R5:                -2x_3 + 3x_4 -  x_5 =   2
  Swap            R3 <-> R4   R3:                -2x_3 +  x_4 +  x_5 =   0
                              R4:                        2x_4 - 2x_5 =   2
  Eliminate x_3   R5 - R3     R5:                        2x_4 - 2x_5 =   2
  Eliminate x_4   R5 - R4     R5:                                  0 =   0
  Divide          R4 / 2      R4:                         x_4 -  x_5 =   1
  Substitute x_4  R3 - R4     R3:                -2x_3        + 2x_5 =  -1
  Substitute x_4  R2 + R4     R2:         2x_2 -  2x_3               =  -3
  Substitute x_4  R1 + R4     R1:  -x_1 +  x_2 +  2x_3        - 2x_5 =   2
  Divide          R3 / -2     R3:                  x_3        -  x_5 = 1/2
  Substitute x_3  R2 + 2R3    R2:         2x_2                - 2x_5 =  -2
  Substitute x_3  R1 - 2R3    R1:  -x_1 +  x_2                       =   1
  Divide          R2 / 2      R2:          x_2                -  x_5 =  -1
  Substitute x_2  R1 - R2     R1:  -x_1                       +  x_5 =   2
  Divide          R1 / -1     R1:   x_1                       -  x_5 =  -2

  Answer: x_1 = -2 + x_5, x_2 = -1 + x_5, x_3 = 1/2 + x_5, x_4 = 1 + x_5, x_5 is free
  21 operations: 1 swap, 1 scaling, 9 eliminations, 4 divisions, 6 substitutions
END
