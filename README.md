# worksheets

Prints different but equally hard sheets of simultaneous equations, with a worked key to each. It
builds every problem backward from its answer, solves it as a student would, and discards it if the
working gets ugly.

## Running it
Build it with `stet build`, which writes tmp/main.

    tmp/main plain swap fraction free contradiction
    tmp/main --size 4 --max-number 12 --sheets 25 swap+fraction swap+free
    tmp/main --set 2 --print sheets swap fraction > sheets.txt
    tmp/main --set 2 --print keys swap fraction > keys.txt

Each word is one problem on every sheet, and names its lessons. Join lessons with `+`, and repeat
`swap` or `free` for more than one.

| Lesson | What the student meets |
|-|-|
| `plain` | One answer in whole numbers, and no surprises |
| `swap` | A zero where the next unknown should be, so two rows have to change places |
| `fraction` | One fraction, which is in the answer, so there's no way round it |
| `free` | An equation that turns into 0 = 0, which leaves a free variable |
| `contradiction` | An equation that turns into something like 0 = 2. Only swaps can go with this |

| Option | Default | Meaning |
|-|-|-|
| `--size N` | 3 | Equations and unknowns in each problem |
| `--sheets N` | 30 | How many sheets |
| `--max-number N` | 20 | No number in a working is further from 0 than this |
| `--max-denominator N` | 4 | No denominator is larger than this |
| `--set N` | 1 | The same command always prints the same problems. Change this for others |
| `--print WHAT` | both | `sheets`, `keys` or `both` |

The output is plain text, with a form feed between pages. It exits with 2 if a request makes no
sense, and with 1 if it can't find enough problems. Either way it says why, and prints no sheets.

This is the key from `tmp/main --sheets 1 --print keys swap+fraction`:

    Key to sheet 1 of set 1: 8 operations

    Problem 1 (swap+fraction)

      Given                     R1:  -6x - 3y + 2z =   11
                                R2:   6x + 3y -  z =   -5
                                R3:   6x + 7y - 4z =   -3
      Eliminate x   R2 + R1     R2:              z =    6
      Eliminate x   R3 + R1     R3:        4y - 2z =    8
      Swap          R2 <-> R3   R2:        4y - 2z =    8
                                R3:              z =    6
      Substitute z  R2 + 2R3    R2:        4y      =   20
      Substitute z  R1 - 2R3    R1:  -6x - 3y      =   -1
      Divide        R2 / 4      R2:         y      =    5
      Substitute y  R1 + 3R2    R1:  -6x           =   14
      Divide        R1 / -6     R1:    x           = -7/3

      Answer: x = -7/3, y = 5, z = 6
      8 operations: 1 swap, 2 eliminations, 2 divisions, 3 substitutions

## The taught method
1. Take the unknowns from left to right, starting at the top row. If that row lacks the unknown,
   **swap** it with the first row below that has it. If none has it, the unknown is free.
2. **Eliminate** the unknown from each row below, by subtracting a multiple of this row, and move
   down a row. Stop at once at a contradiction.
3. From the bottom up, **divide** each row by its first coefficient, unless that's 1, and
   **substitute** its unknown into each row above, by subtracting a multiple.

Each of those four counts as one operation. A working is ugly if it passes a limit, or has any
fraction but the one that was asked for.

## What's proved, checked and tested
**Proved:** the equations that a working ends with have exactly the same solutions, among whole
numbers and fractions, as its problem.

**Checked on every problem,** with a proof that no set gets past these checks:
- Every number in a working is within the limits, including products that the key doesn't print.
- Each problem has exactly its requested lessons, and takes as many steps as the same problem on
  every other sheet.
- No two problems have the same fingerprint, which is their equations in lowest terms, sorted.
- The set has every sheet and problem that was asked for.

**Only tested:** that the solver follows the method above and records what it did, that lessons are
recognized correctly, that fingerprints match exactly for reordered or scaled problems, that the
search finds problems, and that the command line is read and the pages are printed faithfully.
test/audit.py reads the printed pages, works every problem again with its own solver, and tests
them against all of these rules.
