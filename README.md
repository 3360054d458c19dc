# worksheets

This command is for a teacher who wants each student to have a different sheet of simultaneous
equations, with no sheet harder than another. You choose what each problem should teach, and it
prints the sheets and a worked key to each. It keeps the arithmetic small by building every problem
backward from its answer, solving it as a student would, and discarding it if the working gets ugly.

## Printing a class's sheets and keys
Build the command with `stet build`, which writes tmp/main. These two lines then make 30 sheets and
their keys, as plain text with a form feed between pages:

    tmp/main --print sheets swap+fraction > sheets.txt
    tmp/main --print keys swap+fraction > keys.txt

Each sheet has one problem, which needs a row swap and has a fraction in its answer. This is the
first key, whose "Given" rows are the problem on the first sheet:

    Key to sheet 1 of set 1, code 971225: 8 operations

    Problem 1 (swap+fraction)

      Given                     R1:  -6x - 3y + 2z =   11
                                R2:   6x + 3y -  z =   -5
                                R3:   6x + 7y - 4z =   -3
      Eliminate x   R2 + R1     R2:              z =    6
      Eliminate x   R3 + R1     R3:        4y - 2z =    8
      Swap          R2 <-> R3   R2:        4y - 2z =    8
                                R3:              z =    6
      Substitute z  R2 + 2R3    R2:        4y      =   20
      Substitute z  R1 - 2R3    R1:  -6x - 3y      =   -1
      Divide        R2 / 4      R2:         y      =    5
      Substitute y  R1 + 3R2    R1:  -6x           =   14
      Divide        R1 / -6     R1:    x           = -7/3

      Answer: x = -7/3, y = 5, z = 6
      8 operations: 1 swap, 2 eliminations, 2 divisions, 3 substitutions

Each word after the options is one problem on every sheet, and names its lessons. Join lessons with
`+`, and repeat `swap`, `scale` or `free` for more than one. This puts three problems on each sheet:

    tmp/main --size 4 --max-number 12 --sheets 25 plain swap+fraction swap+free

| Lesson | What the student meets |
|-|-|
| `plain` | One answer in whole numbers, and no surprises |
| `swap` | A zero where the next unknown should be, so two rows have to change places |
| `scale` | Two equations that both need multiplying, as `2x + 3y = 12` and `3x + 2y = 13` do |
| `fraction` | One fraction, which is in the answer, so there's no way round it |
| `free` | An equation that turns into 0 = 0, which leaves a free variable |
| `contradiction` | An equation that turns into something like 0 = 2. Only `swap` and `scale` can go with this |

| Option | Default | Meaning |
|-|-|-|
| `--size N` | 3 | Equations and unknowns in each problem |
| `--sheets N` | 30 | How many sheets |
| `--max-number N` | 20 | No number in a working or a check is further from 0 than this |
| `--max-denominator N` | 4 | No denominator is larger than this |
| `--set N` | 1 | The same command always prints the same problems. Change this for another set |
| `--print WHAT` | both | `sheets`, `keys` or `both` |

The command exits with 2 if a request makes no sense, and with 1 if it can't find enough problems.
Either way it says why, and prints no sheets. It exits with 3 if it couldn't write all the pages.

## Having students check their answers
With `--check`, each sheet asks the student to check any answer in each of the given equations.

    tmp/main --check --size 2 plain

Each problem on a key then ends with that check, as this one does for `x + 2y = 16` and
`-x + y = -4`. A free variable is taken as 1, and a contradiction has no answer to check.

    Check with x = 8, y = 4
      R1:  (8) + 2(4) = 8 + 8 = 16
      R2:  -(8) + (4) = -8 + 4 = -4

Your limits cover a check's values and products, but not its running totals, so `8 + 18 - 12` is
allowed at a limit of 20. A problem whose check would pass a limit is left off the sheets. That's
the only way in which `--check` changes the problems, but it usually happens, so use `--check` for
both the sheets and the keys.

## Working your own problem
`--work` reads one problem from standard input, and prints its working as a key would:

    printf '2x + 3y = 12\n3x + 2y = 13\n' | tmp/main --work --max-number 36

The limit has to be 36 here, because the student works out 3R1, which is `6x + 9y = 36`.

    Given                    R1:  2x +  3y =  12
                             R2:  3x +  2y =  13
    Scale         2R2        R2:  6x +  4y =  26
    Eliminate x   R2 - 3R1   R2:       -5y = -10
    Divide        R2 / -5    R2:         y =   2
    Substitute y  R1 - 3R2   R1:  2x       =   6
    Divide        R1 / 2     R1:   x       =   3

    Answer: x = 3, y = 2
    5 operations: 1 scaling, 1 elimination, 2 divisions, 1 substitution

Type at least two equations, one on each line, with whole numbers, at least one unknown on the left
and one number on the right. As on a sheet, the unknowns are x, y, z and w, as many as there are
equations, or x_1, x_2 and so on if there are more than four. If a line can't be read, the command
names it and exits with 2.

Only the two limits and `--check` affect `--work`, and it takes no lesson. A fraction may appear in
the working only as the constant that a division leaves. If the working needs another, or if it or
its check passes a limit, the command prints no working, says which, and exits with 1. So to get a
sheet's key from `--work`, use the same limits and the same choice of `--check`.

## Codes, sets and retests
**Compare the codes before marking.** A sheet and its key have the same six-digit code in their
headings. If the codes differ, the key is for other problems. When you print the sheets and the keys
separately, change nothing but `--print`, since other limits or lessons can give other problems. Two
different sheets can share a code by chance, about once in a million.

**Give each new assignment its own `--set`.** Different requests with the same set often share
problems: `plain swap` and `plain fraction` share 6 of 60. Two sets may still share some, and at
size 2 they can share many. Sets 1 and 2 of `--size 2 scale scale scale scale` share 37 of 120,
counting those whose equations are only reordered or scaled.

**For a retest that shares no problem with the first test,** repeat the first command with nothing
changed but `--sheets`. Asking for more sheets leaves the earlier ones as they were, so ask for
twice as many, and use the second half. Any other change, even to `--check` or to the order of the
lessons, can bring problems back. Here the first command prints the test, and sheets 31 to 60 of the
second are the retest:

    tmp/main --set 3 --check --sheets 30 plain swap
    tmp/main --set 3 --check --sheets 60 plain swap

## The taught method
1. Take the unknowns from left to right, starting at the top row. If that row lacks the unknown,
   **swap** it with the first row below that has it. If none has it, the unknown is free.
2. **Eliminate** the unknown from each row below, by subtracting a multiple of this row, and move
   down a row. If a multiplier wouldn't be whole, first **scale** the lower row by the least
   positive whole number that makes it whole. Stop at once at a contradiction.
3. From the bottom up, **divide** each row by its first coefficient, unless that's 1, and
   **substitute** its unknown into each row above, by subtracting a multiple.

Each of those five counts as one operation. A working is ugly if it passes a limit, or has any
fraction but the one that was asked for. The limits cover products too, in lowest terms, so they
assume that the student cancels before multiplying: 4 × 7/4 counts as 7, and not as 28/4.

A student who takes the equations and unknowns as given can't dodge a scaling on a sheet. Just
before it, neither of the two coefficients divides the other, and neither row has a factor common to
all its numbers, constant included. At size 2, neither of y's coefficients divides the other either.
Above size 2, another order of the equations or of the unknowns may avoid a scaling.

## What's proved and what's only tested
The compiler proves these things for every request:
- Every working, on a key or from `--work`, follows the taught method with true arithmetic and a
  true count. It ends at a contradiction or with its rows solved, and those rows have exactly the
  solutions of the problem.
- With `--check`, each printed problem that has a solution gets a check, and no other does. The
  check puts the key's own answer into every given equation, and its arithmetic is true.
- `--work` works the problem that it read. Given a sheet's problem and limits, its working has the
  same steps and answer as the key's.
- A sheet's heading and its key's both have the code of the problems that were made for that sheet.

Other rules are checked on every problem, which is discarded or refused if it fails. It's proved
that this is enough to make these true of whatever is printed:
- Every number in a working, and every value and product in a check, is within your limits.
- A set has all the sheets and problems that you asked for, at the size that you asked for.
- A sheet's problem has just the swaps and scalings that you asked for, and each is forced when the
  taught method reaches it. A `contradiction` has no solution, a problem with `free` has that many
  free unknowns, and any other has exactly one solution. A problem that can be solved has a solution
  in whole numbers unless you asked for a `fraction`, and then it has none.
- A problem takes as many operations of each kind as the same problem on every other sheet.
- No problem is another from the same request with its equations reordered or scaled.
- No equation on a sheet states a value, as `y = 3` or `-y = 3` would. None has a single unknown,
  and no two left sides are in proportion, apart from the cases that NOTES.md lists.

Everything else is only tested, including these:
- Reading what you type and writing the pages aren't proved, so neither are the words of an answer
  or a complaint.
- It isn't proved that the search finds problems, or that `--work` refuses only what it has to. A
  command that always gave up would satisfy the proofs.
- It isn't proved that separate runs agree. Printing keys apart from sheets, making a retest and
  getting a key's check from `--work` all rely on that.
- It isn't proved that fractions are in lowest terms, or that a sheet's working has no second one.

`stet prove --list-claims` prints the exact claims, and `stet test --scripts` runs the tests. Among
those, test/audit_sheets.py and test/audit_work.py mark the printed pages with a solver of their
own, and test/readme.py runs the examples above. NOTES.md has the finer rules.
