# worksheets

Prints different but equally hard sheets of simultaneous equations, with a worked key to each. It
builds every problem backward from its answer, solves it as a student would, and discards it if the
working gets ugly. It can also work a problem of your own in the same way.

## Running it
Build it with `stet build`, which writes tmp/main.

    tmp/main plain swap fraction free contradiction
    tmp/main --size 4 --max-number 12 --sheets 25 swap+fraction swap+free
    tmp/main --size 2 --max-number 40 scale scale scale+fraction
    tmp/main --check plain fraction free
    tmp/main --set 2 --print sheets swap fraction > sheets.txt
    tmp/main --set 2 --print keys swap fraction > keys.txt

Each word is one problem on every sheet, and names its lessons. Join lessons with `+`, and repeat
`swap`, `scale` or `free` for more than one.

| Lesson | What the student meets |
|-|-|
| `plain` | One answer in whole numbers, and no surprises |
| `swap` | A zero where the next unknown should be, so two rows have to change places |
| `scale` | Two equations that both need multiplying, as `2x + 3y = 12` and `3x + 2y = 13` do |
| `fraction` | One fraction, which is in the answer, so there's no way round it |
| `free` | An equation that turns into 0 = 0, which leaves a free variable |
| `contradiction` | An equation that turns into something like 0 = 2. Only `swap` and `scale` can go with this |

A student who takes the equations and unknowns as given can't dodge a scaling. Just before it,
neither of the two coefficients divides the other, and neither row has a factor common to all its
numbers. At size 2, neither of y's coefficients divides the other either. Above size 2, another
order of the equations or of the unknowns may avoid a scaling.

With `scale`, back substitution divides every row that has an unknown. A problem has room for as
many scalings as it has eliminations, less one for each `free`.

| Option | Default | Meaning |
|-|-|-|
| `--size N` | 3 | Equations and unknowns in each problem |
| `--sheets N` | 30 | How many sheets |
| `--max-number N` | 20 | No number in a working or a check is further from 0 than this |
| `--max-denominator N` | 4 | No denominator is larger than this |
| `--set N` | 1 | The same command always prints the same problems. Change this for another set, which may share some |
| `--print WHAT` | both | `sheets`, `keys` or `both` |
| `--work` | | Work one problem from standard input, and print no sheets |
| `--check` | | Have students check their answers, and put each check on the key |

The output is plain text, with a form feed between pages. It exits with 2 if a request makes no
sense, and with 1 if it can't find enough problems. Either way it says why, and prints no sheets.
It exits with 3 if it couldn't write all the pages.

If you print the sheets and the keys separately, change nothing but `--print`. Other limits or
lessons can give other problems, even with the same `--set`, and so can `--check`.

**Compare the codes before marking.** A sheet and its key have the same six-digit code in their
headings, which depends only on that sheet's problems. If the codes differ, the key is for other
problems. Two different sheets can share a code by chance, about once in a million.

**Give each new assignment its own `--set`.** Different requests with the same set often share
problems: `plain swap` and `plain fraction` share 6 of 60. Two sets may still share some, and at
size 2 they can share many. Sets 1 and 2 of `--size 2 scale scale scale scale` share 37 of 120,
counting those whose equations are only reordered or scaled.

**For a retest that shares no problem with the first test,** repeat the first command with nothing
changed but `--sheets`. Ask for twice as many, and use the second half. Any other change, even to
`--check` or to the order of the lessons, can bring problems back. Here the first command prints the
test, and sheets 31 to 60 of the second are the retest:

    tmp/main --set 3 --check --sheets 30 plain swap
    tmp/main --set 3 --check --sheets 60 plain swap

This is the key from `tmp/main --sheets 1 --print keys swap+fraction`:

    Key to sheet 1 of set 1, code 971225: 8 operations

    Problem 1 (swap+fraction)

      Given                     R1:  -6x - 3y + 2z =   11
                                R2:   6x + 3y -  z =   -5
                                R3:   6x + 7y - 4z =   -3
      Eliminate x   R2 + R1     R2:              z =    6
      Eliminate x   R3 + R1     R3:        4y - 2z =    8
      Swap          R2 <-> R3   R2:        4y - 2z =    8
                                R3:              z =    6
      Substitute z  R2 + 2R3    R2:        4y      =   20
      Substitute z  R1 - 2R3    R1:  -6x - 3y      =   -1
      Divide        R2 / 4      R2:         y      =    5
      Substitute y  R1 + 3R2    R1:  -6x           =   14
      Divide        R1 / -6     R1:    x           = -7/3

      Answer: x = -7/3, y = 5, z = 6
      8 operations: 1 swap, 2 eliminations, 2 divisions, 3 substitutions

## Working your own problem
`--work` reads one problem from standard input, and prints its working, answer and count as a key
would. This is from `printf '2x + 3y = 12\n3x + 2y = 13\n' | tmp/main --work --max-number 36`:

    Given                    R1:  2x +  3y =  12
                             R2:  3x +  2y =  13
    Scale         2R2        R2:  6x +  4y =  26
    Eliminate x   R2 - 3R1   R2:       -5y = -10
    Divide        R2 / -5    R2:         y =   2
    Substitute y  R1 - 3R2   R1:  2x       =   6
    Divide        R1 / 2     R1:   x       =   3

    Answer: x = 3, y = 2
    5 operations: 1 scaling, 1 elimination, 2 divisions, 1 substitution

- Each line is an equation, and blank lines are skipped. Their number, at least 2, is the size.
- Write them as on a sheet of that size: whole numbers, at least one unknown on the left, and one
  number on the right. The unknowns are x, y, z and w, as many as the size, or x_1, x_2 and so on
  above size 4. Spaces are optional, and terms may come in any order, each unknown once at most.
  Anything else exits with 2, and names each line at fault, counting blank ones.
- The two limits apply. The example needs 36 for 3R1, which is `6x + 9y = 36` and isn't printed. The
  other options have no effect, and a lesson exits with 2.
- The rules on lessons and shortcuts don't apply, and any unknown may be free.
- An unknown whose coefficient is 0 in every given equation is left out of the "Answer" and "Check
  with" lines, even if you type it as `0z`. So `x + y = 3`, `x - y = 1` and `2x + y = 5` get
  "x = 2, y = 1". Every other unknown is listed, free or not.
- A fraction may appear only as the constant that a division leaves. If the working needs another,
  or passes a limit, it prints nothing, says which, and exits with 1.
- No limit admits a number further from 0 than 9223372036854775807. If you type one, it says that
  "the working has a number beyond the largest --max-number", and exits with 1.

## Checking answers
With `--check`, each sheet's instruction ends with "Check any answer in each of the given
equations." Each problem on a key, and the one that `--work` prints, gains a check after its count.
This is the one for `2x + y = 7` and `4x - y = 5`:

    Check with x = 2, y = 3
      R1:  2(2) + (3) = 4 + 3 = 7
      R2:  4(2) - (3) = 8 - 3 = 5

- Each free variable is taken as 1, and the other unknowns follow from that.
- There's a line for each given equation, from before any swap or scaling. It has the left side with
  the values put in, then the products in lowest terms, and then their total. An equation with one
  term skips the products, as in `2(3) = 6`. Only with `--work` can a product be a fraction.
- A contradiction has no answer, so it gets no check. A check adds nothing to any count.

**The limits cover a check's values and products,** which can be larger than any number in the
working. A problem whose check would pass a limit is left off the sheets, so `--check` usually gives
other problems than the same request without it. Use it for both the sheets and the keys. For such a
problem, `--work --check` prints nothing, tells you to raise `--max-number`, and exits with 1. So to
get a sheet's key from `--work`, use the same limits and the same choice of `--check`.

## The taught method
1. Take the unknowns from left to right, starting at the top row. If that row lacks the unknown,
   **swap** it with the first row below that has it. If none has it, the unknown is free.
2. **Eliminate** the unknown from each row below, by subtracting a multiple of this row, and move
   down a row. If a multiplier wouldn't be whole, first **scale** the lower row by the least
   positive whole number that makes it whole. Stop at once at a contradiction.
3. From the bottom up, **divide** each row by its first coefficient, unless that's 1, and
   **substitute** its unknown into each row above, by subtracting a multiple.

Each of those five counts as one operation. A working is ugly if it passes a limit, or has any
fraction but the one that was asked for. The limits cover products too, in lowest terms, so they
assume that the student cancels before multiplying: 4 × 7/4 counts as 7, and not as 28/4.

## What's proved, checked and tested
The proofs cover the mathematics of each problem, key and check. Reading what you type and writing
the pages are only tested, apart from the code in the headings. A solution here is one in whole
numbers or fractions, of any size.

**Proved of every page:** A sheet's heading and its key's both have the code of the problems that
were made for that sheet, by the recipe in NOTES.md. Working it out can't overflow, whatever the
numbers.

**Proved of every key, and of every working that `--work` prints:**
- Each step is the one that the method above calls for, and its arithmetic follows from the rows
  before it. A row is scaled only when the multiplier wouldn't be whole, and by the least factor.
- The working ends at a contradiction, or with each row solved for its own unknown in terms of the
  free ones, or reduced to 0 = 0. The "Answer" line lists values only from rows in that form.
- The last rows have exactly the same solutions as the problem.
- The count of each kind of operation is the true count.

**Proved of `--check`, on keys and with `--work`:**
- A problem that's printed gets a check if it has a solution, and not otherwise. Without `--check`,
  no problem gets one.
- A check's values are the key's own answer, with each free variable at 1.
- It covers every given equation, in order. Each product is that equation's coefficient times the
  unknown's value, and the products add up to exactly its constant.
- Its values and products are within your limits. That's checked on every problem, which is
  discarded or refused if it fails. Running totals aren't limited, so `8 + 18 - 12` is allowed at a
  limit of 20.

**Proved of `--work`:**
- It prints a working only for the problem that it read, and only once every number has been checked
  against your limits.
- Any problem from a sheet, worked again with the same limits, gets the same steps and answer as on
  its key. This doesn't cover the check: `--work --check` may refuse a problem from a sheet that was
  made without `--check`.

**Checked on every problem for a sheet,** which is discarded if it fails. It's proved that this is
enough to make all of these true of any set that's printed:
- Every number in a working is within the limits, including products that the key doesn't print.
- A `contradiction` problem has no solution. One with `free` has that many unknowns that can take
  any values, which then settle the rest. Any other problem has exactly one solution.
- A `fraction` problem has no solution in whole numbers. Every other problem does have one, unless
  it's a `contradiction`.
- A working has just the swaps that were asked for. Each is forced, by a row that lacks the next
  unknown but still has others.
- A working has just the scalings that were asked for, and a student can't dodge any of them, as
  defined above. Above size 2, another order of the equations or of the unknowns may avoid one.
- A problem takes as many operations of each kind as the same problem on every other sheet.
- No problem is another from the same request with its equations reordered, scaled or both.
- No equation has a single unknown, and no two left sides are in proportion, apart from the cases
  that NOTES.md lists. That those cases can't be avoided isn't proved.
- No equation states the value of an unknown or of its negative, as `y = 3` or `-y = 3` would. This
  holds for all lessons and sizes.
- The set has every sheet and problem that the options ask for, at the size that they ask for,
  before any page is printed.

**Only tested,** besides the reading and writing:
- That the search finds problems. A command that always gave up would satisfy the proofs, and so
  would one that took different problems for duplicates, or a kind working or check for an ugly one.
- That `--work` refuses a problem only for a fraction or a limit that its working or its check
  really meets, and names that one.
- That a problem from a sheet that was made with `--check` gets its key's check from
  `--work --check`, with the same limits.
- That the "Answer" and "Check with" lines name exactly the unknowns in the given equations.
- That `--check` changes a set's problems only if one of their checks would pass a limit.
- That sheets and keys that are printed by separate runs have the same problems, and so the same
  codes.
- That asking for more sheets leaves the earlier ones as they were. A retest relies on that, and on
  the rule above that one request never repeats a problem.
- That the command accepts each change that it advises when it gives up.
- That a request prints the same problems and workings as in earlier versions, unless one of its
  problems has a swap at every turn (one fewer than the size).
- That fractions are in lowest terms, that a working has no second one, and that the products in a
  sheet's check are whole.
- The other rules in NOTES.md, such as how many operations each lesson takes, how many scalings
  there's room for, where swaps fall and which unknowns are free.

test/audit_sheets.py reads the printed pages, works every problem again with its own solver, and tests
them against the rules for keys and sets above. It also copies problems from sheets into `--work`.
test/audit_work.py marks what `--work` does with random ones. Both do that with `--check` too, and
compare each check with one that they write themselves. test/readme.py runs the commands for a
retest above, and counts the problems that other requests share.

The claims are on `Key` in src/method.stet, `make_sheets` in src/search.stet, `sheet_code` in
src/code.stet, the two pages in src/pages.stet, `request_for` in src/sheet_job.stet, `work_problem`
in src/work_job.stet, and `main`. src/totals.stet says what makes a check right.
`stet prove --list-claims` prints them with their definitions.
