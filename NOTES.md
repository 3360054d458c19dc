# Notes

## Rules that must always hold
1. No number in a key, or in what `--work` prints, is over my limit on size or on denominators.
2. Every key is right, and so is whatever `--work` prints: its answer is the answer to the problem.
   Unless there's no solution, it names exactly the unknowns that are in the given equations.
3. With `--check`, every problem that has an answer gets a check. It puts the key's own answer, with
   the same unknowns, into every equation that the student was given, and its arithmetic is right.
4. Each problem teaches the lessons that I asked for, and springs no others on my students. One who
   takes the equations and unknowns as given can't dodge a scaling, in the sense that README.md
   gives. Above size 2, another order of the equations or of the unknowns may avoid one.
5. No student gets a harder sheet than another, and the count on a key is the true count.
6. No problem appears twice in a set, even with its equations reordered or scaled, and a retest made
   as README.md says shares no problem with the first test.
7. I get the whole set that I asked for, or I'm told why not and get none of it.
8. A sheet gives nothing away. It never names its lessons, or states the value of an unknown or of
   its negative, though it may show how an unknown depends on the free ones, as `x + 2y = 3` does.
   No equation has a single unknown, except the first when there's a swap at every turn. No two left
   sides are the same, and no two are in proportion unless they all have to be.
9. A sheet and its key carry the same code, whether they're printed together or apart, and it's the
   code of the problems on that sheet.
10. Any problem copied from a sheet into `--work`, with the same limits and the same choice of
    `--check`, gets the working, answer, count and check that its key has.

## Other rules
### Problems
- Equally hard means the same lessons, and the same count of each operation. The size of the numbers
  isn't matched. The counts depend only on the size and the lessons: every elimination and
  substitution is needed, but for the one that each swap saves. Back substitution divides every row
  but one, or its only row if that holds the fraction. With `scale`, it divides every row that has
  an unknown.
- Each `swap`, `free` and `contradiction` needs a row, and the size has to be at least one more. A
  problem has room for as many scalings as it has eliminations, less one for each `free`. A refusal
  gives the least size that has room for all of the problem's lessons.
- A swap is between neighboring rows that both still have unknowns. It involves the first row only
  when there's no room for it lower down, as at size 2, or at size 3 with `free` or `contradiction`.
- On a sheet, the free variables are the last unknowns, and their coefficients in the answer are
  whole. No constant or free variable's coefficient in an answer is 0.
- A fraction is only ever multiplied by a multiple of its denominator, except in a check from
  `--work`. With `swap+fraction` at size 2, the fraction is always y.
- Problems that share only an answer, or have their unknowns in another order, aren't duplicates.

### Limits and the search
- The limits cover coefficients, constants, multipliers, divisors, and a scaling's factor and row. A
  fraction's size is that of its numerator. Labels, counts and codes aren't covered.
- The limits are ceilings and not targets. Answers and multipliers stay within 8, until a hundred
  drafts in a row fail.
- The search is random, and spends a fixed effort on each problem, so giving up doesn't show that no
  problem exists. With the default limits it reaches about size 25, or about 6 if nearly every
  unknown is free, and a little less with `--check`. Above size 368, it gives up at once.
- At the default limits and sizes 2 to 4, one `scale`, alone or with any one other lesson that
  there's room for, fills 30 sheets within ten seconds, with or without `--check`.
- When it gives up, it advises only changes that it would accept. Asking for just the sheets that
  it filled always works, but the other changes may not be enough.

### Pages
- The problems are in the same order on every sheet.
- The text before `Name:` is padded to 40 characters, and always ends with at least one space.
- To work out a sheet's code, start with 1, and take each problem's equations from the top: the
  coefficients from left to right, with 0 for a missing unknown, and then the constant. For each
  number, multiply the code by 101, add the number, and keep the remainder on dividing by 999983,
  from 0 to 999982.
- A count lists swaps, scalings, eliminations, divisions and substitutions, in that order, or is
  just "0 operations". A key's label lists `swap`, `scale`, `fraction`, `free` and `contradiction`,
  in that order.
- An answer leaves out a constant of 0 before a free variable, as in `x = -2y`.
- With `--check`, a sheet asks for a check even if all its problems are contradictions. A check adds
  nothing to any count, and takes the equations from before any swap or scaling. An equation with
  one term skips the products, as in `2(3) = 6`. Labels aren't padded, so `R9:` and `R10:` start in
  the same column.

### `--work`
- Blank lines are skipped, spaces are optional, and terms may come in any order, with each unknown
  once at most. It accepts `1x`, `0x`, a leading `+` and tabs. It refuses a left side whose
  coefficients are all 0, and a space inside a number or a name.
- It names every line that's at fault, counting blank ones, unless there are fewer than two
  equations. A lesson exits with 2, and so does an invalid value of any option, such as `--size 1`.
- The rules on lessons and on giving nothing away don't apply, and any unknown may be free. The
  working keeps a column for an unknown that no equation has, or that's typed only as `0z`, though
  the answer and the check leave it out.
- It reports the first fraction or limit that the working meets, so raising that limit may only
  uncover another obstacle. A typed number further from 0 than 9223372036854775807 is reported
  before those, but after any line at fault. It's "beyond the largest --max-number", and exits
  with 1.
