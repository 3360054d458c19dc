# Notes

## Open questions
None.

## Rules that must always hold
1. No number in a worked key is over my limit on size or on denominators.
2. Every key is right: its answer is the answer to the problem on the sheet.
3. Each problem teaches the lessons that I asked for, and springs no others on my students.
4. No student gets a harder sheet than another, and the count on a key is the true count.
5. No problem appears twice in a set, even with its equations reordered or scaled.
6. I get the whole set that I asked for, or I'm told why not and get none of it.
7. No sheet states the value of an unknown, or of its negative.
8. A sheet and its key carry the same code, whether they're printed together or apart, and it's the
   code of the problems on that sheet.
9. A student who takes the equations and unknowns as given can't dodge any scaling on a sheet's key.
   Just before it, neither of the two coefficients divides the other, and neither row has a factor
   common to all its numbers, constant included. At size 2, neither of y's coefficients divides the
   other either. Above size 2, another order of the equations or of the unknowns may avoid one.
10. Whatever `--work` prints is right, and within my limits.
11. Any problem copied from a sheet into `--work`, with the same limits and the same choice of
    `--check`, gets the working, answer, count and check that its key has.
12. Every check puts the key's own answer into the equations that the student was given, and its
    arithmetic is right.
13. With `--check`, every problem that has an answer gets a check of every equation.
14. A retest made as README.md says shares no problem with the first test.
15. An answer or a check names exactly the unknowns that are in the given equations, unless there's
    no solution.

## Other rules
- A fraction is unavoidable when it's in the answer. So a contradiction, which has no answer, can't
  also teach a fraction.
- Equally hard means the same lessons, and the same count of each operation. The size of the numbers
  isn't matched.
- The limits cover coefficients, constants, multipliers, divisors, a scaling's factor and row, and
  the products that a student works out before subtracting, all in lowest terms. A fraction's size
  is that of its numerator. Labels, counts and codes, such as "Sheet 30" and "8 operations", aren't
  covered.
- With `--check`, the limits also cover a check's values and products, but not the running totals
  on the way to them, which aren't printed. A problem whose check passes a limit is discarded, or
  refused by `--work`. If none is discarded, a set has the same problems as without `--check`.
- A sheet's instruction asks for a check even if all its problems are contradictions.
- A check doesn't pad its labels, so `R9:` and `R10:` start in the same column.
- The number of operations depends only on the size and the lessons, so it's the same in every set.
  Every elimination and substitution is needed, but for the one that each swap saves. Back
  substitution divides every row but one, or its only row if that holds the fraction. With `scale`,
  it divides every row that has an unknown.
- A count lists swaps, scalings, eliminations, divisions and substitutions, in that order. A key's
  label lists `swap`, `scale`, `fraction`, `free` and `contradiction`, in that order.
- A swap is between neighboring rows that both still have unknowns. It involves the first row only
  when there's no room for it lower down, as at size 2, or at size 3 with `free` or `contradiction`.
- Each `swap`, `free` and `contradiction` needs a row, and the size has to be at least one more.
- A problem has room for as many scalings as it has eliminations, less one for each `free`. A
  refusal gives the least size that has room for all of the problem's lessons.
- On a sheet, the free variables are the last unknowns, and their coefficients in the answer are
  whole. No constant or free variable's coefficient in an answer is 0.
- A sheet may show how an unknown depends on the free ones, as `x + 2y = 3` does.
- A fraction is only ever multiplied by a multiple of its denominator.
- No sheet gives a shortcut away. No equation has a single unknown, except the first when there's a
  swap at every turn, since swaps between neighbors force that. Its coefficient is then neither 1
  nor -1. No two left sides are in proportion, unless they all have to be, and then no two are the
  same.
- With `swap+fraction` at size 2, the fraction is always y, since its row takes the only division.
- Problems that share only an answer, or have their unknowns in another order, aren't duplicates.
- The problems are in the same order on every sheet, and a sheet never names their lessons.
- Asking for more sheets, with the rest unchanged, leaves the earlier ones as they were.
- The limits are ceilings and not targets. Answers and multipliers stay within 8, until a hundred
  drafts in a row fail.
- The search is random, and spends a fixed effort on each problem, so giving up doesn't show that no
  problem exists. With the default limits it reaches about size 25, or about 6 if nearly every
  unknown is free, and a little less with `--check`. Above size 368, that effort wouldn't cover a
  single try, so it says so at once.
- At the default limits and sizes 2 to 4, one `scale`, alone or with any one other lesson that
  there's room for, fills 30 sheets within ten seconds, with or without `--check`.
- When it gives up, it advises only changes that it would accept. Asking for just the sheets that
  it filled always works, but the other changes may not be enough.
- A sheet's code depends only on its problems. Start with 1, and take each problem's equations from
  the top: the coefficients from left to right, with 0 for a missing unknown, and then the constant.
  For each number, multiply the code by 101, add the number, and keep the remainder on dividing by
  999983, from 0 to 999982. It's written as six digits.
- The text before `Name:` is padded to 40 characters, and always ends with at least one space.
- Unknowns are x, y, z and w, or x_1, x_2 and so on above size 4.
- `--work` accepts `1x`, `0x`, a leading `+` and tabs, though no sheet has them. A left side whose
  coefficients are all 0 has no unknown, and is refused. So is a space inside a number or a name.
- The number of equations settles which unknowns may be typed, and the working keeps a column for
  each of them, even one that no equation has.
- `--work` names every line that's at fault, unless there are fewer than two equations.
- `--work` reports the first fraction or limit that the working meets, so raising that limit may
  only uncover another obstacle. A typed number that no limit admits is reported before those,
  but after any line at fault.
- With `--work`, the other options still need valid values, so `--size 1` exits with 2.
- An answer leaves out a constant of 0 before a free variable, as in `x = -2y`. A working with no
  steps has the count "0 operations".
