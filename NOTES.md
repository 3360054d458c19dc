# Notes

## Open questions
SPEC.md leaves these open. Each is followed by what the program does today.

- **Which method is taught?** Gaussian elimination with back substitution, dividing last. README.md
  spells it out. A class that makes each leading coefficient 1 first would meet other numbers.
- **When is a fraction unavoidable?** When it's in the answer, so that no way of working gets round
  it. Any other fraction makes the working ugly. So a contradiction, which has no answer, can't
  also teach a fraction.
- **What is equally hard?** The same lessons, and the same number of each kind of operation. The
  size of the numbers isn't matched: in one default set of `plain`, a working's largest number runs
  from 6 to 20. Sheets could be held to a band instead, which would leave fewer problems.
- **May a sheet show part of its answer?** Yes, where the first equation has a single unknown. With
  `swap` at size 2, about half the sheets begin with a line like `y = 3`, and the rest with one like
  `2y = 6`, though the counts are equal. That row could always be one that needs dividing.
- **Which numbers do the limits cover?** Coefficients, constants, multipliers, divisors, and the
  products that a student works out before subtracting. A fraction's size is that of its numerator,
  in lowest terms. Labels and counts, such as "Sheet 30" and "8 operations", aren't covered. Nor
  is a product before it's cancelled, so 4 × 7/4 counts as 7. A student who writes 28/4 passes the
  default limit, which can happen on about one `fraction` sheet in five.
- **May two sets share a problem?** Yes, since duplicates are refused only within one run. It matters
  for a retest with small systems: sets 1 and 2 of `--size 2 free` share 8 of their 30 problems.
- **Should a page say which options made it?** It gives only the sheet and the set. Keys that are
  printed with other limits or lessons have the same headings, but are for other problems. Only
  their "Given" lines show that. A short code on both pages would, without naming the lessons.

## Rules that must always hold
1. No number in a worked key is over my limit on size or on denominators.
2. Every key is right: its answer is the answer to the problem on the sheet.
3. Each problem teaches the lessons that I asked for, and springs no others on my students.
4. No student gets a harder sheet than another, and the count on a key is the true count.
5. No problem appears twice in a set, even with its equations reordered or scaled.
6. I get the whole set that I asked for, or I'm told why not and get none of it.

## Other rules
- The number of operations depends only on the size and the lessons, so it's the same in every set.
  Every elimination and substitution is needed, but for the one that each swap saves. Back
  substitution divides every row but one, or its only row if that holds the fraction.
- A swap is between neighboring rows that both still have unknowns. It involves the first row only
  when there's no room for it lower down, as at size 2, or at size 3 with `free` or `contradiction`.
- Each `swap`, `free` and `contradiction` needs a row, and the size has to be at least one more.
- The free variables are the last unknowns, and their coefficients in the answer are whole. No
  constant or free variable's coefficient in an answer is 0.
- A fraction is only ever multiplied by a multiple of its denominator.
- No sheet gives a shortcut away. No equation has a single unknown, except the first when there's a
  swap at every turn, since swaps between neighbors force that. No two left sides are in
  proportion, unless they all have to be, and then no two are the same.
- Problems that share only an answer, or have their unknowns in another order, aren't duplicates.
- The problems are in the same order on every sheet, and a sheet never names their lessons.
- Asking for more sheets, with the rest unchanged, leaves the earlier ones as they were.
- The limits are ceilings and not targets. Answers and multipliers stay within 8, until a hundred
  drafts in a row fail.
- The search is random, and spends a fixed effort on each problem, so giving up doesn't show that no
  problem exists. With the default limits it reaches about size 25, or about 6 if nearly every
  unknown is free. Above size 368, that effort wouldn't cover a single try, so it says so at once.
- When it gives up, it advises only changes that it would accept. Asking for just the sheets that
  it filled always works, but the other changes may not be enough.
- Unknowns are x, y, z and w, or x_1, x_2 and so on above size 4.
