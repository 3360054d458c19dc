# Notes

## Open questions
SPEC.md leaves these open. Each is followed by what the program does today.

- **Which method is taught?** Gaussian elimination with back substitution, dividing last. README.md
  spells it out. A class that makes each leading coefficient 1 first would meet other numbers.
- **When is a fraction unavoidable?** When it's in the answer, so that no way of working gets round
  it. Any other fraction makes the working ugly. So a contradiction, which has no answer, can't
  also teach a fraction.
- **What is equally hard?** The same lessons, and the same number of each kind of operation.
- **Which numbers do the limits cover?** Coefficients, constants, multipliers, divisors, and the
  products that a student works out before subtracting. A fraction's size is that of its numerator,
  in lowest terms. Labels and counts, such as "Sheet 30" and "8 operations", aren't covered.

## Rules that must always hold
1. No number in a worked key is over my limit on size or on denominators.
2. Every key is right: its answer is the answer to the problem on the sheet.
3. Each problem teaches the lessons that I asked for, and springs no others on my students.
4. No student gets a harder sheet than another, and the count on a key is the true count.
5. No problem appears twice in a set, even with its equations reordered or scaled.
6. I get the whole set that I asked for, or I'm told why not and get none of it.
