# Reviews

## 2027-01-07, at afd6cf9, after `--check`
One small bug. No key, check, count or code that I saw was wrong, and nothing panicked.

### Bug: the README's retest can repeat problems from the first test
README.md says: "For a retest that shares none, ask for twice the sheets of the same set, with the
same lessons, size and limits, and use the second half." These two requests follow that:

    tmp/main --check --print sheets plain
    tmp/main --sheets 60 --print sheets plain

- **Right answer:** sheets 31 to 60 of the second share no problem with the first, as promised. The
  advice lists what to keep the same, and `--check` isn't in the list.
- **What it did:** 10 of those 30 sheets repeat a sheet of the first test, with no warning. Sheet 37
  is the first test's sheet 13, and both have the code 698154.

It also happens when only the retest has `--check`. With `--size 2 scale scale scale+fraction`, the
retest's sheet 54 has a problem from the first test's sheet 17. When both requests had `--check`, or
neither did, I saw no repeat.

### For the owner to decide
README.md or NOTES.md allows each of these, so they aren't bugs, but each could catch a teacher out.
1. **`--check` can't add checks to sheets that are already handed out.** None of the 30 default
   `plain` sheets keeps its problem when `--check` is added, and only the codes show that. And
   `--work --check` refuses 18 of the original 30 until `--max-number` is raised. This is the open
   question in NOTES.md.
2. **Adding up a check can pass the limit.** At the default limit of 20, `--check plain` has
   `8 + 18 - 12 = 14` on the key to sheet 6, which passes through 26. `--size 4 --check free`
   reaches -34.
3. **With generous limits, equally hard sheets have very unequal numbers.** With
   `--max-number 1000 scale+scale+scale`, the largest number in a row is 30 on the key to sheet 15,
   and 565 on the key to sheet 22.
4. **`--work` adds an unknown that wasn't typed.** `x + y = 3`, `x - y = 1` and `2x + y = 5` get
   "x = 2, y = 1, z is free", and a check with z = 1, since three equations mean three unknowns.
5. **`--work` refuses some easy problems at any limits.** `x + y = 1` and `x - y = 0` exit with 1,
   since substituting y = 1/2 needs another fraction.
6. **Raising `--max-number`, as advised, doesn't always help.** At size 4, six `scale`s with
   `contradiction` fill no sheet even at the largest limit. And `--work` gives that advice for a
   20-digit number, which no limit admits.

### What I tried
I wrote a separate solver in exact fractions, and compared each step, answer, count, check and code
with it. It also tested the limits, lessons, scalings and duplicates.
- Every mix of lessons that there's room for at sizes 2 to 4, with and without `--check`, at limits
  from the defaults to the largest. Three problems from each set were copied into `--work`.
- 600 random requests with up to four problems, sizes up to 12 and limits down to 2. Where one gave
  up, asking for the sheets that it had filled always worked. Sheets and keys printed apart matched.
- 30,000 random `--work` problems, with missing unknowns, dependent rows and numbers near 2^63. Each
  got the right working, or was refused for a fraction or limit that it really meets.
- Odd input: a byte order mark, CRLF, tabs, a Unicode minus, bytes that aren't UTF-8, leading zeros,
  a sheet piped into `--work`, a closed input or output, and a full disk.
- NOTES.md's promise that one `scale` fills 30 sheets at sizes 2 to 4 held for 30 sets. In 100,000
  sheets, 4,904 pairs shared a code, which is about one pair in a million.
- The largest size, 368, took 10 s and 4.5 GB for one sheet with `--check` and a limit of a million.
  Using up the size 2 `scale` problems with `--check` gave up after 855 sheets and 17 s.
