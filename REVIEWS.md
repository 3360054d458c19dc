# Reviews

## 2027-01-07, at afd6cf9, after `--check`
One small bug. No key, check, count or code that I saw was wrong, and nothing panicked.

### Bug: the README's retest can repeat problems from the first test
README.md says: "For a retest that shares none, ask for twice the sheets of the same set, with the
same lessons, size and limits, and use the second half." These two requests follow that:

    tmp/main --check --print sheets plain
    tmp/main --sheets 60 --print sheets plain

- **Right answer:** sheets 31 to 60 of the second share no problem with the first, as promised. The
  advice lists what to keep the same, and `--check` isn't in the list.
- **What it did:** 10 of those 30 sheets repeat a sheet of the first test, with no warning. Sheet 37
  is the first test's sheet 13, and both have the code 698154.

It also happens when only the retest has `--check`. With `--size 2 scale scale scale+fraction`, the
retest's sheet 54 has a problem from the first test's sheet 17. When both requests had `--check`, or
neither did, I saw no repeat.

### For the owner to decide
README.md or NOTES.md allows each of these, so they aren't bugs, but each could catch a teacher out.
1. **`--check` can't add checks to sheets that are already handed out.** None of the 30 default
   `plain` sheets keeps its problem when `--check` is added, and only the codes show that. And
   `--work --check` refuses 18 of the original 30 until `--max-number` is raised. This is the open
   question in NOTES.md.
2. **Adding up a check can pass the limit.** At the default limit of 20, `--check plain` has
   `8 + 18 - 12 = 14` on the key to sheet 6, which passes through 26. `--size 4 --check free`
   reaches -34.
3. **With generous limits, equally hard sheets have very unequal numbers.** With
   `--max-number 1000 scale+scale+scale`, the largest number in a row is 30 on the key to sheet 15,
   and 565 on the key to sheet 22.
4. **`--work` adds an unknown that wasn't typed.** `x + y = 3`, `x - y = 1` and `2x + y = 5` get
   "x = 2, y = 1, z is free", and a check with z = 1, since three equations mean three unknowns.
5. **`--work` refuses some easy problems at any limits.** `x + y = 1` and `x - y = 0` exit with 1,
   since substituting y = 1/2 needs another fraction.
6. **Raising `--max-number`, as advised, doesn't always help.** At size 4, six `scale`s with
   `contradiction` fill no sheet even at the largest limit. And `--work` gives that advice for a
   20-digit number, which no limit admits.

### What I tried
I wrote a separate solver in exact fractions, and compared each step, answer, count, check and code
with it. It also tested the limits, lessons, scalings and duplicates.
- Every mix of lessons that there's room for at sizes 2 to 4, with and without `--check`, at limits
  from the defaults to the largest. Three problems from each set were copied into `--work`.
- 600 random requests with up to four problems, sizes up to 12 and limits down to 2. Where one gave
  up, asking for the sheets that it had filled always worked. Sheets and keys printed apart matched.
- 30,000 random `--work` problems, with missing unknowns, dependent rows and numbers near 2^63. Each
  got the right working, or was refused for a fraction or limit that it really meets.
- Odd input: a byte order mark, CRLF, tabs, a Unicode minus, bytes that aren't UTF-8, leading zeros,
  a sheet piped into `--work`, a closed input or output, and a full disk.
- NOTES.md's promise that one `scale` fills 30 sheets at sizes 2 to 4 held for 30 sets. In 100,000
  sheets, 4,904 pairs shared a code, which is about one pair in a million.
- The largest size, 368, took 10 s and 4.5 GB for one sheet with `--check` and a limit of a million.
  Using up the size 2 `scale` problems with `--check` gave up after 855 sheets and 17 s.

## 2027-01-07, at 1723d46, a second look after `--check`
One small bug, a near relation of the one above, which is still there. I saw no wrong key or check,
and no panic.

### Bug: the README's retest repeats problems if the lessons are listed in another order
These two requests have the same set, lessons, size and limits, as README.md's advice asks, and
neither has `--check`. The retest only puts its two problems the other way round:

    tmp/main --print sheets plain swap
    tmp/main --sheets 60 --print sheets swap plain

- **Right answer:** sheets 31 to 60 of the second share no problem with the first. README.md promises
  "a retest that shares none", and doesn't say that the order has to be kept.
- **What it did:** 13 of the retest's 60 problems, on 7 sheets, are from the first test, with no
  warning. Problem 1 on sheet 31 is problem 2 on the first test's sheet 24: `-x + y - 4z = -19`,
  `-x + y - 3z = -15` and `-x - 2z = -16`.

Of sets 1 to 50, 27 repeat a problem in this way. With the order kept, none does.

### For the owner to decide
The rules allow each of these, so they aren't bugs.
1. **Above size 2, reordering the equations can avoid a scaling.** You accepted this for the order of
   the unknowns, but nothing mentions the order of the equations. Sheet 24 of `scale` is
   `2x + 2y + 3z = 13`, `2x - y + 5z = 6` and `2x + 6z = 10`, and its key takes 10 operations. With
   the first equation moved to the bottom, `--work` takes 8 and no scaling. In 1,000 sheets, some
   order needs no scaling on 66 of `scale`, 142 of `scale+contradiction` and 224 of `--size 4 scale`.
2. **Another `--set` can repeat a third of the problems.** With `--size 2 scale scale scale scale`,
   sets 1 and 2 share 37 of their 120. README.md says that sets "may share some", and `--help` says
   only that "another number gives other problems".
3. **Different requests with the same `--set` share problems,** and the set is 1 unless it's changed.
   `plain swap` shares 6 of its 60 with `plain fraction`, and 23 with `swap plain`. So the keys to one
   week's homework can answer some of the next week's test.
4. **Raising `--max-number` can lose a set that was filled.** At size 4, five `scale`s with
   `contradiction` fill 4 sheets at a limit of 100. At 10000 they fill only 2, and the advice is
   still to raise it.

### What I tried
- Listing every size 2 problem that the rules allow, at limits of 2, 3, 4, 6 and 8, and then using up
  the search. It printed none that wasn't on the list, and found over 99% of each kind but a lone
  `contradiction`. Of those it found 19% to 62%, the fewest at the highest limit. No `scale` problem
  with an answer fits those limits.
- 490 sets at sizes 5 to 14, with mixed lessons, limits and `--check`. NOTES.md's rules on swaps, free
  unknowns, fractions and divisions held, and each check added up. All 1,470 problems, copied into
  `--work`, gave their key's text.
- Full worksheets, of ten problems at size 2 or six at size 3, and single problems up to size 25. All
  filled 30 sheets within a second, but for six of `scale+scale+scale+contradiction`, which took 20 s.
- Odd command lines: negative and extreme numbers, repeated and misspelled options, and misjoined
  lessons. For `--work`, textbook forms such as `y = 2x + 1`, decimals, capitals and trailing commas,
  which were all refused by line. README.md's examples all run, and its two workings match.
- Input from a terminal, input and a reader that each stalled for 100 s, non-blocking pipes, a limit
  on file size, and signals during the search, the reading and the printing.
- Codes at size 2, where sheets are most alike. At worst about three pairs in a million shared one.
