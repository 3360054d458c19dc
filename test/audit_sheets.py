#!/usr/bin/env python3
"""Marks the sets that the built program prints.

It reads only the printed pages, works each sheet again, and compares that with the key line by
line. It also holds each problem, and each set, to the rules for sheets.
"""
from collections import Counter
from itertools import combinations
from math import gcd

from marker.marking import mark_working
from marker.paper import printed_by, read_pages, read_problem, undisguised
from marker.solver import NO_CHECK, Working, write_check


def mark_scaling(upper, lower, column):
    """Asserts that a student can't dodge a scaling between these rows, as they stand."""
    for at in (0, 1) if len(upper) == 3 else (column,):
        a, b = upper[at], lower[at]
        assert a and b and a % b and b % a, "one coefficient divides the other"
    assert all(gcd(*map(int, row)) == 1 for row in (upper, lower)), "a row has a common factor"


def in_proportion(a, b):
    return all(p * s == q * r for p, q in zip(a, b) for r, s in zip(a, b))


def mark_shortcuts(problem, lessons):
    """Asserts that nothing can be read off a problem before it's worked."""
    words, size = lessons.split("+"), len(problem)
    left_sides = [row[:-1] for row in problem]

    # A swap at every turn carries the first equation to the bottom, so it has only the last unknown.
    unforced = left_sides[1:] if words.count("swap") == size - 1 else left_sides
    assert all(sum(n != 0 for n in side) >= 2 for side in unforced), "an equation has a single unknown"
    assert all([abs(n) for n in side if n] != [1] for side in left_sides), "an equation states a value"

    independent = size - words.count("free") - words.count("contradiction")
    for a, b in combinations(left_sides, 2):
        assert a != b, "two left sides are the same"
        assert independent == 1 or not in_proportion(a, b), "two left sides are in proportion"


def mark_every_order(problem):
    """Asserts that two equations need a scaling, whichever equation or unknown a student takes first."""
    for rows in (problem, problem[::-1]):
        for reordered in (rows, [[y, x, constant] for x, y, constant in rows]):
            assert Working(reordered).scalings, "another order avoids the scaling"


def mark_shape(working, tally, wanted):
    """Asserts the rules in NOTES.md that make a working the same shape in every set."""
    size = len(working.rows)
    rank = size - wanted["free"] - wanted["contradiction"]
    expected = Counter(swap=wanted["swap"], scaling=wanted["scale"])
    expected["elimination"] = sum(size - 1 - top for top in range(rank)) - wanted["swap"]
    if not wanted["contradiction"]:
        expected["division"] = rank if wanted["scale"] else rank - 1 or wanted["fraction"]
        expected["substitution"] = sum(range(rank))
        for at, row in enumerate(working.rows[:rank]):
            assert row[at] == 1, "the free variables aren't the last unknowns"
            assert all(row[rank:]), "an answer has a 0"
            assert all(n.denominator == 1 for n in row[:-1]), "a free variable has a fraction"
    assert tally == +expected, "the count doesn't follow from the size and the lessons"

    for raised, lowered in zip(working.lines, working.lines[1:]):
        if raised.purpose == "Swap":
            assert any(lowered.equation[:-1]), "a swap only moves 0 = 0"
            assert lowered.row == raised.row + 1, "a swap isn't between neighbors"
            assert raised.row > 0 or wanted["swap"] == rank - 1, "the first row is swapped needlessly"


def mark_key(key, problem, lessons, max_number, max_denominator, with_checks):
    """Marks one problem's key, and returns its operations by kind."""
    heading, text = key.split("\n\n", 1)
    working = Working(problem)
    check = write_check(working) if with_checks else NO_CHECK
    tally, shown = mark_working(text, working, check)
    assert all(abs(n.numerator) <= max_number and n.denominator <= max_denominator for n in working.numbers + check.numbers)

    wanted = Counter(word for word in lessons.split("+") if word != "plain")
    assert shown + Counter(swap=tally["swap"], scale=tally["scaling"]) == wanted
    assert sum(n.denominator > 1 for n in working.numbers) == wanted["fraction"], "a stray fraction"
    assert sum(n.denominator > 1 for n in check.numbers) <= wanted["fraction"], "a product is a fraction"
    assert sorted(heading.strip(" ()").split("+")) == sorted(lessons.split("+"))
    mark_shape(working, tally, wanted)
    for scaling in working.scalings:
        mark_scaling(*scaling)
    if wanted["scale"] and len(problem) == 2:
        mark_every_order(problem)
    return tally


def mark_copy(question, key, limits):
    """Asserts that a problem that's copied from a sheet into --work gets what its key has."""
    worked = printed_by(f"--work {limits}", question)
    assert worked == key.split("\n\n", 1)[1], "--work differs from the key"


def code_of(numbers):
    """Reads a 1 and then the numbers as digits in base 101, and takes the remainder only at the end."""
    total = sum(n * 101**place for place, n in enumerate(reversed([1, *numbers])))
    return str(total % 999983).zfill(6)


def audit(problems, size, max_number=20, max_denominator=4, sheets=30, with_checks=False):
    limits = f"--max-number {max_number} --max-denominator {max_denominator}" + " --check" * with_checks
    options = f"--size {size} {limits} --sheets {sheets}"
    print(options, *problems, flush=True)
    pages = read_pages(printed_by(" ".join([options, *problems])))
    assert len(pages) == 2 * sheets and all(len(page) == 1 + len(problems) for page in pages)

    seen, all_tallies = set(), []
    for number, (sheet, key) in enumerate(zip(pages[:sheets], pages[sheets:]), 1):
        tallies, numbers = [], []
        for lessons, question, worked in zip(problems, sheet[1:], key[1:]):
            problem = read_problem(question)
            assert len(problem) == size
            numbers += [n for row in problem for n in row]
            mark_shortcuts(problem, lessons)
            tallies.append(mark_key(worked, problem, lessons, max_number, max_denominator, with_checks))
            if number <= 5:
                mark_copy(question, worked, limits)
            seen.add(undisguised(problem))
        total = sum(sum(tally.values()) for tally in tallies)
        label = f"{number} of set 1, code {code_of(numbers)}"
        assert sheet[0].startswith(f"Sheet {label}".ljust(40) + "Name: ")
        assert sheet[0].endswith("show why.\n" + "Check any answer in each of the given equations.\n" * with_checks)
        assert key[0].startswith(f"Key to sheet {label}: {total} operation")
        all_tallies.append(tallies)
    assert len(seen) == sheets * len(problems), "there are duplicates"
    assert all(tallies == all_tallies[0] for tallies in all_tallies), "the sheets aren't equally hard"


def every_lesson(size):
    for swaps in range(size):
        for free in range(size - swaps):
            yield "+".join(["swap"] * swaps + ["free"] * free) or "plain"
            yield "+".join(["swap"] * swaps + ["free"] * free + ["fraction"])
        if swaps < size - 1:
            yield "+".join(["swap"] * swaps + ["contradiction"])


def with_scalings(size, count):
    """Adds this many scalings to each choice of lessons that has room for them."""
    for lessons in every_lesson(size):
        words = [word for word in lessons.split("+") if word != "plain"]
        rank = size - words.count("free") - words.count("contradiction")
        eliminations = sum(size - 1 - top for top in range(rank)) - words.count("swap")
        if count <= eliminations - words.count("free"):
            yield "+".join(words + ["scale"] * count)


for size in (2, 3, 4):
    audit(list(every_lesson(size)), size)
    audit(list(every_lesson(size)), size, max_number=100, max_denominator=12)

# Under these limits, few problems have a fraction and only one independent equation, and the search
# has to find them all. At size 2 that equation is 2x + ay = b, with a even and b odd, which makes 24.
# A third row has to double it, which leaves only a choice of signs in 2x + 2y + 2z = 1.
for size, sheets in ((2, 24), (3, 8), (4, 16)):
    audit(list(every_lesson(size)), size, max_number=5, max_denominator=2, sheets=sheets)

audit(list(every_lesson(5)), 5, sheets=5)
audit(["plain", "swap+fraction+free", "contradiction"], 11, sheets=3)

# These have a swap at every turn, and so a lone unknown. The first two are all that their limit allows.
audit(["swap"], 2, max_number=2, sheets=20)
audit(["swap+fraction"], 2, max_number=2, sheets=12)
audit(["+".join(["swap"] * 10), "+".join(["swap"] * 10 + ["fraction"])], 11, sheets=3)

for size in (2, 3, 4):
    audit(list(with_scalings(size, 1)), size)
    audit(list(with_scalings(size, 1)), size, max_number=100, max_denominator=12, sheets=10)
audit(list(with_scalings(3, 2)) + list(with_scalings(3, 3)), 3, max_number=100, sheets=10)
audit(list(with_scalings(4, 2)) + list(with_scalings(4, 3)), 4, max_number=100, sheets=3)
audit(["+".join(["scale"] * 6)], 4, max_number=1000, sheets=2)
audit(["scale", "swap+scale+scale+fraction+free", "scale+contradiction"], 11, sheets=3)

# These use up a good share of the problems that exist, so duplicates would be common.
audit(["plain", "plain", "swap", "free", "contradiction"], 2, max_number=6, max_denominator=1, sheets=120)
audit(["scale", "scale+fraction", "scale+contradiction"], 2, sheets=200)

for size in (2, 3, 4):
    audit([*every_lesson(size), *with_scalings(size, 1)], size, sheets=10, with_checks=True)
    audit(list(every_lesson(size)), size, max_number=5, max_denominator=2, sheets=3, with_checks=True)
audit(["plain", "swap+scale+fraction+free", "contradiction"], 11, sheets=3, with_checks=True)
