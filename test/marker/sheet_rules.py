"""The rules that a problem on a sheet has to keep, and one that's typed into --work doesn't."""
from collections import Counter
from itertools import combinations
from math import gcd

from .marking import mark_working
from .solver import NO_CHECK, Working, write_check


def mark_scaling(upper, lower, column):
    """Asserts that a student can't dodge a scaling between these rows, as they stand."""
    for at in (0, 1) if len(upper) == 3 else (column,):
        a, b = upper[at], lower[at]
        assert a and b and a % b and b % a, "one coefficient divides the other"
    assert all(gcd(*map(int, row)) == 1 for row in (upper, lower)), "a row has a common factor"


def in_proportion(a, b):
    return all(p * s == q * r for p, q in zip(a, b) for r, s in zip(a, b))


def mark_shortcuts(problem, lessons):
    """Asserts that nothing can be read off a problem before it's worked."""
    words, size = lessons.split("+"), len(problem)
    left_sides = [row[:-1] for row in problem]

    # A swap at every turn carries the first equation to the bottom, so it has only the last unknown.
    unforced = left_sides[1:] if words.count("swap") == size - 1 else left_sides
    assert all(sum(n != 0 for n in side) >= 2 for side in unforced), "an equation has a single unknown"
    assert all([abs(n) for n in side if n] != [1] for side in left_sides), "an equation states a value"

    independent = size - words.count("free") - words.count("contradiction")
    for a, b in combinations(left_sides, 2):
        assert a != b, "two left sides are the same"
        assert independent == 1 or not in_proportion(a, b), "two left sides are in proportion"


def mark_every_order(problem):
    """Asserts that two equations need a scaling, whichever equation or unknown a student takes first."""
    for rows in (problem, problem[::-1]):
        for reordered in (rows, [[y, x, constant] for x, y, constant in rows]):
            assert Working(reordered).scalings, "another order avoids the scaling"


def mark_shape(working, tally, wanted):
    """Asserts the rules in NOTES.md that make a working the same shape in every set."""
    size = len(working.rows)
    rank = size - wanted["free"] - wanted["contradiction"]
    expected = Counter(swap=wanted["swap"], scaling=wanted["scale"])
    expected["elimination"] = sum(size - 1 - top for top in range(rank)) - wanted["swap"]
    if not wanted["contradiction"]:
        expected["division"] = rank if wanted["scale"] else rank - 1 or wanted["fraction"]
        expected["substitution"] = sum(range(rank))
        for at, row in enumerate(working.rows[:rank]):
            assert row[at] == 1, "the free variables aren't the last unknowns"
            assert all(row[rank:]), "an answer has a 0"
            assert all(n.denominator == 1 for n in row[:-1]), "a free variable has a fraction"
    assert tally == +expected, "the count doesn't follow from the size and the lessons"

    for raised, lowered in zip(working.lines, working.lines[1:]):
        if raised.purpose == "Swap":
            assert any(lowered.equation[:-1]), "a swap only moves 0 = 0"
            assert lowered.row == raised.row + 1, "a swap isn't between neighbors"
            assert raised.row > 0 or wanted["swap"] == rank - 1, "the first row is swapped needlessly"


def mark_key(key, problem, lessons, max_number, max_denominator, with_checks):
    """Marks one problem's key, and returns its operations by kind."""
    heading, text = key.split("\n\n", 1)
    working = Working(problem)
    check = write_check(working) if with_checks else NO_CHECK
    tally, shown = mark_working(text, working, check)
    assert all(abs(n.numerator) <= max_number and n.denominator <= max_denominator for n in working.numbers + check.numbers)

    wanted = Counter(word for word in lessons.split("+") if word != "plain")
    assert shown + Counter(swap=tally["swap"], scale=tally["scaling"]) == wanted
    assert sum(n.denominator > 1 for n in working.numbers) == wanted["fraction"], "a stray fraction"
    assert sum(n.denominator > 1 for n in check.numbers) <= wanted["fraction"], "a product is a fraction"
    assert sorted(heading.strip(" ()").split("+")) == sorted(lessons.split("+"))
    mark_shape(working, tally, wanted)
    for scaling in working.scalings:
        mark_scaling(*scaling)
    if wanted["scale"] and len(problem) == 2:
        mark_every_order(problem)
    return tally
