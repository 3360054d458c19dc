#!/usr/bin/env python3
"""Marks the sets that the built program prints.

It reads only the printed pages, works each sheet again, and compares that with the key line by
line. It also holds each problem, and each set, to the rules for sheets.
"""
from marker.paper import printed_by, read_pages, read_problem, undisguised
from marker.sheet_rules import mark_key, mark_shortcuts


def mark_copy(question, key, limits):
    """Asserts that a problem that's copied from a sheet into --work gets what its key has."""
    worked = printed_by(f"--work {limits}", question)
    assert worked == key.split("\n\n", 1)[1], "--work differs from the key"


def code_of(numbers):
    """Reads a 1 and then the numbers as digits in base 101, and takes the remainder only at the end."""
    total = sum(n * 101**place for place, n in enumerate(reversed([1, *numbers])))
    return str(total % 999983).zfill(6)


def audit(problems, size, max_number=20, max_denominator=4, sheets=30, with_checks=False):
    limits = f"--max-number {max_number} --max-denominator {max_denominator}" + " --check" * with_checks
    options = f"--size {size} {limits} --sheets {sheets}"
    print(options, *problems, flush=True)
    pages = read_pages(printed_by(" ".join([options, *problems])))
    assert len(pages) == 2 * sheets and all(len(page) == 1 + len(problems) for page in pages)

    seen, all_tallies = set(), []
    for number, (sheet, key) in enumerate(zip(pages[:sheets], pages[sheets:]), 1):
        tallies, numbers = [], []
        for lessons, question, worked in zip(problems, sheet[1:], key[1:]):
            problem = read_problem(question)
            assert len(problem) == size
            numbers += [n for row in problem for n in row]
            mark_shortcuts(problem, lessons)
            tallies.append(mark_key(worked, problem, lessons, max_number, max_denominator, with_checks))
            if number <= 5:
                mark_copy(question, worked, limits)
            seen.add(undisguised(problem))
        total = sum(sum(tally.values()) for tally in tallies)
        label = f"{number} of set 1, code {code_of(numbers)}"
        assert sheet[0].startswith(f"Sheet {label}".ljust(40) + "Name: ")
        assert sheet[0].endswith("show why.\n" + "Check any answer in each of the given equations.\n" * with_checks)
        assert key[0].startswith(f"Key to sheet {label}: {total} operation")
        all_tallies.append(tallies)
    assert len(seen) == sheets * len(problems), "there are duplicates"
    assert all(tallies == all_tallies[0] for tallies in all_tallies), "the sheets aren't equally hard"


def every_lesson(size):
    """Lists each choice of lessons that this size has room for, leaving out scalings."""
    choices = []
    for swaps in range(size):
        for free in range(size - swaps):
            words = ["swap"] * swaps + ["free"] * free
            choices += [words, words + ["fraction"]]
        if swaps < size - 1:
            choices.append(["swap"] * swaps + ["contradiction"])
    return ["+".join(words) or "plain" for words in choices]


def with_scalings(size, count):
    """Adds this many scalings to each choice of lessons that has room for them."""
    choices = []
    for lessons in every_lesson(size):
        words = [word for word in lessons.split("+") if word != "plain"]
        rank = size - words.count("free") - words.count("contradiction")
        eliminations = sum(size - 1 - top for top in range(rank)) - words.count("swap")
        if count <= eliminations - words.count("free"):
            choices.append("+".join(words + ["scale"] * count))
    return choices


def audit_usual_limits():
    for size in (2, 3, 4):
        audit(every_lesson(size), size)
        audit(with_scalings(size, 1), size)
        audit(every_lesson(size) + with_scalings(size, 1), size, sheets=10, with_checks=True)


def audit_wide_limits():
    for size in (2, 3, 4):
        audit(every_lesson(size), size, max_number=100, max_denominator=12)
        audit(with_scalings(size, 1), size, max_number=100, max_denominator=12, sheets=10)


def audit_tight_limits():
    # Under these limits, few problems have a fraction and only one independent equation, and the search
    # has to find them all. At size 2 that equation is 2x + ay = b, with a even and b odd, which makes 24.
    # A third row has to double it, which leaves only a choice of signs in 2x + 2y + 2z = 1.
    for size, sheets in ((2, 24), (3, 8), (4, 16)):
        audit(every_lesson(size), size, max_number=5, max_denominator=2, sheets=sheets)
        audit(every_lesson(size), size, max_number=5, max_denominator=2, sheets=3, with_checks=True)

    # These have a lone unknown, and are all that their limit allows.
    audit(["swap"], 2, max_number=2, sheets=20)
    audit(["swap+fraction"], 2, max_number=2, sheets=12)


def audit_several_scalings():
    audit(with_scalings(3, 2) + with_scalings(3, 3), 3, max_number=100, sheets=10)
    audit(with_scalings(4, 2) + with_scalings(4, 3), 4, max_number=100, sheets=3)
    audit(["+".join(["scale"] * 6)], 4, max_number=1000, sheets=2)


def audit_large_systems():
    audit(every_lesson(5), 5, sheets=5)
    audit(["plain", "swap+fraction+free", "contradiction"], 11, sheets=3)
    audit(["scale", "swap+scale+scale+fraction+free", "scale+contradiction"], 11, sheets=3)
    audit(["plain", "swap+scale+fraction+free", "contradiction"], 11, sheets=3, with_checks=True)

    # These have a swap at every turn, and so a lone unknown.
    audit(["+".join(["swap"] * 10), "+".join(["swap"] * 10 + ["fraction"])], 11, sheets=3)


def audit_large_sets():
    # These use up a good share of the problems that exist, so duplicates would be common.
    audit(["plain", "plain", "swap", "free", "contradiction"], 2, max_number=6, max_denominator=1, sheets=120)
    audit(["scale", "scale+fraction", "scale+contradiction"], 2, sheets=200)


audit_usual_limits()
audit_wide_limits()
audit_tight_limits()
audit_several_scalings()
audit_large_systems()
audit_large_sets()
