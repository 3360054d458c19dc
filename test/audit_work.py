#!/usr/bin/env python3
"""Types random problems into --work, and marks what it prints, or why it prints nothing."""
import random
import re
from collections import Counter
from fractions import Fraction

from marker.drawing import overdetermined_problem, textbook_problem
from marker.marking import mark_working
from marker.paper import names_for, run
from marker.solver import NO_CHECK, Working, write_check

ANSWERS = {"plain answer", "answer with free", "answer with fraction", "answer with contradiction"}
WIDEST = 2**63 - 1


def type_out(problem, rng):
    """Writes a problem with its terms in any order, and a few with a coefficient of 0."""
    typed = ""
    for row in problem:
        terms = [f"{int(n):+}{name}" for n, name in zip(row, names_for(len(problem))) if n or rng.random() < 0.2]
        rng.shuffle(terms)
        typed += rng.choice(["", " "]).join([*terms, "=", str(row[-1])]).removeprefix("+") + "\n"
    return typed


def audit(problem, max_number, max_denominator, rng, with_checks=False):
    """Types a problem into --work, marks what's printed or why nothing is, and says which it was."""
    typed = type_out(problem, rng)
    limits = f"--max-number {max_number} --max-denominator {max_denominator}" + " --check" * with_checks
    outcome = run(f"--work {limits}", typed)
    context = f"{limits}\n{typed}{outcome.stdout}{outcome.stderr}"

    working = Working(problem)
    allowed_fractions = sum(line.purpose == "Divide" and line.equation[-1].denominator > 1 for line in working.lines)
    obstacles = {
        "fraction": sum(n.denominator > 1 for n in working.numbers) > allowed_fractions,
        "--max-number": any(abs(n.numerator) > max_number for n in working.numbers),
        "--max-denominator": any(n.denominator > max_denominator for n in working.numbers),
    }
    if any(obstacles.values()):
        named = [obstacle for obstacle in obstacles if obstacle in outcome.stderr]
        assert outcome.returncode == 1 and not outcome.stdout and len(named) == 1 and obstacles[named[0]], context
        return named[0]

    check = write_check(working) if with_checks else NO_CHECK
    assert all(n.denominator <= max_denominator for n in check.numbers), context
    if any(abs(n.numerator) > max_number for n in check.numbers):
        assert outcome.returncode == 1 and not outcome.stdout, context
        assert f"the check has a number beyond {max_number};" in outcome.stderr, context
        return "--max-number in the check"

    assert outcome.returncode == 0 and not outcome.stderr, context
    assert not re.search(r"Answer: .*= 0 [+-]", outcome.stdout), context
    _, shown = mark_working(outcome.stdout, working, check)
    return "+".join(f"answer with {lesson}" for lesson in +shown) or "plain answer"


def audit_workings(rng):
    outcomes = Counter(
        audit(textbook_problem(rng), rng.choice([6, 20, 1000, WIDEST]), rng.choice([1, 4, 1000]), rng)
        for _ in range(1500)
    )
    outcomes[audit([[Fraction(n) for n in row] for row in ([2, 4, 1], [4, 8, 2])], 20, 4, rng)] += 1  # x = 1/2 - 2y
    assert len(outcomes) == 8, f"the problems don't reach every obstacle and kind of answer: {outcomes}"


def audit_checks(rng):
    outcomes = Counter(
        audit(textbook_problem(rng), rng.choice([2, 4, 6, 20, WIDEST]), rng.choice([4, 1000]), rng, with_checks=True)
        for _ in range(1500)
    )
    assert outcomes.keys() >= ANSWERS | {"--max-number in the check"}, (
        f"the problems don't reach an ugly check and every kind of answer: {outcomes}"
    )


def audit_missing_unknowns(rng):
    outcomes = Counter(audit(overdetermined_problem(rng), 1000, 4, rng, with_checks=rng.random() < 0.5) for _ in range(500))
    assert outcomes.keys() >= ANSWERS - {"answer with fraction"}, f"the problems don't reach every kind of answer: {outcomes}"


rng = random.Random(1)
audit_workings(rng)
audit_checks(rng)
audit_missing_unknowns(rng)
