"""Draws problems such as a teacher might type into --work."""
from fractions import Fraction


def textbook_problem(rng):
    """Makes a problem with no regard for lessons or shortcuts. Half have a solution in whole numbers."""
    size, largest = rng.randint(2, 5), rng.choice([1, 2, 4, 9])
    values = [rng.randint(-2, 2) for _ in range(size)] if rng.random() < 0.5 else None
    problem = []
    while len(problem) < size:
        side = [rng.randint(-largest, largest) if rng.random() < 0.7 else 0 for _ in range(size)]
        if problem and rng.random() < 0.15:
            side = [-n for n in rng.choice(problem)[:-1]]
        constant = sum(n * value for n, value in zip(side, values)) if values else rng.randint(-3, 3)
        if any(side):
            problem.append([Fraction(n) for n in [*side, constant]])
    return problem


def overdetermined_problem(rng):
    """Makes a problem that lacks some of the unknowns that its size allows. Most have a solution."""
    size = rng.randint(2, 11)
    values = {unknown: rng.randint(-2, 2) for unknown in rng.sample(range(size), rng.randint(1, min(size - 1, 4)))}
    problem = []
    while len(problem) < size:
        side = [rng.randint(-2, 2) if unknown in values else 0 for unknown in range(size)]
        if problem and rng.random() < 0.6:
            side = [-n for n in rng.choice(problem)[:-1]]
        constant = sum(side[unknown] * value for unknown, value in values.items()) + (rng.random() < 0.03)
        if any(side):
            problem.append([Fraction(n) for n in [*side, constant]])
    return problem
