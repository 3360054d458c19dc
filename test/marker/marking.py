"""Marks one printed working against the solver's, whether it's on a key or from --work."""
import re
from collections import Counter

from .paper import names_for, names_in, read_equation, read_terms

KINDS = {"Swap": "swap", "Scale": "scaling", "Eliminate": "elimination", "Divide": "division", "Substitute": "substitution"}


def mark_working(text, working, check):
    """Marks a working, with its answer, count and check. Returns the operations, and the answer's lessons."""
    assert text.endswith(check.text), f"the check should be{check.text}"

    size = len(working.problem)
    steps, ending = text.removesuffix(check.text).strip("\n").split("\n\n")
    printed = []
    for line in steps.split("\n"):
        purpose, formula, row, equation = re.fullmatch(r" *(.*?) *(\d+R\d+|R\d+ .*?)? +R(\d+):(.*)", line).groups()
        printed.append((purpose, formula or "", int(row) - 1, read_equation(equation, names_for(size))))
    assert printed == working.lines, "the key doesn't follow the method"

    answer, count = ending.split("\n")
    tally = Counter(KINDS[line.purpose.split()[0]] for line in working.lines[size:] if line.purpose)
    stated = {noun: int(n) for n, noun in re.findall(r"(\d+) (\w+?)s?\b", count)}
    assert stated == {"operation": sum(tally.values()), **tally}
    return tally, mark_answer(answer.removeprefix("  Answer: "), working)


def mark_answer(answer, working):
    """Puts the printed answer into the printed problem, and returns the lessons that it shows."""
    if row := working.contradiction():
        assert answer == f"no solution, since 0 = {row[-1]} is false"
        return Counter(contradiction=1)

    problem = working.problem
    names, parts, values = names_in(problem), answer.split(", "), []
    assert set(re.findall(r"\b\d*([xyzw](?:_\d+)?)\b", answer)) == set(names) and len(parts) == len(names), (
        f"{answer!r} doesn't name just the unknowns {names}"
    )
    for name, part in zip(names, parts):
        assert part == f"{name} is free" or part.startswith(f"{name} = ")
        values.append(read_terms(name if part.endswith("free") else part.split("=")[1], names))
    for equation in problem:
        coefficients = dict(zip(names_for(len(problem)), equation))
        total = [sum(coefficients[name] * value[i] for name, value in zip(names, values)) for i in range(len(names) + 1)]
        assert total == [0] * len(names) + [equation[-1]], "the answer doesn't solve the problem"
    assert answer.count("free") == len(names) - sum(any(row) for row in working.rows)
    return Counter(free=answer.count("free"), fraction=answer.count("/"))
