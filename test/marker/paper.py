"""Runs the built program, and reads what it prints."""
import os
import re
import subprocess
from fractions import Fraction


def run(arguments, typed=None):
    return subprocess.run([os.environ["PROGRAM"], *arguments.split()], input=typed, capture_output=True, text=True)


def printed_by(arguments, typed=None):
    outcome = run(arguments, typed)
    assert outcome.returncode == 0, f"{arguments}: {outcome.stderr}"
    return outcome.stdout


def read_pages(text):
    """Returns each page as its heading, and then the text that follows each problem's number."""
    return [re.split(r"\nProblem \d+", page) for page in text.split("\f\n")]


def names_for(size):
    return list("xyzw"[:size]) if size <= 4 else [f"x_{i + 1}" for i in range(size)]


def names_in(problem):
    """Returns the unknowns that a student can see in the given equations."""
    return [name for at, name in enumerate(names_for(len(problem))) if any(row[at] for row in problem)]


def read_number(text):
    number = Fraction(text)
    assert str(number) == text.strip().removeprefix("+"), "a fraction isn't in lowest terms"
    return number


def read_terms(text, names):
    """Reads a sum such as "3/2 - 2y + z" as a coefficient for each name, and then a constant."""
    row = [Fraction(0)] * (len(names) + 1)
    for term in re.findall(r"[+-]?[^+-]+", text.replace(" ", "")):
        sign, number, name = re.fullmatch(r"([+-]?)([\d/]*)(.*)", term).groups()
        row[names.index(name) if name else -1] += read_number(sign + (number or "1"))
    return row


def read_equation(text, names):
    left, right = text.split("=")
    return read_terms(left, names)[:-1] + [read_number(right)]


def read_problem(question):
    lines = question.strip().split("\n")
    return [read_equation(line, names_for(len(lines))) for line in lines]


def undisguised(problem):
    """Returns a problem in a form that ignores reordered or scaled equations."""
    return tuple(sorted(tuple(n / next(filter(None, row)) for n in row) for row in problem))
