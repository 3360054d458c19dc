"""Works a problem in exact fractions by the method in README.md, however ugly that gets."""
from collections import namedtuple
from fractions import Fraction

from .paper import names_for, names_in

Line = namedtuple("Line", "purpose formula row equation")
Scaling = namedtuple("Scaling", "upper lower column")  # The rows are as they stand just before it.
Check = namedtuple("Check", "text numbers")

NO_CHECK = Check("", [])


def is_contradiction(row):
    """Tests for a row such as 0 = 2."""
    return row[-1] != 0 and not any(row[:-1])


class Working:
    """A problem's lines, its last rows, its scalings, and every number that's met on the way."""

    def __init__(self, problem):
        self.problem = problem
        self.rows = list(problem)
        self.lines = [Line("" if at else "Given", "", at, row) for at, row in enumerate(problem)]
        self.numbers = [n for row in problem for n in row]
        self.scalings = []

        pivots = self._eliminate()
        if not self.contradiction():
            self._substitute_back(pivots)

    def contradiction(self):
        return next(filter(is_contradiction, self.rows), None)

    def _eliminate(self):
        """Returns the column that each row leads with, from the top."""
        rows, size, pivots = self.rows, len(self.rows), []
        for column in range(size):
            top = len(pivots)
            having = [at for at in range(top, size) if rows[at][column]]
            if not having:
                continue
            pivots.append(column)
            if (lower := having[0]) != top:
                rows[top], rows[lower] = rows[lower], rows[top]
                self.lines.append(Line("Swap", f"R{top + 1} <-> R{lower + 1}", top, rows[top]))
                self.lines.append(Line("", "", lower, rows[lower]))
            for target in having[1:]:
                if (factor := (rows[target][column] / rows[top][column]).denominator) > 1:
                    self.scalings.append(Scaling(rows[top], rows[target], column))
                    scaled = [factor * n for n in rows[target]]
                    self._rewrite(Line("Scale", f"{factor}R{target + 1}", target, scaled), Fraction(factor))
                self._subtract("Eliminate", column, target, top)
                if is_contradiction(rows[target]):
                    return pivots
        return pivots

    def _substitute_back(self, pivots):
        for source, column in reversed(list(enumerate(pivots))):
            if (divisor := self.rows[source][column]) != 1:
                quotient = [n / divisor for n in self.rows[source]]
                self._rewrite(Line("Divide", f"R{source + 1} / {divisor}", source, quotient), divisor)
            for target in reversed(range(source)):
                if self.rows[target][column]:
                    self._subtract("Substitute", column, target, source)

    def _subtract(self, verb, column, target, source):
        multiplier = self.rows[target][column] / self.rows[source][column]
        product = [multiplier * n for n in self.rows[source]]
        difference = [a - b for a, b in zip(self.rows[target], product)]
        times = "" if abs(multiplier) == 1 else abs(multiplier)
        formula = f"R{target + 1} {'-' if multiplier > 0 else '+'} {times}R{source + 1}"
        purpose = f"{verb} {names_for(len(self.rows))[column]}"
        self._rewrite(Line(purpose, formula, target, difference), multiplier, *product)

    def _rewrite(self, line, *numbers_on_the_way):
        self.rows[line.row] = line.equation
        self.lines.append(line)
        self.numbers += [*numbers_on_the_way, *line.equation]


def write_check(working):
    """Returns the text that --check should add to a working, and every number in it."""
    if working.contradiction():
        return NO_CHECK

    problem = working.problem
    values = [Fraction(1)] * len(problem)
    for row in filter(any, reversed(working.rows)):
        first = next(at for at, n in enumerate(row) if n)
        values[first] = row[-1] - sum(n * value for n, value in zip(row[first + 1:-1], values[first + 1:]))

    def added(terms):
        return " + ".join(map(str, terms)).replace("+ -", "- ")

    value_of = dict(zip(names_for(len(problem)), values))
    text = "\n  Check with " + ", ".join(f"{name} = {value_of[name]}" for name in names_in(problem)) + "\n"
    numbers = list(values)
    for at, equation in enumerate(problem, 1):
        terms = [(n, value) for n, value in zip(equation, values) if n]
        left = added({1: "", -1: "-"}.get(n, str(n)) + f"({value})" for n, value in terms)
        products = [n * value for n, value in terms]
        assert sum(products) == equation[-1], "the check doesn't come out"
        text += f"    R{at}:  {left} = " + (f"{added(products)} = " if len(terms) > 1 else "") + f"{sum(products)}\n"
        numbers += products
    return Check(text, numbers)
