#!/usr/bin/env python3
"""Asks for sets that the built program can't fill, and then does each thing that it advises."""
import os
import re
import subprocess
from concurrent.futures import ThreadPoolExecutor

FILLED, GAVE_UP = 0, 1


def run(problems, **options):
    flags = [f"--{name.replace('_', '-')}={value}" for name, value in options.items()]
    return subprocess.run([os.environ["PROGRAM"], *flags, *problems], capture_output=True, text=True)


def follow_advice(problems, size, max_number):
    def is_accepted(problems=problems, size=size, max_number=max_number):
        return run(problems, size=size, max_number=max_number, sheets=1).returncode in (FILLED, GAVE_UP)

    outcome = run(problems, size=size, max_number=max_number, sheets=30)
    context = f"--size {size} --max-number {max_number} {' '.join(problems)[:50]}: {outcome.stderr[-90:]}"
    assert outcome.returncode == GAVE_UP and not outcome.stdout, context

    advice = outcome.stderr.strip().split("; ")[-1].split(" or ")
    for remedy in advice:
        if remedy == "raise --max-number":
            assert is_accepted(max_number=max_number + 1), context
        elif remedy == "lower --size":
            assert is_accepted(size=size - 1), context
        elif remedy == "ask for fewer sheets":
            filled = re.search(r"filled only (\d+)", outcome.stderr)[1]
            assert run(problems, size=size, max_number=max_number, sheets=filled).returncode == FILLED, context
        else:
            # She shouldn't have to give up her lessons if a smaller system could teach them.
            assert remedy == "choose other lessons" and not is_accepted(size=size - 1), context


def unfillable_requests():
    # The search finds no plain problem with numbers up to 1, and doesn't try sizes above 368.
    # Beside that problem go lessons that take up all the rows, or leave one to spare.
    for size in (2, 3, 5, 369):
        for rows in (size - 1, size - 2):
            if rows == 0:
                yield ["plain"], size, 1
                continue
            for last in ("swap", "free", "contradiction"):
                yield ["plain", "+".join(["swap"] * (rows - 1) + [last])], size, 1

    yield ["scale+scale"], 3, 1  # A smaller system has too few eliminations for these,
    yield ["scale+scale"], 4, 1  # but here one has room.
    yield ["free"], 2, 1  # This runs out after some sheets.
    yield ["free"] * 5, 2, 1  # This runs out on the first.
    yield ["+".join(["free"] * 29)], 30, 2**63 - 1  # No limit is higher than this.


with ThreadPoolExecutor(4) as pool:
    list(pool.map(lambda request: follow_advice(*request), unfillable_requests()))
