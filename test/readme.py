#!/usr/bin/env python3
"""Holds what README.md tells a teacher against what the built program does."""
import re
import subprocess
import textwrap
from pathlib import Path

from marker.paper import printed_by, read_pages, read_problem, undisguised

PROJECT = Path(__file__).parent.parent
README = (PROJECT / "README.md").read_text()


def problems_of(request):
    """Returns a request's problems in order, in a form that ignores reordered or scaled equations."""
    sheets = [page for page in read_pages(printed_by(request)) if page[0].startswith("Sheet")]
    return [undisguised(read_problem(question)) for sheet in sheets for question in sheet[1:]]


def shared(first, second):
    """Says how many of the second request's problems the first has too."""
    a, b = problems_of(first), problems_of(second)
    return f"{len(set(a) & set(b))} of {len(b)}"


def says(words):
    return words in " ".join(README.split())


def run_example(commands):
    """Runs commands in a shell, and returns what they print and the text files that they leave."""
    script = commands.replace("tmp/main", '"$PROGRAM"')
    printed = subprocess.check_output(["sh", "-ec", script], text=True)
    return printed + "".join(path.read_text() for path in Path().glob("*.txt"))


def test_examples():
    """Each indented block is either commands, or a part of what the last commands printed."""
    blocks = [textwrap.dedent(block) for block in re.findall(r"(?<=\n\n)(?:    .*\n+)+", README)]
    assert len(blocks) > 1 and "tmp/main" in blocks[0], "there's no example"
    for block in blocks:
        if "tmp/main" in block:
            output = run_example(block)
        else:
            assert any(textwrap.indent(block.rstrip(), margin) + "\n" in output for margin in ("", "  ")), block


def test_retest():
    pair = re.search(r"retest(?:.+\n)+\n    tmp/main (.*)\n    tmp/main (.*)\n", README)
    assert pair, "the advice on retests has no pair of commands"
    assert len({re.sub(r"--sheets \d+", "", request) for request in pair.groups()}) == 1, "more than --sheets changes"
    first_test, both_tests = map(problems_of, pair.groups())
    retest = both_tests[len(first_test):]
    assert len(retest) == len(first_test) > 0 and not set(retest) & set(first_test), "the retest repeats the first test"


def test_shared_problems():
    assert says(f"`plain swap` and `plain fraction` share {shared('plain swap', 'plain fraction')}")
    scalings = "--size 2 scale scale scale scale"
    assert says(f"1 and 2 of `{scalings}` share {shared(scalings, f'--set 2 {scalings}')}")


def test_promise_about_scalings():
    # Sheet 24 of `scale` needs no scaling once its first equation is moved to the bottom.
    sheet = printed_by("--sheets 24 --print sheets scale")
    first, *others = sheet.splitlines(keepends=True)[-3:]
    for equations, is_scaled in (([first, *others], True), ([*others, first], False)):
        working = printed_by("--work", "".join(equations))
        assert ("Scale" in working) == is_scaled, working

    # So each paragraph or item that promises a scaling has to say where the promise stops.
    for passage in re.split(r"\n(?=\n|- |\d+\. )", README + "\n" + (PROJECT / "NOTES.md").read_text()):
        words = " ".join(passage.lower().split())
        if "can't dodge" in words:
            assert "above size 2, another order of the equations or of the unknowns may avoid" in words, passage


test_examples()
test_retest()
test_shared_problems()
test_promise_about_scalings()
