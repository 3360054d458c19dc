import random
import server/scenarios { CommandResult, run_command }
import ./duplicates { Fingerprint, fingerprint }
import ./main { refused, with_tool }
import ./reading

fn headings(output: Str) -> List<Text> {
  output.split_text(page_break).map(page => copy page.cut(':').0.trim_suffix("Name").trim())
}

test "the sheets come first, and then the keys, each on its own page" with scenarios {
  with_tool(() => {
    expect headings(run_command("--sheets 2 --set 5 swap free").stdout) == [
      "Sheet 1 of set 5, code 059841",
      "Sheet 2 of set 5, code 464228",
      "Key to sheet 1 of set 5, code 059841",
      "Key to sheet 2 of set 5, code 464228",
    ]
  })
}

test "there are thirty sheets unless the teacher says otherwise" with scenarios {
  with_tool(() => {
    expect headings(run_command("--print sheets plain").stdout).size == 30
  })
}

test "the README's example prints the problem that it shows" with scenarios {
  with_tool(() => {
    key = run_command("--sheets 1 --print keys swap+fraction").stdout
    expect key.contains("Given                     R1:  -6x - 3y + 2z =   11\n")
    expect key.contains("Answer: x = -7/3, y = 5, z = 6\n")
  })
}

test "sheets and keys that are printed by separate runs belong together" with scenarios {
  with_tool(() => {
    sheets = run_command("--sheets 2 --print sheets fraction").stdout
    keys = run_command("--sheets 2 --print keys fraction").stdout
    expect run_command("--sheets 2 fraction")
      == CommandResult { stdout: sheets + page_break + keys }
  })
}

fn problems_on(sheets: Str) -> List<Fingerprint> {
  sheets.split_text("\n\n")
    .filter(paragraph => paragraph.starts_with("    "))
    .map(equations => fingerprint(reading.read_problem(equations.cut_text(page_break).0)))
}

test "any request with twice the sheets adds a retest that shares nothing" (seed: u32)
    with scenarios {
  var rng = random.new(seed)
  lessons = ["plain", "swap", "scale", "fraction", "free", "contradiction"]
  problems = rng.between(1, 3)
  sheets = rng.between(1, 10)
  var request = "--print sheets --size {rng.between(2, 3)} --set {rng.between(-99, 99)}"
  request.add(" --max-number {rng.between(20, 40)} --max-denominator {rng.between(2, 6)}")
  if rng.chance(0.5) { request.add(" --check") }
  for _ in 0..problems { request.add(" {lessons[rng.below(lessons.size)]}") }

  with_tool(() => {
    first_test = run_command("--sheets {sheets} {request}").stdout
    both_tests = run_command("--sheets {2 * sheets} {request}").stdout
    retest = both_tests.strip_prefix(first_test + page_break) else panic("the first test changed")
    expect problems_on(retest).size == problems_on(first_test).size == sheets * problems
    expect not Set.of(problems_on(retest)).has_any(Set.of(problems_on(first_test)))
  })
}

test "an impossible request is refused with the reason" with scenarios {
  with_tool(() => {
    expect run_command("--size 2 plain free+swap")
      == refused(2, "swap+free: this needs a --size of at least 3")
    expect run_command("--size 2 plain scale+free")
      == refused(2, "scale+free: this needs a --size of at least 3")
    expect run_command("fraction+fraction")
      == refused(2, "fraction+fraction: a problem can have only one fraction")
    expect run_command("{each("", "plain ")}free+contradiction") == refused(
      2,
      "free+contradiction: a contradiction ends the working, so only swaps and scalings can go with it",
    )
    expect run_command("--size {each(369, 1000)} plain")
      == refused(1, "a system this large is beyond the search; lower --size")
    expect run_command("--max-denominator 1 fraction")
      == refused(2, "a fraction needs a --max-number and a --max-denominator of at least 2")
  })
}
