import ./samples { exercise, matrix, usual_limits }

fn request(size: Int, problems: Text, sheets: Positive) -> Request {
  var exercises = List<Exercise>()
  for word in problems.words() { exercises.push(exercise(size, word)) }
  Request { exercises, sheets, limits: usual_limits, set: 1, effort: 200_000 }
}

fn problems_of(sheets: [Sheet]) -> List<List<Equation>> {
  sheets.flat_map(sheet => sheet.keys.map(key => key.problem))
}

test "thirty sheets of every lesson have no duplicates" {
  wanted = request(each(2, 3, 4), "plain plain swap fraction free contradiction swap+fraction", 30)
  problems = problems_of(make_sheets(wanted))
  expect Set.of(problems.map(problem => fingerprint(problem))).size == 7 * 30
}

test "a scaling, alone or with any other lesson that there's room for, fills thirty sheets" {
  size = each(2, 3, 4)
  other = each("", "+fraction", "+contradiction", "+swap", "+free", "+scale")
  if size == 2 and other is "+swap" | "+free" | "+scale" {
    expect exercise(size, "scale{other}") fails :needs_size(3)
  } else {
    expect make_sheets(Request { ..request(size, "scale{other}", 30), effort: 2_000_000 }).size
      == 30
  }
}

test "a set comes out the same again, and more sheets leave the first ones alone" (set: Int) {
  few = problems_of(make_sheets(Request { ..request(3, "swap free", 2), set }))
  more = problems_of(make_sheets(Request { ..request(3, "swap free", 3), set }))
  expect more[..4] == few
}

test "a problem is passed over only if its check is wanted, and passes a limit" {
  wanted = request(3, each("plain", "fraction", "free"), 30)
  var unchecked = make_sheets(wanted).map(sheet => sheet.keys[0])
  var kind = List<Key>()
  for edit key in unchecked {
    expect key.check is none
    key.add_check() catch :over_limit { continue }
    kind.push(key)
  }

  expect 0 < kind.size < 30
  checked = make_sheets(Request { ..wanted, sheets: kind.size, wants_checks: true })
  expect checked.map(sheet => sheet.keys[0]) == kind
}

test "under wide limits, asking for checks changes no problem" (set: Int) {
  limits = Limits { max_number: 1_000_000, max_denominator: 4 }
  wanted = Request { ..request(3, "swap+fraction free contradiction scale", 2), limits, set }
  expect problems_of(make_sheets(Request { ..wanted, wants_checks: true }))
    == problems_of(make_sheets(wanted))
}

test "another number gives another set" {
  first = request(3, "plain", 1)
  expect problems_of(make_sheets(first)) != problems_of(make_sheets(Request { ..first, set: 2 }))
}

test "it finds every problem that tight limits allow, and then gives up" {
  // With only 1 and -1, these are x + y = 1, x + y = -1, x - y = 1 and x - y = -1, each beside its
  // own negation.
  limits = Limits { max_number: 1, max_denominator: 1 }
  expect make_sheets(Request { ..request(2, "free", 4), limits }).size == 4
  expect make_sheets(Request { ..request(2, "free", 5), limits }) fails :gave_up(_, 4)
}

test "tight limits leave few problems whose lone unknown needs dividing, and it finds them all" {
  // The first equation is 2y = 2 or 2y = -2, with ten choices of second, or for a fraction it's
  // 2y = 1 or 2y = -1, with six. With only 1 and -1, there's none.
  (lessons, max_number, count) = each(("swap", 2, 20), ("swap+fraction", 2, 12), ("swap", 1, 0))
  limits = Limits { max_number, max_denominator: 4 }
  wanted = Request { ..request(2, lessons, count + 1), limits }
  expect make_sheets(wanted) fails Shortfall.gave_up(exercise(2, lessons), count)
}

test "a fraction needs limits that allow a half" {
  (max_number, max_denominator) = each((1, 9), (9, 1))
  limits = Limits { max_number, max_denominator }
  expect make_sheets(Request {
    ..request(3, "plain fraction", 1),
    limits,
  }) fails :no_room_for_fraction
}

test "the largest size gives up without drafting anything" {
  expect make_sheets(request(Int.max_value(), "plain", 1)) fails :too_large_to_try
}

test "the usual effort tries size 368, and no larger" {
  effort = Request { exercises: [], sheets: 1, limits: usual_limits, set: 1 }.effort
  expect allowed_tries(exercise(368, "plain"), effort) == 1
  expect allowed_tries(exercise(369, "plain"), effort) == 0
}

test "wide limits leave answers and multipliers within 8" (set: Int) {
  limits = Limits { max_number: 1_000_000, max_denominator: 1_000_000 }
  problems = "plain swap+fraction free contradiction scale scale+fraction"
  wanted = Request { ..request(3, problems, 1), limits, set }
  for key in make_sheets(wanted)[0].keys {
    // A contradiction stops early, so its other rows are working and not an answer.
    for row in key.rows.filter(row => row.is_contradiction() or not key.has_contradiction()) {
      expect row.constant.numerator.abs() <= 8 and row.constant.denominator <= 8
    }

    for step in key.steps {
      if step is :eliminate(subtraction) | :substitute(subtraction) {
        expect subtraction.multiplier.abs() <= 8
      }

      if step is :scale(scaling) { expect scaling.factor <= 8 }
    }
  }
}

fn has_shortcut_in(lessons: Text, rows: Text) -> Bool {
  problem = matrix(rows)
  has_shortcut(problem, exercise(problem.size, lessons))
}

test has_shortcut_in {
  "plain", "1 1 3; 2 4 10"                      => false
  "plain", "1 1 3; 2 0 2"                       => true   // x can be read off.
  "swap", "0 2 4; 1 1 3"                        => false  // That's the only way to force this swap.
  "swap", "0 -2 4; 1 1 3"                       => false
  "swap", "0 1 2; 2 1 4"                        => true  // It needn't state y,
  "swap", "0 -1 2; 1 1 3"                       => true  // or its negative.
  "swap+swap", "0 0 1 -5; 2 1 -1 -14; 2 2 1 4"  => true
  "swap+swap", "0 0 2 -10; 2 1 -1 -14; 2 2 1 4" => false
  "swap+swap", "0 0 2 -10; 2 1 -1 -14; 2 0 0 4" => true  // The swaps force z alone, but not x.
  "contradiction", "1 1 1 1; 1 2 3 4; 2 4 6 9"  => true  // Two left sides are in proportion.
  "contradiction", "1 1 1 1; 1 2 3 4; 2 3 4 9"  => false
  "contradiction", "1 2 3; 2 4 7"               => false  // With two equations, they have to be.
  "contradiction", "1 2 3; 1 2 7"               => true   // But they needn't be the same.
}

test "no set has a shortcut, even under limits that make them common" {
  limits = Limits { max_number: 4, max_denominator: 2 }
  (size, lessons) = each((2, "plain"), (2, "contradiction"), (3, "free"), (3, "swap+swap"))
  for problem in problems_of(make_sheets(Request { ..request(size, lessons, 30), limits })) {
    expect not has_shortcut(problem, exercise(size, lessons))
  }
}
