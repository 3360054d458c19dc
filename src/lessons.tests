import ./samples { exercise, worked }

fn lessons_in(rows: Text) -> Text { Lessons.of(worked(rows)).text() }

test "lessons are read in any order, and may repeat" {
  expect Lessons.read("plain") == Lessons {}
  expect Lessons.read("free+swap+free") == Lessons { swaps: 1, free_variables: 2 }
  expect Lessons.read(each("", "swap+", "swaps", "plain+swap")) is none
}

test "scale follows swap in a label" {
  expect Lessons.read("free+scale+fraction+swap+scale")?.text() == "swap+scale+scale+fraction+free"
}

test lessons_in {
  "1 1 3; 1 2 5"              => "plain"
  "1 1 3; 2 4 10"             => "plain"
  "1 1 1 6; 1 1 2 9; 1 2 1 8" => "swap"
  "1 2 4; 1 4 7"              => "fraction"
  "1 2 4; 2 4 8"              => "free"
  "1 2 4; 2 4 9"              => "contradiction"
  "0 2 3; 1 2 4"              => "swap+fraction"
  "1 1 1 1; 2 2 2 2; 3 3 3 3" => "free+free"
  "2 3 5; 3 4 7"              => "scale"
  "4 -6 1; -6 9 2"            => "scale+contradiction"
}

test "moving 0 = 0 down isn't a forced swap" {
  key = worked("1 1 1 6; 2 2 2 12; 1 2 3 8")
  expect Lessons.of(key).text() == "free"
  expect not exercise(3, each("free", "swap+free")).is_met_by(key)
}

test "lessons that no system of the size can teach are refused" {
  expect exercise(3, "fraction+fraction") fails :second_fraction
  expect exercise(
    9,
    "contradiction+{each("free", "fraction", "contradiction")}",
  ) fails :contradiction_with_answer
  expect exercise(2, each("swap+swap", "swap+free", "free+free")) fails :needs_size(3)
  expect exercise(3, each("swap+swap", "swap+free", "free+free")) succeeds
}

fn least_size(lessons: Text, scalings: Size) -> Int {
  Lessons { ..(Lessons.read(lessons) else panic("not lessons")), scalings }.least_size()
}

test least_size {
  "plain", 1          => 2
  "plain", 2          => 3
  "plain", 3          => 3
  "plain", 4          => 4
  "plain", 7          => 5
  "fraction", 1       => 2
  "contradiction", 1  => 2
  "contradiction", 3  => 3
  "swap", 1           => 3
  "swap", 3           => 4
  "swap+swap", 1      => 3
  "swap+swap+swap", 1 => 4
  "free", 1           => 3
  "free", 2           => 3
  "free", 3           => 4
  "swap+free", 2      => 4
  "free+free", 1      => 4
  "free+free", 3      => 4
  "free+free", 4      => 5
}

test "a scaling adds a division, and leaves the other operations as they were" {
  lessons = each("swap", "fraction", "free", "swap+swap", "contradiction")
  size = each(3, 4, 9)
  without = exercise(size, lessons).tally()
  divisions = if lessons == "contradiction" { 0 } else { without.divisions + 1 }
  expect exercise(size, "scale+{lessons}").tally() == Tally { ..without, scalings: 1, divisions }
}

test "only a scaling that can't be dodged meets an exercise" {
  expect exercise(2, "scale").is_met_by(worked("2 3 5; 3 4 7"))
  expect not exercise(2, "scale").is_met_by(worked("2 3 5; 3 5 8"))  // y needs no dividing.
  expect not exercise(2, each("scale", "plain")).is_met_by(worked("2 3 5; 1 1 2"))
  expect not exercise(2, "plain").is_met_by(worked("2 3 5; 3 5 8"))
}

fn operations(size: SystemSize, lessons: Text) -> (Int, Int, Int, Int) {
  tally = exercise(size, lessons).tally()
  (tally.swaps, tally.eliminations, tally.divisions, tally.substitutions)
}

test operations {
  2, "plain"         => (0, 1, 1, 1)
  2, "free"          => (0, 1, 0, 0)
  2, "fraction+free" => (0, 1, 1, 0)
  3, "plain"         => (0, 3, 2, 3)
  3, "swap+fraction" => (1, 2, 2, 3)
  3, "free"          => (0, 3, 1, 1)
  3, "contradiction" => (0, 3, 0, 0)
  4, "free+free"     => (0, 5, 1, 1)
}

test "a problem with the right lessons but less work doesn't meet the exercise" {
  plain = exercise(2, "plain")
  expect plain.is_met_by(worked("1 1 3; 2 4 10"))
  expect not plain.is_met_by(worked("1 1 3; 1 2 5"))  // There's nothing to divide.
  expect not plain.is_met_by(worked("1 2 4; 1 4 7"))  // It has a fraction.
}
