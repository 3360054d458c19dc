import ./samples { most, widest_limits, worked }

// Takes problems such as "1 2 3; 0 5 10", with a bar between one and the next.
fn code_for(problems: Text) -> Code {
  sheet_code(Sheet { keys: problems.split('|').map(rows => worked(rows, widest_limits)) })
}

test code_for {
  "-6 -3 2 11; 6 3 -1 -5; 6 7 -4 -3"                      => 971_225
  "0 1 -3 2; 4 4 4 -4; 4 6 -2 0"                          => 6_382  // The missing x counts as 0.
  "1 2 16; -1 1 -4 | 4 -2 1; 12 -5 2 | 1 -4 -6; 2 -8 -15" => 277_087
  "1 -1 10; 1 -2 13 | 1 4 4; 3 8 10 | 1 -4 -2; -3 12 12"  => 983_726
}

test "the largest numbers that the limits allow have a code" {
  expect code_for("{most} 0 {most}; 0 {most} {most}") == 639_823
  expect code_for("-{most} 0 -{most}; 0 -{most} -{most}") == 753_654
}
