fn within_a_tenth(recorded: Str, seen: Str) -> Comparison? {
  compare(recorded, seen, :absolute(try Number.parse("0.1")))
}

test within_a_tenth {
  "1,2,3", "1.1,19e-1,+3"                 => some(:matched)
  "1,2,3", "1,2.11,2.89"                  => some(:out_of_tolerance(2, 3, 1))
  "1,2,3", "3,2,1"                        => some(:out_of_tolerance(2, 3, 0))
  "1,2,3", "1,2,3.1000000000000000000001" => some(:out_of_tolerance(1, 3, 2))
  "1,2,3", "1,2"                          => some(:other_size(3, 2))
  "1,2", "1,2,3"                          => some(:other_size(2, 3))
}

test "a trace has two or more numbers, and nothing else" {
  other =
    each("", "1", ",", "1,", ",1", "1,2,", "1,,2", "1,NaN", "1,2V", "1;2", `"1,2"`, "1,1e10000")
  expect within_a_tenth("1,2", other) is none
  expect within_a_tenth(other, "1,2") is none
}
