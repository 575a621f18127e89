test "a percentage is read exactly" {
  expect read_share("12.5") == 125_000
  expect read_share(" 0.0001 % ") == 1
  expect read_share("100") == whole
}

test "what isn't a percentage is refused" {
  expect read_share(each("", "-1", "100.0001", "0.00001", "NaN", "ten", "1,5")) is none
}

// The proofs about what's printed stop at `percent_text`, so this tries all that it can be given.
test "every share reads back as it was written" {
  set_time_limit(120s)
  for share in 0..=whole { expect read_share(percent_text(share)) == share }
}

test "a blend has to total exactly 100%" {
  expect Blend([333_300, 333_300, 333_400]).shares.size == 3
  expect Blend([333_300, 333_300, 333_300]) fails WrongTotal { total: 999_900 }
  expect Blend([whole, 0, 1]) fails WrongTotal { total: 1_000_001 }
}
