fn score_of(a: Str, b: Str) -> Int { score(masking.mask(a), masking.mask(b)) }

test "numbers and formatting don't lower a score" {
  expect score_of("Wait <b>5</b> minutes.", "Wait 10 minutes.") == 100
}

test "case, punctuation or a missing number costs a point" {
  expect score_of("Wait 5 minutes.", each("wait 5 minutes.", "Wait 5 minutes?", "Wait minutes."))
    == 99
}

test "each word that's replaced, added or dropped costs its share" {
  expect score_of("Open the red valve", "Open the blue valve") == 75
  expect score_of("Open the red valve", "Open the big red valve") == 80
  expect score_of("Open the red valve", "Open the valve") == 75
  expect score_of("Dog bites man", "Man bites dog") == 33
}

test "sentences with no word in common score nothing" {
  expect score_of("1 2 3 4 apples", "1 2 3 4 pears") == 0
  expect score_of("Apples", "") == 0
  expect score_of("!", "?") == 0
}
