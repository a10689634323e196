fn worded(prompt: Prompt, choices: List<Choice>) -> Text {
  Question { skill: "grammar", prompt, choices, answer: 0, difficulty: 0 }.fingerprint()
}

test "case, spacing and the order of choices don't make a new question" {
  original = worded("Où est le café ?", ["ici", "là"])
  expect worded(" où  est\nle CAFE\u{301} ?", ["Là ", "ici"]) == original
  expect worded("Où est le café ?", ["ici", "la"]) != original
  expect worded("Où est le thé ?", ["ici", "là"]) != original
  expect worded("a b", ["c", "d"]) != worded("a", ["b c", "d"])
}

// Saved fingerprints can't be worked out again, since the bank drops a question's old wordings. So
// if this ever changes, every question that's already been met can come back under a new id.
test "a fingerprint is the same in every release" {
  expect worded("Où est  le CAFÉ ?", ["Là", "ici"])
    == "524b04b149279486932001654616edd60805d4c550e0fb07f7eb382124933d7f"
}

test "a question that can't be marked is refused" {
  valid = `{"skill":"s","prompt":"p","choices":["a","b"],"answer":1,"difficulty":0.5}`
  expect json.try_decode<Question>(valid) is not none

  (good, bad) = each(
    (`"answer":1`, `"answer":2`),
    (`"answer":1`, `"answer":-1`),
    (`"b"`, `"a"`),
    (`,"b"],"answer":1`, `],"answer":0`),
    (`"p"`, `""`),
    ("0.5", "-6.5"),
  )
  expect json.try_decode<Question>(valid.replace(good, bad)) is none
}
