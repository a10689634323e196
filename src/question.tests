fn written(prompt: Prompt, choices: List<Choice>) -> Question {
  Question { skill: "grammar", prompt, choices, answer: 0, difficulty: 0 }
}

fn worded(prompt: Prompt, choices: List<Choice>) -> Text { written(prompt, choices).fingerprint() }

test "case, spacing and the order of choices don't make a new question" {
  original = worded("Où est le café ?", ["ici", "là"])
  expect worded(" où  est\nle CAFE\u{301} ?", ["Là ", "ici"]) == original
  expect worded("Où est le café ?", ["ici", "la"]) != original
  expect worded("Où est le thé ?", ["ici", "là"]) != original
  expect worded("a b", ["c", "d"]) != worded("a", ["b c", "d"])
}

// Each is a small letter and its capital, in a language that a school may teach.
const letters: List<(Text, Text)> = [
  ("a", "A"),
  ("é", "É"),
  ("ß", "SS"),
  ("i", "İ"),
  ("ı", "I"),
  ("ς", "Σ"),
  ("я", "Я"),
  ("我", "我"),
  ("?", "?"),
  ("_", "_"),
]

// Nothing, spaces, and characters that pasted text brings along unseen.
const gaps: List<Text> = [
  "",
  " ",
  "\n",
  "\u{a0}",
  "\u{202f}",
  "\u{3000}",
  "\u{ad}",
  "\u{200b}",
  "\u{200f}",
  "\u{feff}",
]

type Pick = Int where 0 <= it < 10
data Keystroke { letter: Pick, is_capital: Bool, is_decomposed: Bool, gap: Pick }

fn typed_simply(keys: [Keystroke]) -> Text { keys.map(key => letters[key.letter].0).join("") }

fn typed_freely(keys: [Keystroke]) -> Text {
  var text = ""
  for key in keys {
    (small, capital) = letters[key.letter]
    letter = if key.is_capital { capital } else { small }
    text.add(if key.is_decomposed { unicode.nfd(letter) } else { letter })
    text.add(gaps[key.gap])
  }

  text
}

type Keystrokes = List<Keystroke> where 1 <= it.size <= 20

test "however a question is typed, it's the same question, until a letter is added" (
  prompt: Keystrokes,
  choice: Keystrokes,
  extra: Keystroke,
) {
  original = worded(typed_simply(prompt), [typed_simply(choice), "0"])
  expect worded(typed_freely(prompt), ["0", typed_freely(choice)]) == original
  expect worded(typed_freely(prompt + [extra]), ["0", typed_freely(choice)]) != original
  expect worded(typed_freely(prompt), ["0", typed_freely(choice + [extra])]) != original
}

test "no letter of any alphabet makes a new question by its case" {
  for code in 0..0x20000 {
    letter = "{Char.of(u32(code)) else continue}"
    for other in [unicode.upper(letter), unicode.lower(letter)] {
      if other != letter {
        expect worded(other, ["a", "b"]) == worded(letter, ["a", "b"])
      }
    }
  }
}

// Saved fingerprints can't be worked out again, since the bank drops a question's old wordings. So
// if this ever changes, every question that's already been met can come back under a new id.
test "a fingerprint is the same in every release" {
  question = written("Où est  le CAFÉ ?", ["Là", "ici"])
  expect question.fingerprint()
    == "f5cd1b8d95f60e9bf8b923a9ee5b259f0cb76fc15fc925393e331fb1ae78a813"
  expect question.former_fingerprint()
    == "524b04b149279486932001654616edd60805d4c550e0fb07f7eb382124933d7f"
}

test "a question that can't be marked is refused" {
  valid = `{"skill":"s","prompt":"p","choices":["a","b"],"answer":1,"difficulty":0.5}`
  expect json.try_decode<Question>(valid) is not none

  (good, bad) = each(
    (`"answer":1`, `"answer":2`),
    (`"answer":1`, `"answer":-1`),
    (`"b"`, `"a"`),
    (`,"b"],"answer":1`, `],"answer":0`),
    (`"p"`, `""`),
    ("0.5", "-6.5"),
  )
  expect json.try_decode<Question>(valid.replace(good, bad)) is none
}
