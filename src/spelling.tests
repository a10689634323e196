// Wherever people choose among texts that staff wrote, they have to be able to tell them apart.
import json
import server/scenarios { Reply, TestClient }
import ./plan { Name, Plan, Skill }
import ./question { Choice, Prompt, Question }
import ./samples
import ./scenes { correct, refusal, school, upload, with_server }
import ./state as states

with scenarios

// Offers `other` beside the original, as choices, corrected choices, classes and skills.
fn offer_everywhere(staff: TestClient, other: Str, original: Str = "un café") -> List<Reply> {
  texts: List<Text> = [original, "thé", other]
  sample = samples.question("grammar", 0)
  id = upload(staff, [sample]).text_at("ids.0")
  question = Question { ..sample, choices: texts.map(text => Choice(text)) }
  names = texts.map(text => Name(text))
  skills = names.map(name => Skill { name, minimum: 1 })
  [
    upload(staff, [Question { ..question, prompt: "another" }]),
    correct(staff, id, question),
    staff.put("/plan", json.encode(Plan { ..samples.plan(), classes: names })),
    staff.put("/plan", json.encode(Plan { ..samples.plan(), skills })),
  ]
}

// Only an upload names the entry that was refused.
fn refused_everywhere(reason: Str) -> List<Text> {
  ["{reason} questions[0]", reason, reason, reason]
}

test "no two choices, classes or skills look the same" {
  edge = each("", " ", "\u{feff}")
  space = each("  ", "\u{a0}", " \u{200b} ", "\u{200f} ")
  word = each("café", "cafe\u{301}", "ca\u{ad}fé")
  with_server(() => {
    replies = offer_everywhere(school(), "{edge}un{space}{word}{edge}")
    expect replies.map(reply => reply.status()) == [400, 400, 400, 400]
  })
}

test "any difference that can be seen is enough, since a question may be about just that" {
  other = each("Un café", "un cafe", "uncafé", "un café.")
  with_server(() => {
    expect offer_everywhere(school(), other).map(reply => reply.status()) == [201, 200, 200, 200]
  })
}

test "a joiner that can't be seen makes no difference" {
  (original, other) = each(
    ("lives", "lives\u{200d}"),
    ("lives", "lives\u{200c}"),
    ("café", "café\u{200d}"),
    ("un café", "un ca\u{200c}fé"),
    ("A1", "A1\u{200c}"),
  )

  with_server(() => {
    replies = offer_everywhere(school(), other, original)
    expect replies.map(reply => refusal(reply)) == refused_everywhere("400 look_alike")
  })
}

test "a joiner that reshapes letters or makes an emoji is a difference, and so is another script" {
  (original, other) = each(
    ("میخواهم", "می\u{200c}خواهم"),
    ("क्ष", "क्\u{200d}ष"),
    ("👩💻", "👩\u{200d}💻"),
    ("cop", "\u{441}\u{43e}\u{440}"),
  )

  with_server(() => {
    replies = offer_everywhere(school(), other, original)
    expect replies.map(reply => reply.status()) == [201, 200, 200, 200]
  })
}

test "no choice, class or skill has a control character" {
  (original, other) = each(("lives", "lives\u{1}"), ("lives", "lives\u{7f}"), ("A1", "A1\u{1}"))
  with_server(() => {
    replies = offer_everywhere(school(), other, original)
    expect replies.map(reply => refusal(reply)) == refused_everywhere("400 control_character")
  })
}

test "a question's prompt and skill have no control character, apart from white space" {
  with_server(() => {
    head = school()
    sample = Question { ..samples.question("grammar", 0), prompt: "She\n\t___ here." }
    added = upload(head, [sample])
    expect added.status() == 201

    prompt: Prompt = "She ___ there.\u{7f}"
    for question in [Question { ..sample, prompt }, Question { ..sample, skill: "grammar\u{1}" }] {
      expect refusal(upload(head, [question])) == "400 control_character questions[0]"
      corrected = correct(head, added.text_at("ids.0"), question)
      expect refusal(corrected) == "400 control_character"
    }
  })
}

// Returns the code that the pair is refused with, as choices and as classes, or "" if it's taken.
fn verdict_on(first: Str, second: Str) -> Text {
  var state = states.empty()
  state.set_plan("1", samples.plan())
  question = Question { ..samples.question("grammar", 0), choices: [Choice(first), Choice(second)] }
  plan = Plan { ..samples.plan(), classes: [Name(first), Name(second)], boundaries: [0] }

  var as_choices = "", as_classes = ""
  state.add_question("q", question) catch e { as_choices = "{e.code}" }
  state.set_plan("2", plan) catch e { as_classes = "{e.code}" }
  expect as_choices == as_classes
  as_choices
}

fn every_char() -> List<Char> {
  List.filled_by(0x110000, i => Char.of(u32(i))).filter_map(c => c)
}

test "no unseen character makes a difference, anywhere in a text that it can't reshape" {
  text =
    each("un cafe\u{301}", "Ἀθῆναι", "мой", "学生です", "한국어", "שָׁלוֹם", "ไทย", "1+½", "(👩🏽) ❤")
  unseen = every_char().filter(c => {
    (unicode.is_default_ignorable(c) and unicode.category(c) != :unassigned)
      or (unicode.category(c) == :control and not c.is_space())
  })

  for c in unseen {
    code = if unicode.category(c) == :control { "control_character" } else { "look_alike" }
    for at in unicode.char_indices(text).map(it => it.0) + [text.size] {
      expect verdict_on(text, "{text[..at]}{c}{text[at..]}") == code
    }
  }
}

test "a joiner counts beside the letters and marks that it reshapes, and not merely near them" {
  joiner = each("\u{200c}", "\u{200d}")

  // Arabic, Arabic with a vowel, Syriac, Mongolian, Bengali, Tamil, Malayalam, Sinhala and Khmer.
  letter = each("ه", "هِ", "ܒ", "ᠨ", "ত্", "க்", "ന്", "ක්", "ប")
  for (before, after) in [(letter, ""), ("", letter), (letter, letter)] {
    joined = "{before}{joiner}{after}"
    expect verdict_on("{before}{after}", joined) == ""
    expect verdict_on(joined, "{before}{joiner}{joiner}{after}") == "look_alike"
  }

  for gap in [" ", "؟", "٣", "a"] {
    expect verdict_on("{letter}{gap}", "{letter}{gap}{joiner}") == "look_alike"
    expect verdict_on("{gap}{letter}", "{joiner}{gap}{letter}") == "look_alike"
  }
}

test "only U+200D joins emoji, and it does so after a skin tone or a variation selector too" {
  (first, second) = each(("👩", "💻"), ("👩🏽", "💻"), ("❤\u{fe0f}", "🔥"))
  expect verdict_on(first + second, "{first}\u{200d}{second}") == ""
  expect verdict_on(first + second, "{first}\u{200c}{second}") == "look_alike"
  expect verdict_on("{first} {second}", "{first} \u{200d}{second}") == "look_alike"
}
