// Wherever people choose among texts that staff wrote, they have to be able to tell them apart.
import json
import server/scenarios { Reply, TestClient }
import ./plan { Name, Plan, Skill }
import ./question { Choice, Question }
import ./samples
import ./scenes { school, upload, with_server }

with scenarios

const original = "un café"

// Offers `other` beside the original, as choices, corrected choices, classes and skills.
fn offer_everywhere(staff: TestClient, other: Str) -> List<Reply> {
  texts: List<Text> = [original, "thé", other]
  sample = samples.question("grammar", 0)
  id = upload(staff, [sample]).text_at("ids.0")
  question = Question { ..sample, choices: texts.map(text => Choice(text)) }
  names = texts.map(text => Name(text))
  skills = names.map(name => Skill { name, minimum: 1 })
  [
    upload(staff, [Question { ..question, prompt: "another" }]),
    staff.put("/questions/{id}", json.encode(question)),
    staff.put("/plan", json.encode(Plan { ..samples.plan(), classes: names })),
    staff.put("/plan", json.encode(Plan { ..samples.plan(), skills })),
  ]
}

test "no two choices, classes or skills look the same" {
  edge = each("", " ", "\u{feff}")
  space = each("  ", "\u{a0}", " \u{200b} ", "\u{200f} ")
  word = each("café", "cafe\u{301}", "ca\u{ad}fé")
  with_server(() => {
    replies = offer_everywhere(school(), "{edge}un{space}{word}{edge}")
    expect replies.map(reply => reply.status()) == [400, 400, 400, 400]
  })
}

// In Persian, the non-joiner U+200C changes the shape of the letters beside it.
test "any difference that can be seen is enough, since a question may be about just that" {
  other = each("Un café", "un cafe", "uncafé", "un café.", "un ca\u{200c}fé")
  with_server(() => {
    expect offer_everywhere(school(), other).map(reply => reply.status()) == [201, 200, 200, 200]
  })
}
