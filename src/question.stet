// A multiple-choice question, as staff write it.
import codec
import json { Json }
import sha256
import unicode
import ./ability { Rating }
import ./plan { are_distinct, Level, Name }

pub type Prompt = Text where not it.is_blank() and it.size <= 8_000, "must have 1 to 8,000 bytes"
pub type Choice = Text where not it.is_blank() and it.size <= 500, "must have 1 to 500 bytes"

// `answer` is the position of the right choice, from 0.
pub data Question {
  skill: Name,
  prompt: Prompt,
  choices: List<Choice>,
  answer: Size,
  difficulty: Level,
}
  where 2 <= choices.size <= 10, "needs 2 to 10 choices",
    are_distinct(choices), "has the same choice twice",
    answer < choices.size, "needs an answer that is the position of a choice, from 0"

pub Question is Json

pub fn Question.rating(self) -> Rating {
  Rating { difficulty: @difficulty, choice_count: @choices.size }
}

// All that a student reads of it.
pub fn Question.texts(self) -> List<Text> {
  [Text(@skill), Text(@prompt)] + @choices.map(choice => Text(choice))
}

// Two questions have the same fingerprint if a student would take them for the same one: they
// differ only in case, in spacing, in invisible characters or in the order of their choices.
pub fn Question.fingerprint(self) -> Text { @digest(bare_letters) }

// Older releases saved this fingerprint, and it's all that's left of a wording that they replaced.
pub fn Question.former_fingerprint(self) -> Text {
  @digest(text => unicode.name_key(unicode.words(text).join(" ")))
}

fn Question.digest(self, plain: fn(Str) -> Text) -> Text {
  lines = [plain(@prompt)] + @choices.map(choice => plain(choice)).sorted()
  codec.hex(sha256.sha256(lines.join("\n")))
}

// Giving a question another skill, rating or right choice doesn't make it a new one.
pub proof fn only_wording_counts(a: Question, b: Question) {
  require a.prompt == b.prompt and a.choices == b.choices

  claim a.fingerprint() == b.fingerprint()
}

// This decides whether two questions are one, so it drops case, spaces and every joiner, which
// don't make a question new to a student. `as_shown` in spelling.stet keeps more, to tell choices
// apart. Fingerprints are saved, so what this returns must never change.
//
// I is the capital of both i and the Turkish ı, and İ is the Turkish capital of i, so all four have
// to count as one letter.
fn bare_letters(text: Str) -> Text {
  visible = unicode.split_where(text, c => c.is_space() or unicode.is_default_ignorable(c)).join("")
  unicode.name_key(visible.replace("ı", "i")).replace("i\u{307}", "i")
}
