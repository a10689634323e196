// Makes sure that people can tell apart the texts that they have to choose among.
// These checks aren't a `where`, since saved questions and plans that break them have to stay
// readable.
import error
import unicode

pub fn check_no_controls(texts: [Text], what: Literal) {
  if texts.any(text => text.chars.any(is_control)) {
    fail error.bad_request("the {what} has a control character", code: "control_character")
  }
}

fn is_control(c: Char) -> Bool { unicode.category(c) == :control and not c.is_space() }

pub fn check_distinct(texts: [Text], what: Literal) {
  if Set.of(texts.map(text => as_shown(text))).size != texts.size {
    fail error.bad_request("two {what} look the same", code: "look_alike")
  }
}

// Case, word breaks and joiners that show are kept, since a question may be about just those.
// `bare_letters` in question.stet drops them, to find repeated questions. That goes into saved
// fingerprints, and this isn't saved, so only this can change.
fn as_shown(text: Str) -> Text {
  visible = without_idle_joiners(unicode.split_where(text, leaves_no_mark).join(""))
  unicode.nfc(unicode.words(visible).join(" "))
}

fn leaves_no_mark(c: Char) -> Bool { unicode.is_default_ignorable(c) and not is_joiner(c) }

// These are invisible themselves, but can change the shape of what's beside them.
const non_joiner = '\u{200c}'
const joiner = '\u{200d}'

fn is_joiner(c: Char) -> Bool { c == non_joiner or c == joiner }

fn without_idle_joiners(text: Str) -> Text {
  var kept = "", rest = text, left = ' '
  loop {
    (plain, from_joiners) = unicode.split_prefix_where(rest, c => not is_joiner(c))
    kept.add(plain)
    if from_joiners.is_empty() { return kept }

    (run, after) = unicode.split_prefix_where(from_joiners, is_joiner)
    var joiners = run.char_list()
    joiners.dedup()
    left = plain.char_list().last_where(c => not is_part_of_previous(c)) else left
    right = after.chars.first() else ' '
    is_in_emoji = joiners == [joiner] and is_emoji(left) and is_emoji(right)
    if is_in_emoji or is_reshaped(left) or is_reshaped(right) {
      for c in joiners { kept.push_char(c) }
    }

    rest = after
  }
}

// A mark that several scripts share, such as an Arabic vowel, or an emoji's skin tone.
fn is_part_of_previous(c: Char) -> Bool {
  unicode.script(c) == :inherited or c is '\u{1f3fb}'..='\u{1f3ff}'
}

// A letter or a mark of a script whose letters join up, or combine into clusters.
fn is_reshaped(c: Char) -> Bool {
  (unicode.is_letter(c) or unicode.category(c) is :nonspacing_mark | :spacing_mark)
    and unicode.script(c) is :arabic | :syriac | :nko | :mandaic | :adlam | :hanifi_rohingya
      | :mongolian | :devanagari | :bengali | :gurmukhi | :gujarati | :oriya | :tamil | :telugu
      | :kannada | :malayalam | :sinhala | :myanmar | :khmer | :balinese | :javanese
}

// The first and the last code point of each range, in turn.
const emoji_ranges: List<Int> =
  unicode.property_ranges("Extended_Pictographic") else panic("Unicode has this property")

fn is_emoji(c: Char) -> Bool {
  emoji_ranges.chunks(2).any(range => range[0] <= Int(c) <= range[1])
}
