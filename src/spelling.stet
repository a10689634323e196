// Makes sure that people can tell apart the texts that they have to choose among.
import error
import unicode

// This isn't a `where`, since saved questions and plans that break it have to stay readable.
pub fn check_distinct(texts: [Text], what: Literal) {
  if Set.of(texts.map(text => as_shown(text))).size != texts.size {
    fail error.bad_request("two {what} look the same", code: "look_alike")
  }
}

// Case and word breaks are kept, since a question may be about just those.
fn as_shown(text: Str) -> Text {
  unicode.nfc(unicode.words(unicode.split_where(text, leaves_no_mark).join("")).join(" "))
}

// The two joiners are invisible themselves, but change the shape of the letters beside them.
fn leaves_no_mark(c: Char) -> Bool {
  unicode.is_default_ignorable(c) and c is not '\u{200c}' | '\u{200d}'
}
