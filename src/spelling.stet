// Tells when two names that were typed differently are the same to a reader.

import unicode

// Two names have the same key if they differ only in case, in how an accent is encoded, in
// invisible characters, or in the kind or number of spaces around their words.
pub fn spelling_key(name: Str) -> Text { as_seen(unicode.name_key(name)) }

fn as_seen(text: Str) -> Text {
  var visible = ""
  for c in text.chars {
    if not unicode.is_default_ignorable(c) { visible.push_char(c) }
  }

  unicode.nfc(unicode.words(visible).join(" "))
}

// Writes out the characters that a reader would miss, so that a refusal shows what to correct.
pub fn spelled_out(name: Str) -> Text {
  var text = ""
  for c in name.chars {
    if unicode.is_default_ignorable(c) or (c.is_space() and c != ' ') {
      text.add("<U+{Int(c).hex(4).upper_ascii()}>")
    } else {
      text.push_char(c)
    }
  }

  text
}
