// The spaces that are ignored in the dispatcher's files. Pasted text can have any of Unicode's
// space separators, such as the no-break space, and they look just like a plain one.
import unicode

// The ASCII characters that are ignored around a value. In a row of the CSV, a line break isn't.
pub const cell_padding = ascii_set(" \t")
pub const text_padding = ascii_set(" \t\n\r\u{c}")

pub fn is_space(char: Char) -> Bool { unicode.category(char) is :space_separator }

// Removes the padding and the spaces around a text.
pub fn trim(text: Str, padding: AsciiSet = text_padding) -> Str {
  unicode.trim_where(text, char => {
    if Ascii.of(Int(char)) is some(byte) { padding.has(byte) } else { is_space(char) }
  })
}

// Like `trim`, for the name of a farm or a feed. A listed name may itself begin or end with a
// no-break space, so the text is first looked up with only its padding removed.
pub fn trim_name(text: Str, padding: AsciiSet, is_listed: fn(Str) -> Bool) -> Str {
  spelled = text.trim_chars(padding)
  if is_listed(spelled) { spelled } else { trim(spelled, padding) }
}

// The same text, with a plain space for each space.
pub fn plain(text: Str) -> Text {
  var spaced = ""
  for char in text.chars {
    spaced.push_char(if is_space(char) { ' ' } else { char })
  }

  spaced
}

// The same JSON, with a plain space for each space that's outside its strings.
pub fn plain_in_json(text: Str) -> Text {
  var spaced = "", is_quoted = false, is_escaped = false
  for char in text.chars {
    spaced.push_char(if not is_quoted and is_space(char) { ' ' } else { char })
    if char == '"' and not is_escaped { is_quoted = not is_quoted }
    is_escaped = char == '\\' and not is_escaped
  }

  spaced
}
