// The spaces that are ignored in the dispatcher's files. Pasted text can have any of Unicode's
// space separators, such as the no-break space, and they look just like a plain one.
import unicode

pub fn is_space(char: Char) -> Bool { unicode.category(char) is :space_separator }

// Also removes tabs.
pub fn trim_cell(cell: Str) -> Str {
  unicode.trim_where(cell, char => is_space(char) or char == '\t')
}

// Also removes all that `Str.trim` does.
pub fn trim(text: Str) -> Str {
  unicode.trim_where(text, char => is_space(char) or char is '\t' | '\n' | '\r' | '\u{c}')
}

// The same text, with a plain space for each space.
pub fn plain(text: Str) -> Text {
  var spaced = ""
  for char in text.chars {
    spaced.push_char(if is_space(char) { ' ' } else { char })
  }

  spaced
}

// The same JSON, with a plain space for each space that's outside its strings.
pub fn plain_in_json(text: Str) -> Text {
  var spaced = "", is_quoted = false, is_escaped = false
  for char in text.chars {
    spaced.push_char(if not is_quoted and is_space(char) { ' ' } else { char })
    if char == '"' and not is_escaped { is_quoted = not is_quoted }
    is_escaped = char == '\\' and not is_escaped
  }

  spaced
}
