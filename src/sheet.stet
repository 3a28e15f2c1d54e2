// A CSV file as a spreadsheet writes it: its separator, its empty rows and its header.
import csv
import ./cooperative { InvalidInput }
import ./spaces

// A French spreadsheet separates its cells with semicolons.
const separators: [csv.Separator; 2] = [',', ';']

pub fn guess_separator(text: Str) -> csv.Separator {
  // Spaces that aren't plain could sway the guess, and so could empty rows. Which rows are empty
  // depends on the separator, so those of either kind are left out.
  var sample = spaces.plain(text)
  for separator in separators { sample = blank_empty_rows(sample, separator) }
  csv.guess_separator(sample)
}

// Turns each empty row below the header into a blank line, which a reader skips but still counts.
// A named reader can't be left to find them, since it refuses a row that isn't as wide as the
// header.
pub fn blank_empty_rows(text: Str, separator: csv.Separator) -> Text {
  var reader = csv.reader(text, separator), lines = text.split('\n').list(), is_header = true

  // Invalid CSV is left for the named reader to report, after any mistake in the rows above it.
  while (reader.next() catch _ { false }) {
    if not is_header and reader.row.all(cell => cell.char_list().all(spaces.is_space)) {
      lines[reader.line - 1] = ""
    }

    is_header = false
  }

  lines.join("\n")
}

// A reader of the rows below the header, which has to name these columns. Case and the spaces
// around a name don't matter there.
pub fn named_reader(text: Str, separator: csv.Separator, columns: [Text]) -> csv.Reader {
  var reader = csv.named_reader(text, separator)
  reader.rename_columns(name => spaces.trim(name).lower_ascii())
  for column in columns {
    if not reader.names.has(column) {
      fail InvalidInput { message: "line 1: there's no column named {column}" }
    }
  }

  reader
}
