// The day's orders, and how they're read from CSV.
import csv
import json
import ./cooperative { Amount, Cooperative, Farm, Feed, InvalidInput, Name }

pub data Order { id: Name, farm: Farm, feed: Feed, min_kg: Amount, max_kg: Amount }
  where min_kg <= max_kg

data Row { order: Name, farm: Text, feed: Text, min_kg: Text, max_kg: Text }
Row is csv.Csv

// Returns the orders as they're listed, which is the most urgent first.
pub fn parse(text: Str, known: Cooperative) -> List<Order> {
  parse_rows(text, known) catch e {
    match e {
      csv.ParseError(problem) => fail InvalidInput { message: "{problem}" }
      csv.RecordError(problem) => fail InvalidInput { message: "{problem}" }
      InvalidInput(problem) => fail problem
    }
  }
}

fn parse_rows(text: Str, known: Cooperative) -> List<Order> {
  // A French spreadsheet separates its cells with semicolons. Empty rows could sway the guess.
  separator = csv.guess_separator(blank_empty_rows(blank_empty_rows(text, ','), ';'))
  filled = blank_empty_rows(text, separator)
  var reader = csv.named_reader(filled, separator)
  reader.rename_columns(name => name.trim().lower_ascii())
  for column in csv.column_names<Row>() {
    if not reader.names.has(column) { fail mistake(1, "there's no column named {column}") }
  }

  var orders = List<Order>(), ids = Set<Text>()
  while reader.next() {
    row = reader.decode<Row>(csv.RecordOptions { trim_cells: true })
    if not ids.add(row.order) {
      fail mistake(reader.line, "order {row.order} is listed twice")
    }

    orders.push(row.to_order(known, reader.line))
  }

  orders
}

// Turns each empty row below the header into a blank line, which a reader skips but still counts.
// A named reader can't be left to find them, since it refuses a row that isn't as wide as the
// header.
fn blank_empty_rows(text: Str, separator: csv.Separator) -> Text {
  var reader = csv.reader(text, separator), lines = text.split('\n').list(), is_header = true

  // Invalid CSV is left for `parse_rows` to report, after any mistake in the rows above it.
  while (reader.next() catch _ { false }) {
    if not is_header and reader.row.all(cell => cell.bytes.all(byte => byte == ' ')) {
      lines[reader.line - 1] = ""
    }

    is_header = false
  }

  lines.join("\n")
}

fn Row.to_order(self, known: Cooperative, line: Int) -> Order {
  farm = known.farms.first_where(listed => listed.name == @farm)
    else fail mistake(line, "unknown farm {json.quote(@farm)}")
  feed = known.feeds.first_where(listed => listed.name == @feed)
    else fail mistake(line, "unknown feed {json.quote(@feed)}")
  min_kg = parse_kg(@min_kg, "min_kg", line)
  max_kg = parse_kg(@max_kg, "max_kg", line)
  if min_kg > max_kg { fail mistake(line, "min_kg is above max_kg") }
  Order { id: @order, farm, feed, min_kg, max_kg }
}

// Takes only digits, since "5.000" may mean five kilograms or five tonnes.
fn parse_kg(cell: Str, column: Str, line: Int) -> Amount {
  if cell.parse_digits(10) is some(number) and Amount.of(number) is some(kg) { return kg }
  fail mistake(line, "{column} must be from 1 to 1000000000, in digits alone")
}

fn mistake(line: Int, problem: Str) -> InvalidInput {
  InvalidInput { message: "line {line}: {problem}" }
}
