// The day's orders, and how they're read from the cooperative's waiting list and from CSV.
import csv
import json
import ./cooperative {
  Amount, Cooperative, Farm, Feed, InvalidInput, InvalidOption, Name, WaitingOrder, is_name,
  name_rule,
}
import ./sheet
import ./spaces

pub data Order { id: Name, farm: Farm, feed: Feed, min_kg: Amount, max_kg: Amount }
  where min_kg <= max_kg

// Each order's place among the day's, where 0 is the most urgent.
pub type Turns { by_id: Map<Text, Int> }

pub fn Turns.new(orders: [Order]) -> Turns {
  var by_id = Map<Text, Int>()
  for turn, order in orders { by_id[order.id] = turn }
  Turns { by_id }
}

pub fn Turns.of(self, order: Order) -> Int {
  @by_id.get(order.id) else panic("the order is one of the day's")
}

data Row { order: Text, farm: Text, feed: Text, min_kg: Text, max_kg: Text }
Row is csv.Csv

// The orders that an earlier day left waiting, checked as rows of the CSV are.
pub fn waiting(known: Cooperative) -> List<Order> {
  var orders = List<Order>(), ids = Set<Text>()
  for listed in known.waiting {
    row = Row.of(listed).trimmed(known, spaces.text_padding)
    place = "waiting order {row.order}"
    if not ids.add(row.order) { fail mistake(place, "it's listed twice") }
    if known.has_delivered(row.order) { fail mistake(place, "it was already delivered") }
    orders.push(row.to_order(known, place))
  }

  orders
}

fn Row.of(listed: WaitingOrder) -> Row {
  Row {
    order: listed.order,
    farm: listed.farm,
    feed: listed.feed,
    min_kg: "{listed.min_kg}",
    max_kg: "{listed.max_kg}",
  }
}

fn Row.trimmed(self, known: Cooperative, padding: AsciiSet) -> Row {
  Row {
    order: spaces.trim(@order, padding),
    farm: spaces.trim_name(@farm, padding, name => known.farms.any(listed => listed.name == name)),
    feed: spaces.trim_name(@feed, padding, name => known.feeds.any(listed => listed.name == name)),
    min_kg: spaces.trim(@min_kg, padding),
    max_kg: spaces.trim(@max_kg, padding),
  }
}

// Returns the orders that still wait and those that are cancelled, each in the order that they had.
pub fn cancel(waiting: [Order], numbers: [Text]) -> (List<Order>, List<Order>) {
  claim if succeeds { is_permutation(result.0 + result.1, waiting) }
  claim if succeeds {
    every order in result.0 { not numbers.has(order.id) }
  }

  claim if succeeds {
    every order in result.1 { numbers.has(order.id) }
  }

  for at, number in numbers {
    option = "--cancel {json.quote(number)}"
    if numbers[..at].has(number) { fail InvalidOption { message: "{option}: it's given twice" } }
    if not waiting.any(order => order.id == number) {
      fail InvalidOption { message: "{option}: no such order is waiting" }
    }
  }

  kept = waiting.filter(order => not numbers.has(order.id))
  (kept, waiting.filter(order => numbers.has(order.id)))
}

// Returns the day's orders, the most urgent first: those that were waiting, and then the CSV's as
// they're listed. A row for an order that was waiting only changes its range.
pub fn parse(text: Str, known: Cooperative, waiting: [Order]) -> List<Order> {
  claim if succeeds { begins_with(result, waiting) }

  parse_rows(text, known, waiting) catch e {
    match e {
      csv.ParseError(problem) => fail InvalidInput { message: "{problem}" }
      csv.RecordError(problem) => fail InvalidInput { message: "{problem}" }
      InvalidInput(problem) => fail problem
    }
  }
}

// Each order that was waiting has kept its turn, its farm and its feed.
spec fn begins_with(orders: [Order], waiting: [Order]) -> Bool {
  waiting.size <= orders.size and every turn, order in waiting {
    orders[turn].id == order.id
      and identical(orders[turn].farm, order.farm)
      and orders[turn].feed == order.feed
  }
}

fn parse_rows(text: Str, known: Cooperative, waiting: [Order]) -> List<Order> {
  claim if succeeds { begins_with(result, waiting) }

  separator = sheet.guess_separator(text)
  filled = sheet.blank_empty_rows(text, separator)
  var reader = sheet.named_reader(filled, separator, csv.column_names<Row>())
  var orders = copy waiting, ids = Set<Text>()
  while reader.next() {
    row = reader.decode<Row>().trimmed(known, spaces.cell_padding)
    row.check_number(known, reader.line, edit ids)
    row.merge_into(edit orders, waiting, known, "line {reader.line}")
  }

  orders
}

// `ids` has the numbers of the rows above, and gains this one.
fn Row.check_number(self, known: Cooperative, line: Int, edit ids: Set<Text>) {
  if not is_name(@order) {
    fail InvalidInput { message: "order: {name_rule}, on line {line}" }
  }

  place = "line {line}"
  if not ids.add(@order) { fail mistake(place, "order {@order} is listed twice") }
  if known.has_delivered(@order) { fail mistake(place, "order {@order} was already delivered") }
}

// Changes the range of the waiting order that has this number, or else adds an order at the end.
fn Row.merge_into(
  self,
  edit orders: List<Order>,
  waiting: [Order],
  known: Cooperative,
  place: Str,
) {
  proved require begins_with(orders, waiting)
  claim begins_with(orders, waiting)

  if waiting.find_where(order => order.id == @order) is some(turn) {
    orders[turn] = @change_range(waiting[turn], place)
  } else {
    orders.push(@to_order(known, place))
  }
}

fn Row.to_order(self, known: Cooperative, place: Str) -> Order {
  farm = known.farms.first_where(listed => listed.name == @farm)
    else fail mistake(place, "unknown farm {json.quote(@farm)}")
  feed = known.feeds.first_where(listed => listed.name == @feed)
    else fail mistake(place, "unknown feed {json.quote(@feed)}")
  @order_for(farm, feed, place)
}

fn Row.change_range(self, waiting: Order, place: Str) -> Order {
  if @farm != waiting.farm.name or @feed != waiting.feed.name {
    wanted = "farm {json.quote(waiting.farm.name)} and feed {json.quote(waiting.feed.name)}"
    fail mistake(place, "order {@order} is already waiting, with {wanted}")
  }

  @order_for(waiting.farm, waiting.feed, "{place}, order {@order}")
}

fn Row.order_for(self, farm: Farm, feed: Feed, place: Str) -> Order {
  min_kg = parse_kg(@min_kg, "min_kg", place)
  max_kg = parse_kg(@max_kg, "max_kg", place)
  if min_kg > max_kg { fail mistake(place, "min_kg is above max_kg") }
  Order { id: @order, farm, feed, min_kg, max_kg }
}

// Takes only digits, since "5.000" may mean five kilograms or five tonnes.
fn parse_kg(cell: Str, column: Str, place: Str) -> Amount {
  if cell.parse_digits(10) is some(number) and Amount.of(number) is some(kg) { return kg }
  fail mistake(place, "{column} must be from 1 to 1000000000, in digits alone")
}

fn mistake(place: Str, problem: Str) -> InvalidInput {
  InvalidInput { message: "{place}: {problem}" }
}
