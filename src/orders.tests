import random

const example: Str = embed "../example/cooperative.json"
const header = "order,farm,feed,min_kg,max_kg\n"

fn read_orders(text: Str) -> List<Order> { parse(text, cooperative.parse(example), []) }

fn complaint(rows: Str) -> Text {
  _ = read_orders("{header}{rows}") catch e { return e.message }
  "accepted"
}

test "an order gets its farm and its feed" {
  orders = read_orders("{header}7,Kerbrat,pig,900,1100\n")
  expect orders.size == 1
  expect orders[0].id == "7" and orders[0].min_kg == 900 and orders[0].max_kg == 1100
  expect orders[0].feed.kg_per_m3 == 600 and orders[0].farm.location.latitude == 48.302
}

test "a French spreadsheet's file is read" {
  expect read_orders("\u{feff}Order;Farm;Feed;min_kg;max_kg\r\n7; GAEC des Chênes ;pig;9;11\r\n")
    == read_orders("{header}7,GAEC des Chênes,pig,9,11")
}

test "a day may have no orders, but the file needs its header" {
  expect read_orders(header).is_empty()
  expect read_orders("") fails InvalidInput { .. }
  expect read_orders("7,Kerbrat,pig,900,1100") fails InvalidInput { .. }
}

test "a mistake is reported with its line" {
  expect complaint("7,Nowhere,pig,1,2") == `line 2: unknown farm "Nowhere"`
  expect complaint("7,Kerbrat,hay,1,2") == `line 2: unknown feed "hay"`
  expect complaint("7,Kerbrat,pig,3,2") == "line 2: min_kg is above max_kg"
  expect complaint("7,Kerbrat,pig,2,2\n7,Kerbrat,dairy,1,2") == "line 3: order 7 is listed twice"
  expect complaint("7,Kerbrat,pig,2").contains("line 2")
  expect complaint(",Kerbrat,pig,2,2").contains("line 2")
}

test "a weight has to be a plain number in range" {
  kg = each("0", "-1", "5.000", "", "1000000001", "99999999999999999999")
  expect complaint("7,Kerbrat,pig,1,{kg}")
    == "line 2: max_kg must be from 1 to 1000000000, in digits alone"
}

test "a spreadsheet's cleared rows are skipped" {
  cleared = "order;farm;feed;min_kg;max_kg\r\n;;;;\r\n1;Kerbrat;pig;5000;5500\r\n ; ;;;\r\n"
    + "2;Pen ar Hoat;dairy;7000;7500\r\n;;;;\r\n;;\r\n"
  expect read_orders(cleared)
    == read_orders("{header}1,Kerbrat,pig,5000,5500\n2,Pen ar Hoat,dairy,7000,7500\n")
}

test "an empty row counts in the line numbers" {
  expect complaint(",,,,\n1,Kerbrat,pig,5000,5500\n,,,,\n,Pen ar Hoat,dairy,3000,3500\n")
    .contains("line 5")
}

// A row of up to eight cells that hold nothing but spaces.
fn empty_cells(edit rng: random.Rng) -> List<Text> {
  kinds: List<Text> = ["", "", " ", "   ", "\u{a0}", `""`, `" "`]
  List.filled_by(1 + rng.below(8), _ => kinds[rng.below(kinds.size)])
}

// The orders, or what's said to be wrong with them.
fn outcome(text: Str) -> (List<Order>, Text) {
  (read_orders(text) catch e { return ([], e.message) }, "")
}

test "a file is read with empty rows just as it is with blank lines in their place" {
  var rng = random.new(u64(each(0..400)))
  separator = each(",", ";")
  ending = each("\n", "\r\n")

  // Some remarks could pass for rows of their own, or for a sign of the other separator.
  other = if separator == "," { ";" } else { "," }
  remarks: List<Text> = ["", " a{other}".repeat(9), "\"a\n{separator}\n\""]
  remark = remarks[rng.below(remarks.size)]
  var with_blank_lines = "order,farm,feed,min_kg,max_kg,remark".replace(",", separator)
  var with_empty_rows = copy with_blank_lines
  for id in 0..rng.below(5) {
    for _ in 0..rng.below([1, 3, 30][rng.below(3)]) {
      with_blank_lines.add(ending)
      with_empty_rows.add("{ending}{empty_cells(edit rng).join(separator)}")
    }

    // Now and then it's a row with a mistake, or the file ends with the empty rows.
    if rng.below(4) == 0 { continue }
    farm = if rng.below(8) == 0 { "Nowhere" } else { "Kerbrat" }
    row = "{id},{farm},pig,1,2,".replace(",", separator) + remark
    with_blank_lines.add("{ending}{row}")
    with_empty_rows.add("{ending}{row}")
  }

  expect outcome(with_empty_rows) == outcome(with_blank_lines)
}

test "a row with anything in any cell isn't skipped" {
  var rng = random.new(u64(each(0..40)))
  (separator, other) = each((",", ";"), (";", ","))
  var cells = empty_cells(edit rng)
  cells[rng.below(cells.size)] =
    each("x", " 0 ", "\t", "\u{200b}", other, "\"{separator}\"", `""""`, "\"\n\"", "\"")
  rows = "{header}7,Kerbrat,pig,1,2\n".replace(",", separator) + cells.join(separator)
  expect outcome(rows).1.contains("line 3")
}

test "an empty row above the header is still refused" {
  expect outcome(",,,,\n{header}").1 == "line 1: there's no column named order"
}

// The example's cooperative, with these orders waiting, after it delivered 90 and 91.
fn with_waiting(entries: [Text]) -> Cooperative {
  fields = `"waiting": [ENTRIES], "delivered": ["90", " 91 "], "trucks"`
  cooperative.parse(example.replace(`"trucks"`, fields.replace("ENTRIES", entries.join(", "))))
}

const waits_7 = `{ "order": "7", "farm": "Kerbrat", "feed": "pig", "min_kg": 10, "max_kg": 20 }`
const waits_3 = `{ "order": "3", "farm": "Kerbrat", "feed": "dairy", "min_kg": 30, "max_kg": 40 }`

// Each of the day's orders with its range, or what's said to be wrong.
fn merged(entries: [Text], rows: Str) -> Text {
  {
    known = with_waiting(entries)
    orders = parse("{header}{rows}", known, waiting(known))
    orders.map(order => "{order.id}: {order.min_kg}-{order.max_kg}").join(", ")
  } catch e {
    e.message
  }
}

test "waiting orders come first, as they're listed" {
  expect merged([waits_7, waits_3], "1,Kerbrat,pig,1,2") == "7: 10-20, 3: 30-40, 1: 1-2"
  expect merged([waits_7, waits_3], "") == "7: 10-20, 3: 30-40"
}

test "a row changes a waiting order's range, and the order keeps its turn" {
  rows = "1,Kerbrat,pig,1,2\n3,Kerbrat,dairy,5,6\n7,Kerbrat,pig,8,9"
  expect merged([waits_7, waits_3], rows) == "7: 8-9, 3: 5-6, 1: 1-2"
}

test "spaces don't make a waiting order a different one" {
  spaced = waits_7.replace(`"7"`, `" 7 "`).replace("Kerbrat", "Kerbrat ").replace("pig", " pig")
  expect merged([spaced], "7,Kerbrat,pig,8,9") == "7: 8-9"
  expect merged([waits_7, spaced], "") == "waiting order 7: it's listed twice"
}

test "a row can't give a waiting order another farm or feed" {
  other = each("Pen ar Hoat,pig", "Kerbrat,dairy", "Nowhere,pig", "Kerbrat,hay")
  expect merged([waits_7], "1,Kerbrat,pig,1,2\n7,{other},8,9")
    == `line 3: order 7 is already waiting, with farm "Kerbrat" and feed "pig"`
}

test "a waiting order gets at most one new range, which is checked" {
  expect merged([waits_7], "7,Kerbrat,pig,8,9\n7,Kerbrat,pig,8,9")
    == "line 3: order 7 is listed twice"
  expect merged([waits_7], "7,Kerbrat,pig,9,8") == "line 2, order 7: min_kg is above max_kg"
}

fn waiting_complaint(before: Str, after: Str) -> Text {
  merged([waits_3, waits_7.replace(before, after)], "")
}

test "a mistake in a waiting order is reported with its number" {
  expect waiting_complaint("Kerbrat", "Nowhere") == `waiting order 7: unknown farm "Nowhere"`
  expect waiting_complaint("pig", "hay") == `waiting order 7: unknown feed "hay"`
  expect waiting_complaint("10", "21") == "waiting order 7: min_kg is above max_kg"
  expect waiting_complaint("7", "3") == "waiting order 3: it's listed twice"
  expect waiting_complaint(`, "max_kg": 20`, "")
    == `waiting order 7: "waiting[1].max_kg": is needed`
  expect waiting_complaint("max_kg", "most").starts_with(`waiting order 7: "waiting[1]": `)
}

test "a waiting order's weight has to be a plain number in range" {
  kg = each("0", "-1", "5.000", "1e1", `"10"`, "null", "1000000001", "99999999999999999999")
  expect waiting_complaint("10", kg).starts_with(`waiting order 7: "waiting[1].min_kg": `)
}

test "a waiting order's number has to be text that can be printed" {
  number = each("7", `" "`, `"7\n8"`)
  expect waiting_complaint(`"7"`, number).starts_with(`"waiting[1].order": `)
}

test "a number that can't be printed gets the same complaint in both files" {
  expect waiting_complaint(`"7"`, `"7\n8"`) == "\"waiting[1].order\": {name_rule}"
  expect complaint("\"7\n8\",Kerbrat,pig,1,2") == "order: {name_rule}, on line 2"
}

test "an order that was delivered is refused, in the CSV and in the waiting list" {
  number = each("90", "91")
  expect merged([], "1,Kerbrat,pig,1,2\n {number} ,Kerbrat,pig,1,2")
    == "line 3: order {number} was already delivered"
  expect waiting_complaint("7", number) == "waiting order {number}: it was already delivered"
}

test "a number that's only like a delivered one is accepted" {
  number = each("9", "090", "901")
  expect merged([], "{number},Kerbrat,pig,1,2") == "{number}: 1-2"
}

// Unicode's category Zs, without the plain space.
const other_spaces = "\u{a0}\u{1680}\u{2000}\u{2001}\u{2002}\u{2003}\u{2004}\u{2005}\u{2006}"
  + "\u{2007}\u{2008}\u{2009}\u{200a}\u{202f}\u{205f}\u{3000}"

// The orders of a day whose two files have `~` wherever a space may go, or what's said to be wrong.
fn day_spaced_by(space: Str, file: Str, rows: Str) -> (List<Order>, Text) {
  {
    known = cooperative.parse(file.replace("~", space))
    (parse(rows.replace("~", space), known, waiting(known)), "")
  } catch e {
    ([], e.message)
  }
}

// Keeps some of the `~` marks, with a tab here and there if that's asked for.
fn with_some_marks(text: Str, has_tabs: Bool, edit rng: random.Rng) -> Text {
  marks: List<Text> = ["", "", "~", "~~", " ~ ", if has_tabs { "~\t~" } else { "~" }]
  var marked = ""
  for at, part in text.split('~').list() {
    marked += if at == 0 { part } else { marks[rng.below(marks.size)] + part }
  }

  marked
}

test "wherever a space is ignored, so is any other space separator" {
  var rng = random.new(u64(each(0..30)))
  space = "{each(other_spaces.char_list())}"
  lists = `
    ~"waiting"~:~[~{ "order": "~7~", "farm": "~Kerbrat~", "feed": "~pig~",
    ~"min_kg":~10~, "max_kg": 20 }~],~"delivered": ["~90~"~,~"a\"~", "b\\"~],~"trucks"
    `
  file = with_some_marks("~" + example.replace(`"trucks"`, lists) + "~", false, edit rng)

  // Some rows repeat a number, or have a mistake.
  var rows = "~Order~,~farm~,~feed~,~min_kg~,~max_kg~\n"
  for _ in 0..rng.below(4) {
    number = ["1", "2", "3", "4", "7", "7", "90", ""][rng.below(8)]
    farm = ["~Kerbrat~", "\"~Kerbrat~\"", "~Kerbrat~", "~Pen ar Hoat~"][rng.below(4)]
    rows += if rng.below(4) == 0 { "~,\"~\",~\n" } else { "~{number}~,{farm},~pig~,~1~,~2~\n" }
  }

  rows = with_some_marks(rows.replace(",", each(",", ";")), rng.below(4) == 0, edit rng)
  expect day_spaced_by(space, file, rows) == day_spaced_by(" ", file, rows)
}

test "spaces inside a name or a number have to match" {
  expect complaint("7,Pen\u{a0}ar Hoat,pig,1,2").starts_with("line 2: unknown farm")
  expect complaint("7,Kerbrat,pig,1,1\u{202f}000").starts_with("line 2: max_kg must be")
  expect merged([waits_7.replace("7", "7\u{a0}a")], "7 a,Kerbrat,pig,1,2")
    == "7\u{a0}a: 10-20, 7 a: 1-2"
}

test "nothing else that's blank counts as a space" {
  blank = each("\u{200b}", "\u{2028}", "\u{85}", "\u{b}", "\"\n\"")
  expect complaint("{blank},,,,").contains("line 2")
  expect complaint("7,Kerbrat,pig,1,2{blank}").contains("line 2")
}

test "a farm or a feed whose own name ends in a no-break space can be ordered for" {
  known = cooperative.parse(
    example.replace("Pen ar Hoat", "Kerbrat\u{a0}").replace("layer", "layer\u{a0}")
  )
  orders = parse("{header}1,Kerbrat\u{a0},layer\u{a0},1,2\n2,Kerbrat,pig,1,2", known, [])
  expect orders.map(order => order.farm.name[..]) == ["Kerbrat\u{a0}", "Kerbrat"]
}
