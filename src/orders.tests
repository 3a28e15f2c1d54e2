const example: Str = embed "../example/cooperative.json"
const header = "order,farm,feed,min_kg,max_kg\n"

fn read_orders(text: Str) -> List<Order> { parse(text, cooperative.parse(example)) }

fn complaint(rows: Str) -> Text {
  _ = read_orders("{header}{rows}") catch e { return e.message }
  "accepted"
}

test "an order gets its farm and its feed" {
  orders = read_orders("{header}7,Kerbrat,pig,900,1100\n")
  expect orders.size == 1
  expect orders[0].id == "7" and orders[0].min_kg == 900 and orders[0].max_kg == 1100
  expect orders[0].feed.kg_per_m3 == 600 and orders[0].farm.location.latitude == 48.302
}

test "a French spreadsheet's file is read" {
  expect read_orders("\u{feff}Order;Farm;Feed;min_kg;max_kg\r\n7; GAEC des Chênes ;pig;9;11\r\n")
    == read_orders("{header}7,GAEC des Chênes,pig,9,11")
}

test "a day may have no orders, but the file needs its header" {
  expect read_orders(header).is_empty()
  expect read_orders("") fails InvalidInput { .. }
  expect read_orders("7,Kerbrat,pig,900,1100") fails InvalidInput { .. }
}

test "a mistake is reported with its line" {
  expect complaint("7,Nowhere,pig,1,2") == `line 2: unknown farm "Nowhere"`
  expect complaint("7,Kerbrat,hay,1,2") == `line 2: unknown feed "hay"`
  expect complaint("7,Kerbrat,pig,3,2") == "line 2: min_kg is above max_kg"
  expect complaint("7,Kerbrat,pig,2,2\n7,Kerbrat,dairy,1,2") == "line 3: order 7 is listed twice"
  expect complaint("7,Kerbrat,pig,2").contains("line 2")
  expect complaint(",Kerbrat,pig,2,2").contains("line 2")
}

test "a weight has to be a plain number in range" {
  kg = each("0", "-1", "5.000", "", "1000000001", "99999999999999999999")
  expect complaint("7,Kerbrat,pig,1,{kg}")
    == "line 2: max_kg must be from 1 to 1000000000, in digits alone"
}

test "a spreadsheet's cleared rows are skipped" {
  cleared = "order;farm;feed;min_kg;max_kg\r\n;;;;\r\n1;Kerbrat;pig;5000;5500\r\n ; ;;;\r\n"
    + "2;Pen ar Hoat;dairy;7000;7500\r\n;;;;\r\n;;\r\n"
  expect read_orders(cleared)
    == read_orders("{header}1,Kerbrat,pig,5000,5500\n2,Pen ar Hoat,dairy,7000,7500\n")
}

test "an empty row counts in the line numbers" {
  expect complaint(",,,,\n1,Kerbrat,pig,5000,5500\n,,,,\n,Pen ar Hoat,dairy,3000,3500\n")
    .contains("line 5")
}
