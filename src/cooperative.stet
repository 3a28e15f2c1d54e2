// The cooperative's feeds, farms and trucks, the orders that an earlier day left, and how they're
// read from JSON and written back.
import json { Json }
import ./location { Location }
import ./spaces

// Kilograms, litres and the like. The bound keeps the product of two amounts within an Int.
pub type Amount = Int where 1 <= it <= 1_000_000_000

// Names are printed on tickets, where a line break could pass for an instruction.
pub type Name = Text where is_name(it), "must not be blank or hold control characters"

// Name's message, for a reader that calls `is_name` itself. A `where` can't take its message from
// a constant, so a test keeps the two alike.
pub const name_rule = "must not be blank or hold control characters"

pub fn is_name(text: Str) -> Bool {
  not text.is_blank() and not text.char_list().any(char => char.is_unsafe_to_print())
}

// `never_after`, `carried` and `pipe_carried` have no defaults, so that leaving one out can't be
// taken to mean that no cleanout is needed.
pub data Feed { name: Name, kg_per_m3: Amount, never_after: List<Text> }
pub data Farm { name: Name, location: Location }

// `carried` names every feed since the last cleanout, as a truck's `pipe_carried` does.
pub data Compartment { litres: Amount, carried: List<Text> }

// A compartment holds at most 10^15 kg, so this keeps any sum of a truck's room within an Int.
pub type Compartments = List<Compartment> where it.size <= 1000, "must be at most 1000"

pub data Truck {
  name: Name,
  max_kg: Amount,
  trips: u32 = 1,
  pipe_carried: List<Text>,
  compartments: Compartments,
}

pub data WaitingOrder { order: Name, farm: Text, feed: Text, min_kg: Amount, max_kg: Amount }

pub data Cooperative {
  mill: Location,
  nearby_km: u32,
  round_kg: Amount? = none,  // optional, so that a file without it is saved without it
  feeds: List<Feed>,
  farms: List<Farm>,
  trucks: List<Truck>,
  waiting: List<WaitingOrder> = [],  // the most urgent first
  delivered: List<Text> = [],        // the numbers of the orders on the last run's tickets
}

pub Cooperative is Json {
  is_saved = true
  null_is_none = false
}

// The step of the mill's scale.
pub fn Cooperative.step_kg(self) -> Amount { @round_kg else 1 }

// A mistake in one of the dispatcher's files.
pub data InvalidInput { message: Text }

// An option that doesn't suit the day's trucks or orders.
pub data InvalidOption { message: Text }

pub fn parse(file: Str) -> Cooperative {
  text = spaces.plain_in_json(file)
  cooperative = json.decode_strict<Cooperative>(text) catch e {
    number = waiting_order_at(e.path, text) else fail InvalidInput { message: "{e}" }
    fail InvalidInput { message: "waiting order {number}: {e}" }
  }

  check_distinct("feeds", cooperative.feeds.map(feed => feed.name[..]))
  check_distinct("farms", cooperative.farms.map(farm => farm.name[..]))
  check_distinct("trucks", cooperative.trucks.map(truck => truck.name[..]))
  for feed in cooperative.feeds {
    cooperative.check_feeds(feed.never_after, "feed {feed.name}")
  }

  for truck in cooperative.trucks {
    cooperative.check_feeds(truck.pipe_carried, "truck {truck.name}, pipe")
    for at, compartment in truck.compartments {
      cooperative.check_feeds(compartment.carried, "truck {truck.name}, compartment {at + 1}")
    }
  }

  cooperative
}

// The text of the file, indented so that the dispatcher can edit it.
pub fn Cooperative.to_json(self) -> Text {
  claim json.means(result, self)

  json.pretty(json.encode(self)) + "\n"
}

// The number of the waiting order that a path such as waiting[3].min_kg leads into.
fn waiting_order_at(path: Str, text: Str) -> Name? {
  (digits, _) = (try path.strip_prefix("waiting[")).cut(']')
  file = json.parse(text) catch _ { return none }
  Name.of(try file.at("waiting").item(try digits.parse_digits(10)).at("order").as_text())
}

// Spaces are ignored, as they are around the number in an order.
pub fn Cooperative.has_delivered(self, number: Str) -> Bool {
  @delivered.any(listed => spaces.trim(listed) == number)
}

fn check_distinct(kind: Str, names: [Str]) {
  var seen = Set<Text>()
  for name in names {
    if not seen.add(name) {
      fail InvalidInput { message: "two {kind} are named \"{name}\"" }
    }
  }
}

// A misspelled feed would match no rule, and its cleanout would be missed.
fn Cooperative.check_feeds(self, names: [Text], place: Str) {
  for name in names {
    if not @feeds.any(feed => feed.name == name) {
      fail InvalidInput { message: "{place}: unknown feed {json.quote(name)}" }
    }
  }
}
