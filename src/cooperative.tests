const example: Str = embed "../example/cooperative.json"

// Returns the complaint about the example after a change to its text.
fn complaint(before: Str, after: Str) -> Text {
  _ = parse(example.replace(before, after)) catch e { return e.message }
  "accepted"
}

test "the example is read, and a truck makes one trip unless it says otherwise" {
  cooperative = parse(example)
  expect cooperative.trucks.map(truck => Int(truck.trips)) == [1, 2]
  expect cooperative.trucks[0].compartments[1] == Compartment { litres: 6000, carried: ["broiler"] }
}

test "a misspelled feed is refused wherever it is" {
  expect complaint(`"never_after": ["broiler"]`, `"never_after": ["Broiler"]`)
    == `feed medicated piglet: unknown feed "Broiler"`
  expect complaint(`"pipe_carried": []`, `"pipe_carried": ["hay"]`)
    == `truck Iveco 19, pipe: unknown feed "hay"`
  expect complaint(`["dairy"]`, `["diary"]`)
    == `truck Renault 26, compartment 1: unknown feed "diary"`
}

test "a name can't be used twice" {
  expect complaint(`"name": "layer"`, `"name": "pig"`) == `two feeds are named "pig"`
  expect complaint("Pen ar Hoat", "Kerbrat") == `two farms are named "Kerbrat"`
  expect complaint("Renault 26", "Iveco 19") == `two trucks are named "Iveco 19"`
}

test "a history or a rule that's left out isn't taken to be empty" {
  expect complaint(`, "carried": []`, "") == `"trucks[0].compartments[4].carried": is needed`
  expect complaint(`"pipe_carried": [],`, "") == `"trucks[1].pipe_carried": is needed`
  expect complaint(`, "never_after": ["broiler"]`, "") == `"feeds[4].never_after": is needed`
}

test "a bad value or an unknown field is refused" {
  expect complaint("650", "0") == `"feeds[0].kg_per_m3": must be 1 to 1000000000`
  expect complaint("48.178", "148.178") == `"mill.latitude": must be from -90 to 90`
  expect complaint("Kerbrat", `Ker\nbrat`)
    == `"farms[2].name": must not be blank or hold control characters`
  expect complaint("trips", "trip")
    == `"trucks[1]": line 34: trip isn't allowed here. Did you mean trips?`
}

test "a file that's written reads back the same" (mill: Location, name: Name, numbers: List<Text>) {
  waiting = WaitingOrder { order: name, farm: name, feed: name, min_kg: 1, max_kg: 1_000_000_000 }
  day = Cooperative { ..parse(example), mill, waiting: [waiting], delivered: numbers }
  expect parse(day.to_json()) == day
}

test "the step is from 1 to a billion, and 1 if it's left out" {
  expect parse(example).step_kg() == 1
  step_kg = each(1, 50, 1_000_000_000)
  day = parse(example.replace(`"nearby_km"`, "\"round_kg\": {step_kg}, \"nearby_km\""))
  expect day.step_kg() == step_kg
}

test "any other step is refused by name" {
  step = each("0", "-50", "12.5", "1000000001", "1e400", `"50"`, "null", "true", "[50]", `{}`)
  expect complaint(`"nearby_km"`, "\"round_kg\": {step}, \"nearby_km\"").starts_with(`"round_kg": `)
}

test "the step is written only if it was given" (step_kg: Amount) {
  expect not parse(example).to_json().contains("round_kg")
  day = Cooperative { ..parse(example), round_kg: step_kg }
  expect parse(day.to_json()).round_kg == step_kg
}
