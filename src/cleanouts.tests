import ./samples { Kind }

fn pipe(carried: List<Text>, kinds: List<Kind>) -> PipePlan {
  plan_pipe(carried, kinds.map(kind => kind.feed()))
}

test "a rule only goes one way" {
  expect pipe([], [:medicated, :dairy]).cleaned_before == [false, true]
  expect pipe([], [:dairy, :medicated]).cleaned_before == [false, false]
}

test "another feed in between isn't a cleanout" {
  expect pipe([], [:medicated, :pig, :dairy, :dairy])
    == PipePlan { cleaned_before: [false, false, true, false], traces_left: ["dairy"] }
}

test "a cleanout at the mill can save one on the road" {
  expect pipe(["medicated"], [:pig, :dairy])
    == PipePlan { cleaned_before: [true, false], traces_left: ["pig", "dairy"] }
}

test "the pipe isn't cleaned at the mill if that saves nothing" {
  expect pipe(["medicated"], [:pig]).cleaned_before == [false]
  expect pipe(["medicated"], [:medicated, :dairy]).cleaned_before == [false, true]
}

test "a pipe that isn't used keeps its traces" {
  expect pipe(["medicated"], []).traces_left == ["medicated"]
}

test "a feed can be forbidden to follow itself" {
  batch = Feed { name: "prescription", kg_per_m3: 500, never_after: ["prescription"] }
  expect plan_pipe([], [batch, batch]).cleaned_before == [false, true]
}
