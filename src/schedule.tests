import ./tests/helpers/samples { glazed_cake, recipe_of }

fn cake_and_tart() -> Graph {
  var graph = glazed_cake()
  graph.put("tart", recipe_of(["egg"]))
  graph
}

fn drain(take schedule: Schedule, graph: Graph) -> List<Text> {
  var order = List<Text>()
  while schedule.next(graph) is some(name) {
    schedule.remove(graph, name)
    order.push(name)
  }

  order
}

test "a recipe waits for its stale parts, and then goes ahead of later names" {
  graph = cake_and_tart()
  var schedule = Schedule.new()
  for name in [each("cake", "mix", "tart"), "glaze", "tart", "cake", "mix"] {
    schedule.add(graph, name)
  }

  expect drain(schedule, graph) == ["glaze", "mix", "cake", "tart"]
}

test "a part that isn't stale holds nothing up" {
  graph = cake_and_tart()
  var schedule = Schedule.new()
  for name in ["tart", "cake"] { schedule.add(graph, name) }
  expect drain(schedule, graph) == ["cake", "tart"]
}
