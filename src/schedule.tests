import ./samples { recipe_of }

fn bakery() -> Graph {
  var graph = Graph.new()
  graph.put("mix", recipe_of(["egg"]))
  graph.put("glaze", recipe_of(["egg"]))
  graph.put("cake", recipe_of(["glaze", "mix"]))
  graph.put("tart", recipe_of(["egg"]))
  graph
}

fn drain(take schedule: Schedule, graph: Graph) -> List<Text> {
  var order = List<Text>()
  while schedule.next(graph) is some(name) {
    schedule.remove(graph, name)
    order.push(name)
  }

  order
}

test "a recipe waits for its stale parts, and then goes ahead of later names" {
  graph = bakery()
  var schedule = Schedule.new()
  for name in [each("cake", "mix", "tart"), "glaze", "tart", "cake", "mix"] {
    schedule.add(graph, name)
  }

  expect drain(schedule, graph) == ["glaze", "mix", "cake", "tart"]
}

test "a part that isn't stale holds nothing up" {
  graph = bakery()
  var schedule = Schedule.new()
  for name in ["tart", "cake"] { schedule.add(graph, name) }
  expect drain(schedule, graph) == ["cake", "tart"]
}
