import ./tests/helpers/samples { glazed_cake, recipe_of }

test "a recipe that's reached in two ways is listed once, in name order" {
  graph = glazed_cake()
  expect graph.affected("egg") == ["cake", "glaze", "mix"]
  expect graph.affected("flour") == ["cake", "mix"]
  expect graph.affected("cake") == []
}

test "a recipe that's replaced or removed no longer uses its old parts" {
  var graph = glazed_cake()
  graph.put("mix", recipe_of(["egg", "rye"]))
  expect graph.affected("flour") == []
  expect graph.affected("rye") == ["cake", "mix"]

  graph.remove("cake")
  expect graph.affected("egg") == ["glaze", "mix"]
}
