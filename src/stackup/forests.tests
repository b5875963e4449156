import ./dimensions { Span }

fn dimension(from: Str, to: Str) -> Dimension {
  Dimension { name: "{from}{to}", from, to, span: Span { nominal: 1, smallest: 1, largest: 1 } }
}

// a -> b -> c, with d -> b as a branch, and e by itself. The dimension ac isn't used.
fn branching() -> Forest {
  var forest =
    Forest.new([dimension("a", "b"), dimension("b", "c"), dimension("d", "b"), dimension("a", "c")])
  forest.add_datum("a")
  forest.extend(0, :forward)
  forest.extend(1, :forward)
  forest.extend(2, :backward)
  forest.add_datum("e")
  forest
}

fn route(from: Str, to: Str) -> Text? {
  links = try branching().chain(from, to)
  links.map(link => "{link.dimension.name} {link.direction}").join(", ")
}

test "a chain turns where its ends' routes to the datum meet" {
  expect route("a", "c") == "ab forward, bc forward"
  expect route("c", "a") == "bc backward, ab backward"
  expect route("d", "c") == "db forward, bc forward"
  expect route("c", "d") == "bc backward, db backward"
  expect route("c", "c") == ""
}

test "features with different datums have no chain" {
  expect route("c", "e") is none and route("e", "a") is none
}

test "a dimension is used if it locates either end" {
  forest = branching()
  expect forest.dimensions.map(each_one => forest.uses(each_one)) == [true, true, true, false]
}
