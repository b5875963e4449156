// Searches a drawing for a way to locate each of its features.
import graph
import ./dimensions { Dimension, Direction }
import ./drawings { are_valid }
import ./forests { Forest }

// Locates every feature, from the first one of its group.
pub fn locate(features: [Text], dimensions: [Dimension]) -> Forest {
  proved require are_valid(dimensions, features)
  claim result.dimensions == dimensions
  claim every feature: Text { result.has(feature) == features.has(feature) }

  exits = exits_without_loops(features, dimensions)
  var forest = Forest.new(dimensions)
  for start, datum in features {
    invariant has_only(forest, features)

    if forest.has(datum) { continue }
    forest.add_datum(datum)
    var pending: List<Size> = [start]
    while pending.pop() is some(at) {
      for exit in exits[at] {
        if forest.has(features[exit.feature]) { continue }
        forest.extend(exit.dimension, exit.direction)
        prove features.has(dimensions[exit.dimension].from)
          and features.has(dimensions[exit.dimension].to)
        pending.push(exit.feature)
      }
    }
  }

  forest
}

spec fn has_only(forest: Forest, features: [Text]) -> Bool {
  every feature: Text {
    if forest.has(feature) { features.has(feature) }
  }
}

// A way to leave a feature. It has the positions of the dimension, and of the feature it leads to.
type Exit { dimension: Size, direction: Direction, feature: Size }

// Returns each feature's exits. A dimension is left out if earlier ones already join its ends, so
// that a rejection blames the dimension that was drawn last.
fn exits_without_loops(features: [Text], dimensions: [Dimension]) -> List<List<Exit>> {
  var positions = Map<Text, Size>()
  for position, feature in features { positions[feature] = position }

  var exits = List.filled(features.size, List<Exit>()), joined = graph.UnionFind.new()
  for index, dimension in dimensions {
    from = positions[dimension.from]
    to = positions[dimension.to]
    if not joined.union(from, to) { continue }
    exits[from].push(Exit { dimension: index, direction: :forward, feature: to })
    exits[to].push(Exit { dimension: index, direction: :backward, feature: from })
  }

  exits
}
