// Searches a drawing for a way to locate each of its features.
import graph
import ./dimensions { Dimension, Direction, Link }
import ./drawings { are_distinct, is_well_formed }
import ./forests { Forest }

// Locates every feature, from the first one of its group.
pub fn locate(features: [Text], dimensions: [Dimension]) -> Forest {
  proved require is_well_formed(features, dimensions) and features.size < 1 << 32
  claim never panics
  claim terminates
  claim result.dimensions == dimensions
  claim every feature: Text { result.has(feature) == features.has(feature) }

  // The search misses no connection.
  claim every dimension in dimensions { result.share_a_datum(dimension.from, dimension.to) }

  exits = exits_without_loops(features, dimensions)
  var forest = Forest.new(dimensions)
  for start, datum in features {
    invariant forest.dimensions == dimensions
    invariant has_only(forest, features)
    invariant every at in 0..start { forest.has(features[at]) }
    invariant is_explored_except([], forest, features, exits)

    if forest.has(datum) { continue }
    forest.add_datum(datum)
    locate_group(edit forest, features, exits, start)
  }

  prove follows_every_exit(forest, features, exits)
  forest
}

// Locates all that can be reached from the feature at `start`.
fn locate_group(edit forest: Forest, features: [Text], exits: [List<Exit>], start: Size) {
  proved require start < features.size and forest.has(features[start])
  proved require are_exits(exits, features, forest.dimensions) and are_two_way(exits)
  proved require are_distinct(features) and has_only(forest, features)
  proved require is_explored_except([start], forest, features, exits)
  claim never panics
  claim terminates
  claim forest.dimensions == (old forest).dimensions
  claim has_only(forest, features) and forest.extends(old forest)
  claim is_explored_except([], forest, features, exits)

  spec before = forest
  spec datum = forest.datum_of(features[start])
  var pending: List<Size> = [start]
  while pending.pop() is some(at) {
    invariant forest.dimensions == before.dimensions
    invariant has_only(forest, features) and forest.extends(before)
    invariant every next in pending {
      next < features.size and forest.datum_of(features[next]) == datum
    }

    invariant is_explored_except(pending, forest, features, exits)

    // A feature only becomes pending as it's located, which happens once.
    decreases unlocated(forest, features) + pending.size

    spec left = unlocated(forest, features) + pending.size
    for taken, exit in exits[at] {
      invariant unlocated(forest, features) + pending.size <= left
      invariant forest.dimensions == before.dimensions
      invariant has_only(forest, features) and forest.extends(before)
      invariant forest.datum_of(features[at]) == datum
      invariant every next in pending {
        next < features.size and forest.datum_of(features[next]) == datum
      }

      invariant is_explored_except(pending + [at], forest, features, exits)
      invariant every done in exits[at][..taken] {
        forest.datum_of(features[done.feature]) == datum
      }

      if forest.has(features[exit.feature]) {
        // If that feature has been explored, its exit back to this one was followed.
        prove leads(exits, exit.feature, at)
        prove forest.datum_of(features[exit.feature]) == datum
        continue
      }

      spec (earlier, waiting) = (forest, pending + [at])
      forest.extend(exit.dimension, exit.direction)
      prove forest.datum_of(features[exit.feature]) == datum
      proof fewer_are_unlocated(earlier, forest, features, exit.feature)
      pending.push(exit.feature)
      prove every from in 0..features.size {
        if forest.has(features[from]) and not (pending + [at]).has(from) {
          earlier.has(features[from]) and not waiting.has(from)
        }
      }
    }
  }
}

spec fn unlocated(forest: Forest, features: [Text]) -> Int {
  features.count(feature => not forest.has(feature))
}

proof fn fewer_are_unlocated(earlier: Forest, later: Forest, features: [Text], at: Int) {
  require later.extends(earlier), 0 <= at < features.size
  require later.has(features[at]), not earlier.has(features[at])
  claim unlocated(later, features) < unlocated(earlier, features)
}

spec fn has_only(forest: Forest, features: [Text]) -> Bool {
  every feature: Text {
    if forest.has(feature) { features.has(feature) }
  }
}

// A located feature has the same datum as all that its exits lead to, unless it's still pending.
spec fn is_explored_except(
  pending: [Size],
  forest: Forest,
  features: [Text],
  exits: [List<Exit>],
) -> Bool {
  every from in 0..features.size {
    every to in 0..features.size {
      if leads(exits, from, to) and forest.has(features[from]) and not pending.has(from) {
        forest.datum_of(features[from]) == forest.datum_of(features[to])
      }
    }
  }
}

spec fn follows_every_exit(forest: Forest, features: [Text], exits: [List<Exit>]) -> Bool {
  every from in 0..features.size {
    every to in 0..features.size {
      if leads(exits, from, to) {
        forest.datum_of(features[from]) == forest.datum_of(features[to])
      }
    }
  }
}

// A way to leave a feature. It has the positions of the dimension, and of the feature it leads to.
type Exit { dimension: Size, direction: Direction, feature: Size }

spec fn leads(exits: [List<Exit>], from: Int, to: Int) -> Bool {
  0 <= from < exits.size and any exit in exits[from] { exit.feature == to }
}

spec fn are_two_way(exits: [List<Exit>]) -> Bool {
  every from in 0..exits.size {
    every to in 0..exits.size { leads(exits, from, to) == leads(exits, to, from) }
  }
}

// Each exit follows a dimension from the feature that it's listed under to the one that it names.
spec fn are_exits(exits: [List<Exit>], features: [Text], dimensions: [Dimension]) -> Bool {
  exits.size == features.size and every from in 0..exits.size {
    every exit in exits[from] {
      exit.dimension < dimensions.size and exit.feature < features.size and {
        link = Link { dimension: dimensions[exit.dimension], direction: exit.direction }
        link.from() == features[from] and link.to() == features[exit.feature]
      }
    }
  }
}

// Returns each feature's exits. A dimension is left out if earlier ones already join its ends, so
// that a rejection blames the dimension that was drawn last.
fn exits_without_loops(features: [Text], dimensions: [Dimension]) -> List<List<Exit>> {
  proved require is_well_formed(features, dimensions) and features.size < 1 << 32
  claim never panics
  claim are_exits(result, features, dimensions) and are_two_way(result)

  // Leaving those out disconnects nothing.
  claim every forest: Forest {
    if follows_every_exit(forest, features, result) {
      every dimension in dimensions {
        forest.datum_of(dimension.from) == forest.datum_of(dimension.to)
      }
    }
  }

  var positions = Map<Text, Size>()
  for position, feature in features {
    invariant every name, at in positions { at < position and features[at] == name }
    invariant every name in features[..position] { positions.has(name) }

    positions[feature] = position
  }

  var exits = List.filled(features.size, List<Exit>()), joined = graph.UnionFind.new()
  for index, dimension in dimensions {
    invariant are_exits(exits, features, dimensions)
    invariant are_two_way(exits)
    invariant every done in dimensions[..index] {
      joined.smallest_in_set(positions[done.from]) == joined.smallest_in_set(positions[done.to])
    }

    invariant every forest: Forest {
      if follows_every_exit(forest, features, exits) { keeps_together(forest, features, joined) }
    }

    from = positions[dimension.from]
    to = positions[dimension.to]
    spec before = exits
    if not joined.union(from, to) { continue }
    exits[from].push(Exit { dimension: index, direction: :forward, feature: to })
    exits[to].push(Exit { dimension: index, direction: :backward, feature: from })
    prove every a in 0..features.size {
      every b in 0..features.size {
        leads(exits, a, b)
          == (leads(before, a, b) or (a == from and b == to) or (a == to and b == from))
      }
    }
  }

  exits
}

// Features in the same set have the same datum.
spec fn keeps_together(forest: Forest, features: [Text], joined: graph.UnionFind) -> Bool {
  every a in 0..features.size {
    every b in 0..features.size {
      if joined.smallest_in_set(a) == joined.smallest_in_set(b) {
        forest.datum_of(features[a]) == forest.datum_of(features[b])
      }
    }
  }
}
