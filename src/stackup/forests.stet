// Locates each feature from one other, so that there's at most one chain between any two.
import ./chains { has_no_repeats, is_chain, is_walk }
import ./dimensions { Dimension, Direction, Link }

// Each connected group of features has one datum. A feature is `depth` links away from its datum,
// and `via` is the last of those links.
pub data Location { datum: Text, depth: Size, via: Link? }

pub type Forest {
  pub readonly dimensions: List<Dimension>,
  pub readonly locations: Map<Text, Location> = Map(),
}
  claim every feature, location in @locations {
    is_anchored(@dimensions, @locations, feature, location)
  }

  claim every _, location in @locations { location.depth < @locations.size }

// The feature is a datum, or is one link further from its datum than another feature is.
pub spec fn is_anchored(
  dimensions: [Dimension],
  locations: Map<Text, Location>,
  feature: Str,
  location: Location,
) -> Bool {
  link = location.via else return location.datum == feature and location.depth == 0
  parent = locations.get(link.from()) else return false
  link.to() == feature
    and dimensions.has(link.dimension)
    and parent.datum == location.datum
    and parent.depth + 1 == location.depth
}

// Returns a forest in which no feature is located yet.
pub fn Forest.new(take dimensions: List<Dimension>) -> Forest { Forest { dimensions } }

pub fn Forest.has(self, feature: Str) -> Bool { @locations.has(feature) }

pub fn Forest.add_datum(edit self, feature: Str) {
  require not @has(feature)

  @locations[feature] = Location { datum: feature, depth: 0, via: none }
}

// Locates a new feature, by following the dimension at `index` from one that's already located.
pub fn Forest.extend(edit self, index: Size, direction: Direction) {
  require index < @dimensions.size
  claim every feature: Text {
    @has(feature)
      == ((old self).has(feature)
        or feature == @dimensions[index].from
        or feature == @dimensions[index].to)
  }

  claim @extends(old self)
  claim @share_a_datum(@dimensions[index].from, @dimensions[index].to)

  link = Link { dimension: @dimensions[index], direction }
  parent = @locations.get(link.from()) else panic("a link starts at a located feature")
  if @has(link.to()) { panic("a feature is only located once") }
  location = Location { datum: parent.datum, depth: parent.depth + 1, via: link }
  @locations[link.to()] = location
}

pub spec fn Forest.datum_of(self, feature: Str) -> Text? { @locations.get(feature)?.datum }

// Every feature that the earlier forest located still has the same datum.
pub spec fn Forest.extends(self, earlier: Forest) -> Bool {
  every feature: Text {
    if earlier.has(feature) { @datum_of(feature) == earlier.datum_of(feature) }
  }
}

pub spec fn Forest.share_a_datum(self, a: Str, b: Str) -> Bool {
  @locations.get(a) is some(first)
    and @locations.get(b) is some(second)
    and first.datum == second.datum
}

// Returns true if a chain joins the two features, without tracing it.
pub fn Forest.connects(self, from: Str, to: Str) -> Bool {
  require @has(from), @has(to)
  claim result == @share_a_datum(from, to)

  @locations[from].datum == @locations[to].datum
}

// Returns true if the dimension is the one that locates either of its ends.
pub fn Forest.uses(self, dimension: Dimension) -> Bool {
  @is_located_by(dimension.from, dimension) or @is_located_by(dimension.to, dimension)
}

pub fn Forest.is_located_by(self, feature: Str, dimension: Dimension) -> Bool {
  @locations.get(feature) is some(location)
    and location.via is some(link)
    and link.dimension == dimension
}

// Returns the chain between two features, or none if they have different datums. It takes time in
// proportion to the chain's length.
pub fn Forest.chain(self, from: Str, to: Str) -> List<Link>? {
  require @has(from), @has(to)
  claim never panics
  claim terminates
  claim (result is not none) == @share_a_datum(from, to)
  claim if result is some(links) { is_chain(@dimensions, links, from, to) }
  claim if result is some(links) {
    every link in links { @uses(link.dimension) }
  }

  if not @connects(from, to) { return none }

  // The deeper end climbs toward the datum, until the two meet.
  var near = from, far = to, from_start = List<Link>(), from_end = List<Link>()
  while near != far {
    invariant @share_a_datum(near, far)
    invariant @is_climb(from_start, from, near, far)
    invariant @is_climb(from_end, to, far, near)

    // Neither list can outgrow the forest, so a proof knows that this function returns.
    invariant from_start.size <= @depth(from) - @depth(near) and from_start.size < 1 << 32
    invariant from_end.size <= @depth(to) - @depth(far) and from_end.size < 1 << 32

    invariant every a in from_start {
      every b in from_end { a.from() != b.from() }
    }

    decreases @locations[near].depth + @locations[far].depth

    if @locations[near].depth >= @locations[far].depth {
      near = @climb(near, edit from_start)
    } else {
      far = @climb(far, edit from_end)
    }
  }

  from_start + from_end.reversed().map(link => link.reversed())
}

// Adds the link that leads from the feature toward its datum, and returns where that arrives.
fn Forest.climb(self, feature: Str, edit links: List<Link>) -> Str {
  if @locations[feature].via is not some(link) { panic("only a datum has no link") }
  links.push(link.reversed())
  link.from()
}

pub spec fn Forest.depth(self, feature: Str) -> Int {
  if @locations.get(feature) is some(location) { location.depth } else { 0 }
}

// The links lead from `start` toward its datum as far as `reached`, and have left no feature that
// the climb from the other end, now at `other`, could still come to.
spec fn Forest.is_climb(self, links: [Link], start: Str, reached: Str, other: Str) -> Bool {
  is_chain(@dimensions, links, start, reached) and every link in links {
    @locations.get(link.from()) is some(location)
      and location.via == link.reversed()
      and location.depth > @depth(reached)
      and location.depth >= @depth(other)
      and link.from() != other
  }
}
