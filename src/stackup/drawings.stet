// A drawing in which no feature is located more than one way.
import ./chains { is_chain }
import ./dimensions { Dimension, Link }
import ./forests { Forest }
import ./requirements { BadRequirement, Fault, Requirement }
import ./searches

pub type Drawing {
  internal readonly forest: Forest,
  pub readonly requirements: List<Requirement> = [],
  requirement_names: Set<Text> = Set(),
}
  // No dimension is spare: each locates a feature, so none can close a loop.
  claim every dimension in @forest.dimensions { @forest.uses(dimension) }

  // A name is enough to pick a dimension out.
  claim every a in @forest.dimensions {
    every b in @forest.dimensions { a.name != b.name or a == b }
  }

  claim every requirement in @requirements { is_valid_in(@forest, requirement) }
  claim every name: Text {
    @requirement_names.has(name) == is_taken(name, @requirements)
  }

// Why a drawing is rejected.
pub type Rejection =
  | repeated_feature(feature: Text)
  | repeated_dimension(dimension: Text)
  | undeclared_feature(dimension: Text, feature: Text)
  | same_ends(dimension: Text)
  | over_dimensioned(Conflict)

// `dimension` is the first in the drawing that closes a loop, and `rival` is the chain of earlier
// dimensions that already joins its ends. `others` names the later ones that also close loops.
pub data Conflict { dimension: Dimension, rival: List<Link>, others: List<Text> }

pub Rejection is Shown {
  fn text(self) -> Text {
    match self {
      :repeated_feature(feature) => "the feature '{feature}' is declared twice"
      :repeated_dimension(dimension) => "two dimensions are named '{dimension}'"
      :undeclared_feature(dimension, feature) =>
        "the dimension '{dimension}' ends at '{feature}', which isn't a declared feature"
      :same_ends(dimension) => "the dimension '{dimension}' goes from a feature to itself"
      :over_dimensioned(conflict) => conflict.describe()
    }
  }
}

fn Conflict.describe(self) -> Text {
  rival = @rival.map(link => "'{link.dimension.name}'").join(" + ")
  var text = "over-dimensioned: '{@dimension.to}' is located from '{@dimension.from}' "
  text.add("both by '{@dimension.name}' and by {rival}")
  if not @others.is_empty() {
    others = @others.map(name => "'{name}'").join(", ")
    text.add("; other dimensions that close a loop: {others}")
  }

  text
}

// Checks a drawing, in time that's about in proportion to its size.
pub fn Drawing.new(features: [Text], dimensions: [Dimension]) -> Drawing fails Rejection {
  claim never panics
  claim terminates
  claim if succeeds {
    result.forest.dimensions == dimensions and result.requirements.is_empty()
  }

  claim if succeeds {
    every feature: Text { result.forest.has(feature) == features.has(feature) }
  }

  // A drawing is accepted only if it's well formed, and then nothing but a real loop rejects it.
  claim if is_well_formed(features, dimensions) {
    succeeds or fails :over_dimensioned(_)
  } else {
    fails
  }

  claim if fails :over_dimensioned(conflict) { competes(dimensions, conflict) }

  // laws.stet shows from this that each dimension that's named is on a loop, and no loop is missed.
  claim if fails :over_dimensioned(conflict) {
    any forest: Forest {
      forest.dimensions == dimensions and names_the_spares(conflict, forest)
    }
  }

  check_names(features, dimensions)
  forest = searches.locate(features, dimensions)
  spare = dimensions.filter(dimension => not forest.uses(dimension))
  if spare.first() is some(dimension) {
    rival = forest.chain(dimension.from, dimension.to) else panic("a spare dimension closes a loop")
    others = spare[1..].map(other => other.name)
    conflict = Conflict { dimension, rival, others }
    prove conflict.names() == spare.map(one => one.name)
    prove names_the_spares(conflict, forest)
    fail Rejection.over_dimensioned(conflict)
  }

  Drawing { forest }
}

pub fn Drawing.dimensions(self) -> [Dimension] { @forest.dimensions }

// Adds a requirement after those that the drawing already has.
pub fn Drawing.add_requirement(edit self, take requirement: Requirement) fails BadRequirement {
  claim never panics
  claim terminates
  claim succeeds
    == (is_valid_in(@forest, requirement) and not is_taken(requirement.name, old @requirements))
  claim @requirements
    == if succeeds { old @requirements + [requirement] } else { old @requirements }

  // Gaps come from the forest alone, so a requirement changes none of them.
  claim identical(@forest, old @forest)

  if @fault_in(requirement) is some(fault) { fail BadRequirement { name: requirement.name, fault } }
  @requirement_names.add(requirement.name)
  @requirements.push(requirement)
}

fn Drawing.fault_in(self, requirement: Requirement) -> Fault? {
  Requirement { name, from, to, .. } = requirement
  if @requirement_names.has(name) { return :repeated_name }
  if not @forest.has(from) { return :undeclared_feature(from) }
  if not @forest.has(to) { return :undeclared_feature(to) }
  if from == to { return :same_ends }
  match (requirement.min, requirement.max) {
    (none, none) => :no_limits
    (some(least), some(most)) if least > most => :limits_crossed
    else => none
  }
}

// The requirement joins two different features, and has limits that don't cross.
pub spec fn is_valid_in(forest: Forest, requirement: Requirement) -> Bool {
  forest.has(requirement.from)
    and forest.has(requirement.to)
    and requirement.from != requirement.to
    and requirement.has_valid_limits()
}

pub spec fn chain_for(forest: Forest, requirement: Requirement) -> List<Link>? {
  if not is_valid_in(forest, requirement) { return none }
  forest.chain(requirement.from, requirement.to)
}

// Some requirement can't be judged, since no chain joins its ends.
pub spec fn Drawing.has_unconnected(self) -> Bool {
  any requirement in @requirements { chain_for(@forest, requirement) is none }
}

pub spec fn is_taken(name: Str, requirements: [Requirement]) -> Bool {
  any requirement in requirements { requirement.name == name }
}

// The conflict's dimension and its rival are separate chains between the same two features.
pub spec fn competes(dimensions: [Dimension], conflict: Conflict) -> Bool {
  dimensions.has(conflict.dimension)
    and is_chain(dimensions, conflict.rival, conflict.dimension.from, conflict.dimension.to)
    and every link in conflict.rival { link.dimension != conflict.dimension }
}

pub spec fn Conflict.names(self) -> [Text] { [@dimension.name] + @others }

// The conflict names just the dimensions that the forest connects everything without.
pub spec fn names_the_spares(conflict: Conflict, forest: Forest) -> Bool {
  (every dimension in forest.dimensions {
    forest.share_a_datum(dimension.from, dimension.to)
      and (forest.uses(dimension) or conflict.names().has(dimension.name))
  })
    and every name in conflict.names() {
      any dimension in forest.dimensions { dimension.name == name and not forest.uses(dimension) }
    }
}

// No name is given twice, and each dimension joins two different features of the drawing.
pub spec fn is_well_formed(features: [Text], dimensions: [Dimension]) -> Bool {
  are_distinct(features) and are_valid(dimensions, features)
}

pub spec fn are_distinct(features: [Text]) -> Bool {
  every j in 0..features.size { not features[..j].has(features[j]) }
}

pub spec fn are_valid(dimensions: [Dimension], features: [Text]) -> Bool {
  every j, dimension in dimensions {
    features.has(dimension.from)
      and features.has(dimension.to)
      and dimension.from != dimension.to
      and every i in 0..j { dimensions[i].name != dimension.name }
  }
}

fn check_names(features: [Text], dimensions: [Dimension]) {
  claim succeeds == is_well_formed(features, dimensions)
  claim never fails :over_dimensioned(_)
  claim if succeeds { features.size < 1 << 32 }  // A Set has no room for more.

  var declared = Set<Text>()
  for at, feature in features {
    invariant every name: Text { declared.has(name) == features[..at].has(name) }
    invariant are_distinct(features[..at])
    invariant declared.size == at

    if declared.has(feature) { fail Rejection.repeated_feature(feature) }
    declared.add(feature)
  }

  var names = Set<Text>()
  for at, dimension in dimensions {
    invariant every name: Text {
      names.has(name) == dimensions[..at].any(done => done.name == name)
    }

    invariant are_valid(dimensions[..at], features)

    Dimension { name, from, to, .. } = dimension
    if names.has(name) { fail Rejection.repeated_dimension(name) }
    if not declared.has(from) { fail Rejection.undeclared_feature(name, from) }
    if not declared.has(to) { fail Rejection.undeclared_feature(name, to) }
    if from == to { fail Rejection.same_ends(name) }
    names.add(name)
  }
}
