// What a designer requires of a gap.
import ./dimensions { ExactSpan }
import ./lengths { Length, exact }

// Says that the gap from the feature `from` to the feature `to` must be at least `min` and at most
// `max`. It locates nothing.
pub data Requirement { name: Text, from: Text, to: Text, min: Length? = none, max: Length? = none }

pub spec fn Requirement.has_valid_limits(self) -> Bool {
  if @min is some(least) and @max is some(most) { return least <= most }
  @min is not none or @max is not none
}

// Says whether one part's gap satisfies the requirement. The numbers here are half-picometres.
pub spec fn Requirement.allows(self, halves: Int) -> Bool { @allows_all(halves, halves) }

// The margin is the most by which the gap could be widened on both sides, and still be allowed.
pub spec fn Requirement.has_margin(self, smallest: Int, largest: Int, margin: Int) -> Bool {
  @allows_all(smallest - margin, largest + margin)
    and not @allows_all(smallest - margin - 1, largest + margin + 1)
}

pub spec fn Requirement.allows_all(self, smallest: Int, largest: Int) -> Bool {
  (@min is not some(least) or 2 * least.units <= smallest)
    and (@max is not some(most) or largest <= 2 * most.units)
}

// Returns how many half-picometres the gap could shrink by and still meet `min`, which is negative
// if it's already too small. That may be more than a Length holds.
internal fn Requirement.room_to_shrink(self, gap: ExactSpan) -> i128? {
  gap.smallest.halves - exact(try @min).halves
}

// The same, for growing and still meeting `max`.
internal fn Requirement.room_to_grow(self, gap: ExactSpan) -> i128? {
  exact(try @max).halves - gap.largest.halves
}

// Why a drawing doesn't take a requirement.
pub data BadRequirement { name: Text, fault: Fault }

pub type Fault = repeated_name | undeclared_feature(Text) | same_ends | no_limits | limits_crossed

pub BadRequirement is Shown {
  fn text(self) -> Text {
    match @fault {
      :repeated_name => "two requirements are named '{@name}'"
      :undeclared_feature(feature) =>
        "the requirement '{@name}' ends at '{feature}', which isn't a declared feature"
      :same_ends => "the requirement '{@name}' goes from a feature to itself"
      :no_limits => "the requirement '{@name}' needs a min, a max or both"
      :limits_crossed => "the requirement '{@name}' has a min above its max"
    }
  }
}

// Something that a requirement needs worked out can't be held as a Length.
pub data TooLong { requirement: Text, quantity: Quantity }

pub type Quantity = gap | margin | bound

pub TooLong is Shown {
  fn text(self) -> Text {
    "the {@quantity.name} for '{@requirement}' is beyond 9,000 km, "
      + "which is the longest length that can be held"
  }
}
