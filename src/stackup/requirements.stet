// What a designer requires of a gap.
import ./lengths { Length }

// Says that the gap from the feature `from` to the feature `to` must be at least `min` and at most
// `max`. It locates nothing.
pub data Requirement { name: Text, from: Text, to: Text, min: Length? = none, max: Length? = none }

// Why a drawing doesn't take a requirement.
pub data BadRequirement { name: Text, fault: Fault }

pub type Fault = repeated_name | undeclared_feature(Text) | same_ends | no_limits | limits_crossed

pub BadRequirement is Shown {
  fn text(self) -> Text {
    match @fault {
      :repeated_name => "two requirements are named '{@name}'"
      :undeclared_feature(feature) =>
        "the requirement '{@name}' ends at '{feature}', which isn't a declared feature"
      :same_ends => "the requirement '{@name}' goes from a feature to itself"
      :no_limits => "the requirement '{@name}' needs a min, a max or both"
      :limits_crossed => "the requirement '{@name}' has a min above its max"
    }
  }
}
