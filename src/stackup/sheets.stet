// Reads a drawing from text such as this. README.md describes the format, and line_ends.stet reads
// each line's numbers and unit.
//
//     units mm
//     features floor rim tip centre
//     dimension depth  floor -> rim  10.5 +0.2 0
//     dimension pin    floor -> tip  0.39 ±0.005 in  # bought in
//     dimension ball   floor -> centre  half 8 ±0.01
//     require   recess tip -> rim   min 0.1 max 1
import ./dimensions { Dimension, ToleranceError }
import ./drawings { Drawing, Rejection }
import ./lengths { Unit }
import ./line_ends { read_limits, read_size, read_unit }
import ./requirements { BadRequirement, Requirement }

// A drawing, and the unit that it's drawn in. `other_units` has the unit of each dimension whose
// line is in a different one, by name.
pub data Sheet { drawing: Drawing, unit: Unit, other_units: Map<Text, Unit> = Map() }

// Returns the unit in which the named dimension's line is read.
pub fn Sheet.unit_of(self, dimension: Str) -> Unit { @other_units.get(dimension) else @unit }

pub data BadLine { number: Int, mistake: Mistake }

pub type Mistake =
  | stray_line_break
  | units_not_first
  | repeated_units
  | unknown_unit(Text)
  | unknown_statement(Text)
  | malformed_dimension
  | malformed_tolerance
  | not_a_number(Text)
  | inexact_number(Text)
  | bad_limits(ToleranceError)
  | malformed_requirement
  | bad_requirement(BadRequirement)

pub BadLine is Shown {
  fn text(self) -> Text { "line {@number}: {@mistake.describe()}" }
}

fn Mistake.describe(self) -> Text {
  match self {
    :stray_line_break => "there's a line break inside this line; end each line with LF or CR LF"
    :units_not_first => "a drawing begins with its units, as in 'units mm'"
    :repeated_units => "the units are already set; to mix them, end a dimension with its own unit"
    :unknown_unit(word) => "'{word}' isn't one of the units {lengths.unit_symbols}"
    :unknown_statement(word) => "expected 'features', 'dimension' or 'require', but found '{word}'"
    :malformed_dimension => "expected 'dimension NAME FROM -> TO [half] LENGTH TOLERANCE'"
    :malformed_tolerance => "expected a tolerance after the length, such as '+-0.1' or '+0.3 -0.1'"
    :not_a_number(word) => "'{word}' isn't a number"
    :inexact_number(word) => "'{word}' is too fine or too large to be held exactly"
    :bad_limits(:limits_crossed) => "the limits cross; write the upper one first, as in '+0.3 -0.1'"
    :bad_limits(:too_long) => "a limit is beyond 9,000 km, the longest length that can be held"
    :malformed_requirement =>
      "expected 'require NAME FROM -> TO', and then 'min X', 'max Y' or 'min X max Y'"
    :bad_requirement(why) => "{why}"
  }
}

// Fails with a BadLine, or with the Rejection of a drawing whose lines can all be read.
pub fn Sheet.read(text: Str) -> Sheet fails BadLine | Rejection {
  claim never panics
  claim terminates

  // No dimension is lost or made up on the way, so none can hide a loop.
  claim if succeeds {
    are_drawn_on(text.trim_prefix("\u{feff}").lines(), result.drawing.forest.dimensions)
  }

  // Nor is any requirement passed over.
  claim if succeeds {
    are_required_on(text.trim_prefix("\u{feff}").lines(), result.drawing.requirements)
  }

  lines = text.trim_prefix("\u{feff}").lines()
  var draft = Draft {}
  for index, line in lines {
    invariant are_drawn_on(lines[..index], draft.dimensions)
    invariant are_required_on(lines[..index], draft.required.map(it => it.requirement))

    if has_stray_break(line) {
      fail BadLine { number: index + 1, mistake: :stray_line_break }
    }

    draft.add(index + 1, words_before_comment(line)) catch mistake {
      fail BadLine { number: index + 1, mistake }
    }
  }

  unit = draft.unit else fail BadLine { number: 1, mistake: :units_not_first }
  drawing = Drawing.new(draft.features, draft.dimensions) catch rejection {
    // A bad requirement is a mistake in the file, which comes before over-dimensioning.
    if rejection is :over_dimensioned(_) and not draft.required.is_empty() {
      _ = with_requirements(Drawing.new(draft.features, []), draft.required)
    }

    fail rejection
  }

  Sheet {
    drawing: with_requirements(drawing, draft.required),
    unit,
    other_units: draft.other_units,
  }
}

fn with_requirements(take drawing: Drawing, required: [RequireLine]) -> Drawing {
  claim if succeeds {
    identical(result.forest, drawing.forest)
      and result.requirements == drawing.requirements + required.map(line => line.requirement)
  }

  for line in required {
    drawing.add_requirement(line.requirement) catch why {
      fail BadLine { number: line.number, mistake: :bad_requirement(why) }
    }
  }

  drawing
}

// There's a dimension for each line whose first word is "dimension", in the same order.
pub spec fn are_drawn_on(lines: [Str], dimensions: [Dimension]) -> Bool {
  stated = lines.filter(line => line.word_list().first() == "dimension")
  stated.size == dimensions.size
    and every at, dimension in dimensions { is_drawn_on(stated[at], dimension) }
}

pub spec fn is_drawn_on(line: Str, dimension: Dimension) -> Bool {
  words = line.word_list()
  words.size >= 6
    and words[1] == dimension.name
    and words[2] == dimension.from
    and words[4] == dimension.to
    and (words[5] == "half") == dimension.is_half
}

// There's a requirement for each line whose first word is "require", in the same order.
pub spec fn are_required_on(lines: [Str], requirements: [Requirement]) -> Bool {
  stated = lines.filter(line => line.word_list().first() == "require")
  stated.size == requirements.size
    and every at, requirement in requirements { is_required_on(stated[at], requirement) }
}

pub spec fn is_required_on(line: Str, requirement: Requirement) -> Bool {
  words = line.word_list()
  words.size >= 5
    and words[1] == requirement.name
    and words[2] == requirement.from
    and words[4] == requirement.to
}

// Some editors start a new line at each of these, so what looks like a dimension on a line of its
// own could really be the end of a comment.
const stray_breaks: List<Text> = ["\r", "\u{b}", "\u{c}", "\u{85}", "\u{2028}", "\u{2029}"]

fn has_stray_break(line: Str) -> Bool {
  inside = line.trim()
  stray_breaks.any(stray => inside.contains(stray))
}

// Only a # that begins a word begins a comment, so a name such as hole#2 is kept whole.
fn words_before_comment(line: Str) -> List<Str> {
  var words = line.words().list()
  if words.find_where(word => word.starts_with("#")) is some(at) { words.truncate(at) }
  words
}

type Draft {
  unit: Unit? = none,
  features: List<Text> = [],
  dimensions: List<Dimension> = [],
  other_units: Map<Text, Unit> = Map(),
  required: List<RequireLine> = [],
}

// A requirement's names can't be checked until the whole file is read.
type RequireLine { number: Int, requirement: Requirement }

fn Draft.add(edit self, number: Int, words: [Str]) {
  keyword = words.first() else return
  unit = @unit else {
    ["units", symbol] = words else fail Mistake.units_not_first
    @unit = read_unit(symbol)
    return
  }

  match keyword {
    "units" => fail Mistake.repeated_units
    "features" => for name in words[1..] { @features.push(name) }
    "dimension" => {
      (dimension, line_unit) = read_dimension(words[1..], unit)
      if line_unit != unit { @other_units[dimension.name] = line_unit }
      @dimensions.push(dimension)
    }
    "require" =>
      @required.push(RequireLine { number, requirement: read_requirement(words[1..], unit) })
    else => fail Mistake.unknown_statement(keyword)
  }
}

// Returns the dimension, and the unit that its line is in.
fn read_dimension(words: [Str], sheet_unit: Unit) -> (Dimension, Unit) {
  [name, from, "->", to, next, ..] = words else fail Mistake.malformed_dimension
  is_half = next == "half"
  (span, unit) = read_size(if is_half { words[5..] } else { words[4..] }, sheet_unit)
  (Dimension { name, from, to, span, is_half }, unit)
}

fn read_requirement(words: [Str], sheet_unit: Unit) -> Requirement {
  [name, from, "->", to, ..] = words else fail Mistake.malformed_requirement
  (least, most) = read_limits(words[4..], sheet_unit)
  Requirement { name, from, to, min: least, max: most }
}
