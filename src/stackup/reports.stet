// Lays answers out for a person to read.
import printf
import unicode
import ./checks { Finding, Measurement }
import ./dimensions { ExactSpan }
import ./gaps { Fit, Gap }
import ./lengths { Figure, Scale }
import ./numerals { digits_of, is_numeral }
import ./solutions { Bound, Outcome, Solution }

// Returns a table with a row for each link and one for the total, and then says whether it fits.
pub fn report(gap: Gap, scale: Scale) -> Text {
  claim never panics
  claim terminates

  var rows: List<List<Text>> = [
    ["dimension", "followed", "from", "to", "nominal", "smallest", "largest"],
  ]
  for link in gap.links {
    name = link.dimension.name + if link.dimension.is_half { " (half)" } else { "" }
    labels: List<Text> = [name, link.direction.name, link.from(), link.to()]
    rows.push(labels + cells(link.exact_contribution(), scale))
  }

  total: List<Text> = ["total", "", gap.from, gap.to]
  rows.push(total + cells(gap.exact_span(), scale))

  heading = printf.replace_control_chars("Gap from {gap.from} to {gap.to}, in {scale.unit.plural}")
  grid = unicode.format_table(rows, [:left, :left, :left, :left, :right, :right, :right])
  var text = "{heading}\n\n{grid}\n{verdict(gap.fit())}\n"
  if needs_rounding(gap.exact_span(), scale)
      or gap.links.any(link => needs_rounding(link.exact_contribution(), scale)) {
    text.add("Limits are rounded outward. The total and the verdict come from the exact values.\n")
  }

  text
}

// A span as it's shown.
pub data Figures { nominal: Figure, smallest: Figure, largest: Figure }

pub fn figures(span: ExactSpan, scale: Scale) -> Figures {
  // The limits that are shown enclose the real ones, and an overlap is never rounded away.
  claim result.smallest.places == scale.places and result.largest.places == scale.places
  claim scale.excess(result.smallest.digits, span.smallest) <= 0
  claim scale.excess(result.largest.digits, span.largest) >= 0
  claim (result.smallest.digits < 0) == (span.smallest.halves < 0)

  Figures {
    nominal: span.nominal.round_to_nearest(scale),
    smallest: span.smallest.round_down(scale),
    largest: span.largest.round_up(scale),
  }
}

// Returns a row's nominal, smallest and largest values, as they're printed.
fn cells(span: ExactSpan, scale: Scale) -> List<Text> {
  spec places = scale.places

  claim result.size == 3 and every cell in result { is_numeral(cell.bytes, places) }

  // Read back as numbers, the limits enclose the real ones, and an overlap keeps its minus sign.
  claim scale.is_rounded_down(digits_of(result[1].bytes, places), span.smallest)
  claim scale.is_rounded_up(digits_of(result[2].bytes, places), span.largest)
  claim result[1].starts_with("-") == (span.smallest.halves < 0)
  claim scale.is_nearest(digits_of(result[0].bytes, places), span.nominal)

  shown = figures(span, scale)
  ["{shown.nominal}", "{shown.smallest}", "{shown.largest}"]
}

fn needs_rounding(span: ExactSpan, scale: Scale) -> Bool {
  span.nominal.needs_rounding(scale)
    or span.smallest.needs_rounding(scale)
    or span.largest.needs_rounding(scale)
}

table verdict(fit: Fit) -> Str {
  :always_clear    => "Always clear: there's a gap even in the worst case."
  :may_touch       => "May touch: the gap can close, but there's no overlap."
  :may_overlap     => "MAY OVERLAP: the smallest gap is negative."
  :always_overlaps => "ALWAYS OVERLAPS: even the largest gap is negative."
}

// Returns a line for each finding.
pub fn report_findings(findings: [Finding], scale: Scale) -> Text {
  claim never panics
  claim terminates

  findings.map(finding => finding_line(finding, scale)).join("")
}

fn finding_line(finding: Finding, scale: Scale) -> Text {
  Measurement { gap, margin } =
    finding.measurement() else return unconnected_line(finding.requirement)
  name = printf.replace_control_chars(finding.requirement)
  word = if finding.verdict is :met(_, _) { "met" } else { "FAILS" }
  shown = figures(gap, scale)
  limits = "{shown.smallest} to {shown.largest} {scale.unit.symbol}"
  "{name}: {word}, {limits}, margin {margin.round_down(scale)}\n"
}

fn unconnected_line(requirement: Str) -> Text {
  "{printf.replace_control_chars(requirement)}: UNCONNECTED\n"
}

// Returns a line for each bound, says if they leave no length to choose, and then names each
// unconnected requirement.
pub fn report_solution(solution: Solution, scale: Scale) -> Text {
  claim never panics
  claim terminates

  var text = ""
  if solution.least is none and solution.most is none {
    text.add("No requirement depends on {printf.replace_control_chars(solution.dimension)}.\n")
  }

  if solution.least is some(least) {
    text.add("at least {least_figure(least, scale)} {unit_and_reason(least, scale)}\n")
  }

  if solution.most is some(most) {
    text.add("at most {most_figure(most, scale)} {unit_and_reason(most, scale)}\n")
  }

  text.add(why_no_length(solution.outcome(scale)))
  for requirement in solution.unconnected { text.add(unconnected_line(requirement)) }
  text
}

// Bounds are rounded inward, so that no length that's offered is outside them.
fn least_figure(bound: Bound, scale: Scale) -> Text {
  claim is_numeral(result.bytes, scale.places)
  claim scale.is_rounded_up(digits_of(result.bytes, scale.places), bound.exact_length())

  "{bound.exact_length().round_up(scale)}"
}

fn most_figure(bound: Bound, scale: Scale) -> Text {
  claim is_numeral(result.bytes, scale.places)
  claim scale.is_rounded_down(digits_of(result.bytes, scale.places), bound.exact_length())

  "{bound.exact_length().round_down(scale)}"
}

fn unit_and_reason(bound: Bound, scale: Scale) -> Text {
  "{scale.unit.symbol}, for {printf.replace_control_chars(bound.requirement)}"
}

table why_no_length(outcome: Outcome) -> Str {
  :works or :unconnected => ""
  :too_few_places        => "No length with so few places works.\n"
  :no_length_works       => "No length works.\n"
  :no_diameter_works     => "No diameter above zero works.\n"
}
