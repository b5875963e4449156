// Worst-case tolerance stacks along one axis. This module is the library's whole interface.
//
//     sheet = stackup.Sheet.read(text)
//     gap = stackup.gap(sheet.drawing, "tip", "rim")
//     if gap.fit().can_overlap { … }
//
// The field `unrounded`
//
// A Gap, a Finding and a Bound hold Lengths, which are whole picometres, but a half dimension can
// leave half of one. Each then holds its values rounded to the safe side: a span outward, a margin
// down, and a bound inward. The exact values go in `unrounded`, which is otherwise none.
//
// A caller may copy an answer and change its values, which leaves `unrounded` out of date. So read
// it through `Gap.exact_span`, `Finding.measurement` or `Bound.exact_length`, as the verdicts and
// reports do. Those only use it while it still agrees with the rounded values, and otherwise take
// those as exact. A Gap and a Finding test that by rounding it again. A Bound can't, since a least
// is rounded up and a most down, and it doesn't know which it is. So it accepts a value within half
// a picometre on either side.
pub module

import ./checks
import ./dimensions
import ./drawings
import ./gaps
import ./lengths
import ./reports
import ./requirements
import ./sheets
import ./solutions

// Lengths are exact, and in millimetres. `Unit.length` converts from other units.
pub type Length = lengths.Length
pub type ExactLength = lengths.ExactLength
pub type Millimetres = lengths.Millimetres
pub type Number = lengths.Number
pub type Unit = lengths.Unit

// Make a drawing from values with `Drawing.new`, or from text with `Sheet.read`.
pub type Span = dimensions.Span
pub type Dimension = dimensions.Dimension
pub type Drawing = drawings.Drawing
pub type Sheet = sheets.Sheet

// Say what a gap has to be with `Drawing.add_requirement`.
pub type Requirement = requirements.Requirement
pub type Finding = checks.Finding
pub type Verdict = checks.Verdict
pub type Measurement = checks.Measurement
pub type Solution = solutions.Solution
pub type Bound = solutions.Bound
pub type Outcome = solutions.Outcome

// An answer, and how to show it.
pub type Gap = gaps.Gap
pub type ExactSpan = dimensions.ExactSpan
pub type Link = dimensions.Link
pub type Direction = dimensions.Direction
pub type Fit = gaps.Fit
pub type Scale = lengths.Scale
pub type Places = lengths.Places
pub type Figure = lengths.Figure

// Failures.
pub type ToleranceError = dimensions.ToleranceError
pub type Rejection = drawings.Rejection
pub type Conflict = drawings.Conflict
pub type BadRequirement = requirements.BadRequirement
pub type Fault = requirements.Fault
pub type BadLine = sheets.BadLine
pub type Mistake = sheets.Mistake
pub type NoGap = gaps.NoGap
pub type TooLong = requirements.TooLong
pub type Quantity = requirements.Quantity
pub type UnknownDimension = solutions.UnknownDimension

// Returns the smallest and largest gap from one feature to another, with the chain that sets it.
pub fn gap(drawing: Drawing, from: Str, to: Str) -> Gap fails NoGap {
  claim same as gaps.gap

  gaps.gap(drawing, from, to)
}

// Returns the gap as a table of its links, with limits rounded outward.
pub fn report(found: Gap, scale: Scale) -> Text {
  claim never panics
  claim terminates

  reports.report(found, scale)
}

// Says whether each of the drawing's requirements is met, in their order.
pub fn check(drawing: Drawing) -> List<Finding> fails TooLong {
  claim same as checks.check

  checks.check(drawing)
}

// Returns a line for each finding, with its gap rounded outward and its margin down.
pub fn report_findings(findings: [Finding], scale: Scale) -> Text {
  claim never panics
  claim terminates

  reports.report_findings(findings, scale)
}

// Returns what the named dimension's intended length may be, with its deviations and all other
// dimensions unchanged, so that every requirement whose chain follows it is met. For a half
// dimension, that's the whole diameter. The solution also names each unconnected requirement.
pub fn solve(drawing: Drawing, name: Str) -> Solution fails UnknownDimension | TooLong {
  claim same as solutions.solve

  solutions.solve(drawing, name)
}

// Returns a line for each bound, rounded inward, says if they leave no length to choose, and then
// names each unconnected requirement.
pub fn report_solution(solution: Solution, scale: Scale) -> Text {
  claim never panics
  claim terminates

  reports.report_solution(solution, scale)
}
