// What answers mean for real parts. These are only proofs, and none of this is built. This file
// says what a part is. Each file in laws/ has its laws first, and then the steps that prove them.
//
// Behind each line that README.md calls proved is a law in laws/, a function's own claims, or both:
//
// Limits                      laws/limits: every_good_part_is_covered, each_limit_is_reached
// Links                       gaps: gap; dimensions: Link.exact_contribution
// Over-dimensioning           laws/loops: there_is_only_one_chain; drawings: Drawing.new
// The competing dimensions    laws/loops: every_loop_is_named, every_named_dimension_competes;
//                             drawings: Drawing.new
// Connections                 gaps: gap
// Requirements                laws/requirements: met_means_every_good_part; checks: check
// Bounds                      laws/bounds: bounds_hold_just_the_lengths_that_work
// Whether a length works      solutions: Solution.outcome, solve
// Unconnected requirements    solutions: solve, Solution.outcome
// Halves                      laws/bounds; dimensions: Dimension.distance, Link.contribution;
//                             gaps: gap; checks: check; solutions: solve
// Adding a requirement        laws/requirements: requirements_change_no_gap;
//                             drawings: Drawing.add_requirement
// No line is passed over      sheets: Sheet.read
// Units                       lengths/units: Unit.length
// Rounding                    reports: cells, least_figure, most_figure
// The verdict                 gaps: Gap.fit
// Changed copies              gaps: Gap.exact_span; checks: Finding.measurement;
//                             solutions: Bound.exact_length
// Exit codes after an answer  main: show_gap, check, solve
// No panics                   main: main; and each function that the line names
part laws/limits, laws/loops, laws/requirements, laws/bounds

import ./chains { has_no_repeats, is_chain, is_walk, largest_sum, smallest_sum }
import ./checks
import ./dimensions { Dimension, Direction, ExactSpan, Link }
import ./drawings { Drawing, chain_for, is_valid_in }
import ./forests { Forest }
import ./gaps
import ./requirements { Requirement }
import ./solutions { accepts }

// A part as it was made: where each feature really is, in half-picometres.
pub spec data Part { positions: SpecMap<Text, Position> }
pub spec data Position { halves: Int }

pub spec fn Part.position(self, feature: Str) -> Int { @positions.get(feature)?.halves else 0 }

pub spec fn Part.distance(self, from: Str, to: Str) -> Int { @position(to) - @position(from) }

pub spec fn Part.meets(self, dimensions: [Dimension]) -> Bool {
  every dimension in dimensions { is_within(@measure(dimension), dimension.span.exact()) }
}

// What an inspector compares with the dimension as it's written. For a half, that's the diameter.
pub spec fn Part.measure(self, dimension: Dimension) -> Int {
  distance = @distance(dimension.from, dimension.to)
  if dimension.is_half { 2 * distance } else { distance }
}

pub spec fn is_within(halves: Int, span: ExactSpan) -> Bool {
  span.smallest.halves <= halves <= span.largest.halves
}
