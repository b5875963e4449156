// Dimensions, and what each contributes when a chain follows it.
import ./lengths { ExactLength, Length }

// A distance along the axis: what's intended, and the least and most that it may really be. The
// nominal value can be outside the limits, as it is for a shaft that's always made undersize.
pub data Span { nominal: Length, smallest: Length, largest: Length } where smallest <= largest

pub type ToleranceError = limits_crossed | too_long

// Returns the span of a length that may run `over` more or `under` less than intended. To put both
// limits on one side of the length, make one of the amounts negative.
pub fn Span.toleranced(nominal: Length, over: Length, under: Length) -> Span fails ToleranceError {
  claim if succeeds {
    result.nominal == nominal
      and result.smallest == nominal - under
      and result.largest == nominal + over
  }

  // Only limits that cross or can't be held are refused.
  claim succeeds
    == (over.units + under.units >= 0
      and lengths.fits(nominal.units - under.units)
      and lengths.fits(nominal.units + over.units))

  if over < -under { fail ToleranceError.limits_crossed }
  smallest = sum(nominal, -under) else fail ToleranceError.too_long
  largest = sum(nominal, over) else fail ToleranceError.too_long
  Span { nominal, smallest, largest }
}

fn sum(a: Length, b: Length) -> Length? { Length.of(try a.checked_add(b)) }

// A span as it's worked out.
pub data ExactSpan { nominal: ExactLength, smallest: ExactLength, largest: ExactLength }
  where smallest.halves <= largest.halves

pub fn Span.exact(self) -> ExactSpan {
  ExactSpan {
    nominal: lengths.exact(@nominal),
    smallest: lengths.exact(@smallest),
    largest: lengths.exact(@largest),
  }
}

// Returns it in whole picometres: the limits go outward, and the nominal value toward zero.
internal fn ExactSpan.to_span(self) -> Span {
  claim @smallest.halves - 1 <= 2 * result.smallest.units <= @smallest.halves
  claim @largest.halves <= 2 * result.largest.units <= @largest.halves + 1
  claim result.nominal.units == @nominal.halves / 2

  Span {
    nominal: @nominal.to_length(:down),
    smallest: @smallest.to_length(:floor),
    largest: @largest.to_length(:ceiling),
  }
}

// The name by which callers know `to_span`.
pub fn ExactSpan.rounded(self) -> Span {
  claim same as ExactSpan.to_span

  @to_span()
}

// Says whether `to_span` loses nothing.
pub fn ExactSpan.is_whole(self) -> Bool {
  @nominal.is_whole() and @smallest.is_whole() and @largest.is_whole()
}

// Says that the feature `to` lies `span` further along the axis than the feature `from`. With
// `is_half`, `span` is a whole diameter, and `to` lies half of that further along.
pub data Dimension { name: Text, from: Text, to: Text, span: Span, is_half: Bool = false }

// How much further along the axis `to` lies than `from`.
pub fn Dimension.distance(self) -> ExactSpan {
  spec count = if @is_half { 2 } else { 1 }

  // The span is the distance, or is exactly twice it.
  claim count * result.nominal.halves == 2 * @span.nominal.units
  claim count * result.smallest.halves == 2 * @span.smallest.units
  claim count * result.largest.halves == 2 * @span.largest.units

  if not @is_half { return @span.exact() }
  ExactSpan {
    nominal: lengths.half_of(@span.nominal),
    smallest: lengths.half_of(@span.smallest),
    largest: lengths.half_of(@span.largest),
  }
}

pub type Direction = forward | backward

// A dimension as a chain follows it.
pub data Link { dimension: Dimension, direction: Direction }

// The feature that the link leaves.
pub fn Link.from(self) -> Str {
  match @direction {
    :forward => @dimension.from
    :backward => @dimension.to
  }
}

// The feature that the link arrives at.
pub fn Link.to(self) -> Str {
  match @direction {
    :forward => @dimension.to
    :backward => @dimension.from
  }
}

pub fn Link.reversed(self) -> Link {
  Link {
    dimension: @dimension,
    direction: if @direction is :forward { :backward } else { :forward },
  }
}

// What the link adds to its chain.
pub fn Link.exact_contribution(self) -> ExactSpan {
  claim if @direction is :forward { result == @dimension.distance() }

  // Following a dimension backward negates it and swaps its limits.
  claim if @direction is :backward {
    result.nominal.halves == -@dimension.distance().nominal.halves
      and result.smallest.halves == -@dimension.distance().largest.halves
      and result.largest.halves == -@dimension.distance().smallest.halves
  }

  span = @dimension.distance()
  match @direction {
    :forward => span
    :backward => ExactSpan {
      nominal: span.nominal.negated(),
      smallest: span.largest.negated(),
      largest: span.smallest.negated(),
    }
  }
}

// The same in whole picometres, with its limits moved outward.
pub fn Link.contribution(self) -> Span {
  spec exact = @exact_contribution()

  claim exact.smallest.halves - 1 <= 2 * result.smallest.units <= exact.smallest.halves
  claim exact.largest.halves <= 2 * result.largest.units <= exact.largest.halves + 1

  // Without a half, nothing is rounded.
  claim if not @dimension.is_half and @direction is :forward { result == @dimension.span }
  claim if not @dimension.is_half and @direction is :backward {
    result.nominal == -@dimension.span.nominal
      and result.smallest == -@dimension.span.largest
      and result.largest == -@dimension.span.smallest
  }

  @exact_contribution().to_span()
}
