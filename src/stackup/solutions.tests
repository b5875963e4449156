import ./lengths { Millimetres }
import ./parts { Sketch, step_size }
import ./samples { Branches, Corner, Limit, Wishes, draw, pocket, sketch, worst_margin }
import ./sheets { Sheet }
import ./stackup

fn solved(name: Str, required: [Str]) -> Solution {
  solve(Sheet.read(pocket + required.map(words => "require {words}\n").join("")).drawing, name)
}

fn bounds(name: Str, required: [Str]) -> Text {
  solution = solved(name, required)
  "{brief(solution.least)}, {brief(solution.most)}"
}

fn brief(side: Bound?) -> Text {
  bound = side else return "-"
  "{bound.length.text().without_trailing_zeros()} {bound.requirement}"
}

test "a min bounds a forward dimension from below, and a backward one from above" {
  expect bounds("depth", ["r tip -> rim min 0.1"]) == "10.4 r, -"
  expect bounds("pin", ["r tip -> rim min 0.1"]) == "-, 10.1 r"
  expect bounds("depth", ["r tip -> rim max 1"]) == "-, 10.7 r"
  expect bounds("pin", ["r tip -> rim max 1"]) == "9.8 r, -"
  expect bounds("pin", ["r tip -> rim min 10.2 max 20"]) == "-9.2 r, 0 r"
}

test "the tightest requirement sets each bound, and the first wins a tie" {
  required = ["z tip -> rim min 0.1 max 1", "a rim -> tip min -1 max -0.1"]
  expect bounds("pin", required) == "9.8 z, 10.1 z"
  expect bounds("pin", required + ["b floor -> tip min 9.700000001"]) == "9.800000001 b, 10.1 z"
  expect bounds("pin", required + ["b floor -> tip max 10.399999999"]) == "9.8 z, 10.099999999 b"
}

test "a requirement sets no bound if it's unconnected, or its chain leaves the dimension out" {
  required = ["apart tip -> loose min 1", "unmet floor -> rim max 1"]
  expect bounds("pin", required) == "-, -"
}

test "a solution names the unconnected requirements, and never says that it works" {
  (limits, outcome) = each(
    ("min 0.1", Outcome.unconnected),
    ("min 0.25 max 0.85", Outcome.too_few_places),
    ("min 0.25 max 0.3", Outcome.no_length_works),
  )
  solution =
    solved("pin", ["z tip -> loose min 1", "r tip -> rim {limits}", "a loose -> rim max 0"])
  expect solution.unconnected == ["z", "a"]
  expect solution.outcome(Scale { unit: :millimetre, places: 1 }) == outcome
}

test "a requirement's name isn't a dimension's" {
  expect solved("r", ["r tip -> rim min 0"]) fails UnknownDimension { name: "r" }
}

test "only a gap that's needed, or a bound that's given, can be too long" {
  drawing =
    Sheet.read("{pocket}dimension more far -> loose 1 ±0\nrequire r floor -> loose min 0").drawing
  expect solve(drawing, "more") fails TooLong { requirement: "r", quantity: :gap }
  expect solve(drawing, "pin") == Solution { dimension: "pin", least: none, most: none }

  wide = "wide tip -> rim min -9e9 max 9e9"
  expect solved("pin", [wide]) fails TooLong { requirement: "wide", quantity: :bound }
  expect bounds("pin", [wide, "r tip -> rim min 0.1"]) == "-8999999989.2 wide, 10.1 r"

  // The margin would be too long here, but it isn't needed.
  expect bounds("reach", ["r floor -> far min -9e9"]) == "-9000000000 r, -"
}

test "exact bounds that meet leave one length, which may need more places" {
  (limits, places, outcome) = each(
    ("min 0.25 max 0.85", 2, Outcome.works),
    ("min 0.25 max 0.85", 1, Outcome.too_few_places),
    ("min 0.25 max 0.849999999", 12, Outcome.no_length_works),
    ("min 0.25", 0, Outcome.works),
  )
  scale = Scale { unit: :millimetre, places }
  expect solved("pin", ["r tip -> rim {limits}"]).outcome(scale) == outcome
}

// Returns the lengths that meet the limit, of all from -100 to 100 half steps. No bound is as far
// out as those. To try half steps, it makes the parts at twice the size.
fn lengths_that_meet(sketches: [Sketch], index: Size, limit: Limit) -> List<Int> {
  var resized = sketches.map(it => {
    Sketch { ..it, length: 2 * it.length, over: 2 * it.over, under: 2 * it.under }
  })

  var working = List<Int>()
  doubled = Limit { ..limit, value: 2 * limit.value }
  for length in -100..=100 {
    resized[index].length = length
    if worst_margin(resized, doubled) is some(margin) and margin >= 0 { working.push(length) }
  }

  working
}

fn bound_at(halves: Int, rounded: Int, limit: Limit) -> Bound {
  Bound {
    length: Millimetres.units(rounded),
    requirement: limit.requirement,
    unrounded: if halves == 2 * rounded { none } else { ExactLength { halves } },
  }
}

test "bounds match trying every length" (
  branches: Branches,
  wishes: Wishes,
  pick: Corner,
  is_fine: Bool,
) {
  (sketches, step) = (sketch(branches), step_size(is_fine))
  (drawing, limits) = draw(sketches, wishes, step)
  index = pick % sketches.size
  var least: Bound? = none, most: Bound? = none, low = -100 * step, high = 100 * step
  for limit in limits {
    // A limit that doesn't depend on the dimension is met by no length, or by all.
    working = lengths_that_meet(sketches, index, limit).map(length => length * step)
    shortest = working.first() else continue
    longest = working[working.size - 1]
    if shortest > low {
      low = shortest
      least = bound_at(low, low.ceil_div(2), limit)
    }

    if longest < high {
      high = longest
      most = bound_at(high, high.floor_div(2), limit)
    }
  }

  var unconnected = List<Text>()
  for limit in limits {
    if worst_margin(sketches, limit) is none { unconnected.push_unique(limit.requirement) }
  }

  must_be_positive = sketches[index].is_half and sketches[index].length > 0
  expect stackup.solve(drawing, "d{index}")
    == Solution { dimension: "d{index}", least, most, unconnected, must_be_positive }
}
