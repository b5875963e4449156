// Runs each command on drawings that have half dimensions.
import server/scenarios { CommandResult }
import ../main { printed, refusal, run_with, too_long, with_tool }

const bearing = """
  units mm
  features axis bore_wall shaft_wall
  dimension bore axis -> bore_wall half 20 +0.021 0
  dimension shaft axis -> shaft_wall half 20 -0.007 -0.020
  require film shaft_wall -> bore_wall min 0.005 max 0.025

  """

const plate = """
  units mm
  features edge centre wall
  dimension position edge -> centre 5 ±0.2
  dimension hole wall -> centre half 0.38 +0.005 0 in
  require web edge -> wall min 1

  """

// The wall is a picometre and a half from the axis.
const tiny = """
  units mm
  features axis wall end
  dimension hole axis -> wall half 0.000000003 ±0
  dimension rest wall -> end 1 ±0

  """

// A plate with a hole whose centre is this far from the edge.
fn plate_with_hole(position: Str, diameter: Str) -> Text {
  """
    units mm
    features edge centre wall
    dimension position edge -> centre {position} ±0.2
    dimension hole wall -> centre {diameter} +0.1 0

    """
}

// Solves for that hole, with these limits on the web between it and the edge.
fn solve_hole(position: Str, diameter: Str, limits: Str) -> CommandResult {
  run_with(plate_with_hole(position, diameter), ["web edge -> wall {limits}"], "solve d.txt hole")
}

// Halves and whole diameters

test "gap shows a half dimension's halved values, and marks its name" with scenarios {
  with_tool(() => {
    expect run_with(bearing, [], "gap d.txt shaft_wall bore_wall") == printed(0, [
      "Gap from shaft_wall to bore_wall, in millimetres",
      "",
      "dimension     followed  from        to         nominal  smallest  largest",
      "shaft (half)  backward  shaft_wall  axis       -10.000    -9.997   -9.990",
      "bore (half)   forward   axis        bore_wall   10.000    10.000   10.011",
      "total                   shaft_wall  bore_wall    0.000     0.003    0.021",
      "",
      "Always clear: there's a gap even in the worst case.",
      "Limits are rounded outward. The total and the verdict come from the exact values.",
    ])
  })
}

test "check goes by the halved values, and solve gives the whole diameter" with scenarios {
  with_tool(() => {
    expect run_with(bearing, [], "check d.txt --places 4") == printed(1, [
      "No feature is over-dimensioned (2 dimensions).",
      "film: FAILS, 0.0035 to 0.0205 mm, margin -0.0015",
    ])
    expect run_with(bearing, [], "solve d.txt shaft")
      == printed(0, ["at least 19.991 mm, for film", "at most 19.997 mm, for film"])
  })
}

test "a diameter may have its own unit, and be followed backward" with scenarios {
  with_tool(() => {
    expect run_with(plate, [], "gap d.txt edge wall") == printed(1, [
      "Gap from edge to wall, in millimetres",
      "",
      "dimension    followed  from    to      nominal  smallest  largest",
      "position     forward   edge    centre    5.000     4.800    5.200",
      "hole (half)  backward  centre  wall     -4.826    -4.890   -4.826",
      "total                  edge    wall      0.174    -0.090    0.374",
      "",
      "MAY OVERLAP: the smallest gap is negative.",
      "Limits are rounded outward. The total and the verdict come from the exact values.",
    ])
    expect run_with(plate, [], "solve d.txt hole --unit in")
      == printed(0, ["at most 0.2942 in, for web"])
  })
}

test "a feature, a dimension and a requirement may each be named half" with scenarios {
  drawing = """
    units mm
    features half b c
    dimension half half -> b half -5 ±0.3
    dimension step b -> c 4 ±0.1

    """
  with_tool(() => {
    expect run_with(drawing, ["half half -> c min 1 max 2"], "solve d.txt half")
      == printed(0, ["at least -5.500 mm, for half", "at most -4.500 mm, for half"])
    expect run_with(drawing, [], "solve d.txt half")
      == printed(0, ["No requirement depends on half."])
  })
}

test "a half dimension can close a loop, and half can't come before a tolerance" with scenarios {
  with_tool(() => {
    play = "dimension play shaft_wall -> bore_wall half 0 +0.041 +0.007\n"
    rivals = "both by 'play' and by 'shaft' + 'bore'"
    expect run_with(bearing + play, [], "check d.txt")
      == refusal(3, "over-dimensioned: 'bore_wall' is located from 'shaft_wall' {rivals}")
    expect run_with(plate.replace("half 0.38", "0.38 half"), [], "check d.txt")
      == refusal(2, "line 4: expected a tolerance after the length, such as '+-0.1' or '+0.3 -0.1'")
  })
}

test "the limit of 9,000 km applies to a gap's halves, and to a bound's whole diameter"
    with scenarios {
  far = """
    units mm
    features a b c d
    dimension first a -> b half 9e9 ±0
    dimension second b -> c half 9e9 ±0
    dimension last c -> d half 0.000000001 ±0

    """
  with_tool(() => {
    expect run_with(far, [], "gap d.txt a c").stdout.contains(" 9000000000.000\n")
    expect run_with(far, [], each("gap d.txt a d", "gap d.txt d a"))
      == refusal(2, "the gap {too_long}")
    expect run_with(far, ["r a -> b max 4.5e9"], "solve d.txt first")
      == printed(0, ["at most 9000000000.000 mm, for r"])
    expect run_with(far, ["r a -> b max 4500000000.000000001"], "solve d.txt first")
      == refusal(2, "the bound for 'r' {too_long}")
  })
}

// Half a picometre

test "half of an odd number of picometres is printed exactly" with scenarios {
  with_tool(() => {
    expect run_with(tiny, [], "gap d.txt wall axis --places 10") == printed(1, [
      "Gap from wall to axis, in millimetres",
      "",
      "dimension    followed  from  to          nominal       smallest        largest",
      "hole (half)  backward  wall  axis  -0.0000000015  -0.0000000015  -0.0000000015",
      "total                  wall  axis  -0.0000000015  -0.0000000015  -0.0000000015",
      "",
      "ALWAYS OVERLAPS: even the largest gap is negative.",
    ])
    expect run_with(tiny, [], "gap d.txt wall axis --places 9").stdout.contains("rounded outward")

    required = ["r axis -> wall min 0.000000002"]
    expect run_with(tiny, required, "check d.txt --places 10") == printed(1, [
      "No feature is over-dimensioned (2 dimensions).",
      "r: FAILS, 0.0000000015 to 0.0000000015 mm, margin -0.0000000005",
    ])
  })
}

test "bounds that end in half a picometre are printed exactly" with scenarios {
  drawing = tiny.replace("0.000000003", "0.000000005")
  with_tool(() => {
    expect run_with(drawing, ["r axis -> end min 2 max 3"], "solve d.txt rest --places 10")
      == printed(0, ["at least 1.9999999975 mm, for r", "at most 2.9999999975 mm, for r"])
  })
}

test "bounds that meet at half a picometre don't cross" with scenarios {
  with_tool(() => {
    required = ["r axis -> end min 1 max 1"]
    expect run_with(tiny, required, "solve d.txt rest --places 10")
      == printed(0, ["at least 0.9999999985 mm, for r", "at most 0.9999999985 mm, for r"])
    expect run_with(tiny, required, "solve d.txt rest --places 9") == printed(1, [
      "at least 0.999999999 mm, for r",
      "at most 0.999999998 mm, for r",
      "No length with so few places works.",
    ])
  })
}

// Diameters that have to stay above zero

test "solve doesn't offer a hole that can't exist" with scenarios {
  (position, most, exit_code, ending) = each(
    ("1", "-0.500", 1, "No diameter above zero works.\n"),
    ("1.25", "0.000", 1, "No diameter above zero works.\n"),
    ("1.250000001", "0.000", 1, "No length with so few places works.\n"),
    ("1.2502", "0.000", 1, "No length with so few places works.\n"),
    ("1.2505", "0.001", 0, ""),
  )
  with_tool(() => {
    expect solve_hole(position, "half 1", "min 1")
      == CommandResult { exit_code, stdout: "at most {most} mm, for web\n{ending}" }
  })
}

test "a diameter's bounds that cross come before its sign, and its sign before its places"
    with scenarios {
  (limits, least, most, ending) = each(
    ("min 1 max 1.4", "-0.400", "-0.500", "No length works."),
    ("min 1.0001 max 1.4501", "-0.500", "-0.501", "No diameter above zero works."),
    ("min 0.4999 max 0.9499", "0.501", "0.500", "No length with so few places works."),
  )
  with_tool(() => {
    expect solve_hole("1", "half 1", limits)
      == printed(1, ["at least {least} mm, for web", "at most {most} mm, for web", ending])
  })
}

test "an unconnected requirement comes after a hole that can't exist" with scenarios {
  with_tool(() => {
    drawing = plate_with_hole("1", "half 1") + "features far\n"
    required = ["web edge -> wall min 1", "reach edge -> far min 0"]
    expect run_with(drawing, required, "solve d.txt hole") == printed(4, [
      "at most -0.500 mm, for web",
      "No diameter above zero works.",
      "reach: UNCONNECTED",
    ])
  })
}

test "negative bounds are offered unless they rule out a diameter that's above zero"
    with scenarios {
  with_tool(() => {
    for diameter in ["half 0", "half -1"] {
      expect solve_hole("1", diameter, "min 1") == printed(0, ["at most -0.500 mm, for web"])
    }

    expect solve_hole("1", "1", "min 1") == printed(0, ["at most -0.300 mm, for web"])
    expect solve_hole("1", "half 1", "max 2") == printed(0, ["at least -1.600 mm, for web"])
    expect solve_hole("1", "half 1", "min 0.5 max 2")
      == printed(0, ["at least -1.600 mm, for web", "at most 0.500 mm, for web"])
  })
}

test "a diameter in inches works though its least is negative" with scenarios {
  drawing = """
    units mm
    features edge centre wall
    dimension position edge -> centre 1 ±0.2
    dimension hole wall -> centre half 0.04 +0.004 0 in

    """
  with_tool(() => {
    expect run_with(drawing, ["web edge -> wall min 0.5 max 2"], "solve d.txt hole")
      == printed(0, ["at least -0.0629 in, for web", "at most 0.0196 in, for web"])
  })
}
