// Runs `solve`. What it does with a diameter is in halves.tests.
import server/scenarios
import ../main { gearbox, pocket, printed, recess, refusal, run_with, too_long, with_tool }
import ../stackup/stackup { Unit }

const bought_pin = """
  units mm
  features floor rim tip
  dimension depth floor -> rim 10.5 +0.2 0
  dimension pin floor -> tip 0.42 ±0.005 in
  require recess tip -> rim min 0.1 max 1

  """

// Any line may have a unit of its own, and the requirement has the same name as the dimension.
data MixedUnits { drawing: Unit, pin: Unit?, depth: Unit?, required: Unit?, is_half: Bool }

fn symbol_of(unit: Unit?) -> Str { unit?.symbol else "" }

fn MixedUnits.text(self, pin_length: Str) -> Text {
  half = if @is_half { "half" } else { "" }
  """
    units {@drawing}
    features floor rim tip
    dimension pin floor -> tip {half} {pin_length} ±0 {symbol_of(@pin)} # in
    dimension depth floor -> rim 1000 ±0 {symbol_of(@depth)}
    require pin tip -> rim min -900 max 0.5 {symbol_of(@required)}
    """
}

// Bounds

test "solve names the requirement that sets each bound, and no other that's connected"
    with scenarios {
  with_tool(() => {
    required = [
      "play b2_face -> cover_lip min 0.1 max 1.2",
      "reach shoulder -> b2_face max 48.7",
      "back b2_face -> shoulder min -48.7",
      "lip cover_lip -> mouth min 5",
      "vent shoulder -> breather min 1",
    ]
    expect run_with(gearbox, required, "solve d.txt spacer") == printed(4, [
      "at least 0.9977 in, for play",
      "at most 1.0098 in, for reach",
      "vent: UNCONNECTED",
    ])
  })
}

test "a side with no bound has no line, and a bound may be negative" with scenarios {
  with_tool(() => {
    expect run_with(recess, ["deep tip -> rim min 11"], "solve d.txt pin --unit in")
      == printed(0, ["at most -0.0195 in, for deep"])
    expect run_with(recess, ["height floor -> tip min 9"], "solve d.txt depth")
      == printed(0, ["No requirement depends on depth."])
  })
}

test "solve exits with 1 if the exact bounds cross" with scenarios {
  with_tool(() => {
    expect run_with(recess, ["recess tip -> rim min 0.1 max 0.3"], "solve d.txt pin")
      == printed(1, [
        "at least 10.420 mm, for recess",
        "at most 10.407 mm, for recess",
        "No length works.",
      ])
  })
}

test "solve exits with 1 if only the rounded bounds cross" with scenarios {
  with_tool(() => {
    required = ["recess tip -> rim min 0.1 max 0.315"]
    expect run_with(recess, required, "solve d.txt pin --places 2") == printed(1, [
      "at least 10.41 mm, for recess",
      "at most 10.40 mm, for recess",
      "No length with so few places works.",
    ])
  })
}

test "solve refuses an unknown dimension, and a bound that's too long" with scenarios {
  with_tool(() => {
    required = ["wide tip -> rim min -9e9 max 1"]
    expect run_with(recess, required, "solve d.txt pin")
      == refusal(2, "the bound for 'wide' {too_long}")
    expect run_with(recess, required, "solve d.txt rim")
      == refusal(2, "the drawing has no dimension named 'rim'")
  })
}

// Unconnected requirements

test "a forgotten dimension doesn't make every length look safe" with scenarios {
  forgotten = "units mm\nfeatures floor rim tip\ndimension depth floor -> rim 10.5 +0.2 0\n"
  with_tool(() => {
    expect run_with(forgotten, ["recess tip -> rim min 0.1 max 1"], "solve d.txt depth")
      == printed(4, ["No requirement depends on depth.", "recess: UNCONNECTED"])
  })
}

test "solve ends with each unconnected requirement, and exits with 4 though no length works"
    with scenarios {
  drawing = recess + "features seal lid\n"
  required = [
    "squeeze seal -> lid min 0.2",
    "recess tip -> rim min 0.1 max 0.3",
    "cover rim -> lid max 1",
  ]
  with_tool(() => {
    expect run_with(drawing, required, "solve d.txt pin") == printed(4, [
      "at least 10.420 mm, for recess",
      "at most 10.407 mm, for recess",
      "No length works.",
      "squeeze: UNCONNECTED",
      "cover: UNCONNECTED",
    ])
  })
}

test "an unconnected requirement changes none of solve's refusals" with scenarios {
  required = ["vent tip -> loose min 0", "wide tip -> rim min -9e9"]
  with_tool(() => {
    expect run_with(pocket, required, "solve d.txt pin")
      == refusal(2, "the bound for 'wide' {too_long}")
    expect run_with(pocket, required, "solve d.txt rim")
      == refusal(2, "the drawing has no dimension named 'rim'")
  })
}

// Units

test "solve answers in the unit of the dimension's line, with that unit's places" with scenarios {
  with_tool(() => {
    expect run_with(bought_pin, [], "solve d.txt pin")
      == printed(0, ["at least 0.3869 in, for recess", "at most 0.4044 in, for recess"])
    expect run_with(bought_pin, [], "solve d.txt pin --places 2")
      == printed(0, ["at least 0.39 in, for recess", "at most 0.40 in, for recess"])
    expect run_with(bought_pin, [], "solve d.txt depth")
      == printed(0, ["at least 10.895 mm, for recess", "at most 11.341 mm, for recess"])
  })
}

test "--unit comes before the line's unit, and gap and check keep the drawing's" with scenarios {
  drawing = """
    units mm
    features a b c
    dimension bore a -> b 10 ±0.1
    dimension offset a -> c 40 ±5 thou

    """
  with_tool(() => {
    required = ["play c -> b min 11 max 12"]
    expect run_with(drawing, required, "solve d.txt offset --unit mm")
      == printed(0, ["at least -1.773 mm, for play", "at most -1.227 mm, for play"])
    expect run_with(drawing, required, "gap d.txt a c").stdout
      .starts_with("Gap from a to c, in millimetres\n")
    expect run_with(drawing, required, "check d.txt").stdout.contains(" 8.757 to 9.211 mm,")
  })
}

test "a figure that's copied onto its line meets the requirement, whatever the units are" (
  units: MixedUnits,
) with scenarios {
  with_tool(() => {
    solved = run_with(units.text("1"), [], "solve d.txt pin")
    expect solved.exit_code == 0 and solved.stdout.lines().size == 2
    for line in solved.stdout.lines() {
      expect run_with(units.text(line.words().list()[2]), [], "check d.txt").exit_code == 0
    }
  })
}
