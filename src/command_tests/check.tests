// Runs `check`.
import server/scenarios
import ../main { gearbox, pocket, printed, recess, refusal, run_with, too_long, with_tool }

test "check exits with 0 if every requirement is met" with scenarios {
  with_tool(() => {
    required = [
      "play b2_face -> cover_lip min 0.1 max 1.2",
      "reach shoulder -> b2_face min 48.1092",
      "press cover_lip -> b2_face max -0.01 in",
    ]
    expect run_with(gearbox, required, "check d.txt") == printed(0, [
      "No feature is over-dimensioned (5 dimensions).",
      "play: met, 0.499 to 1.141 mm, margin 0.059",
      "reach: met, 48.109 to 48.451 mm, margin 0.000",
      "press: met, -1.141 to -0.499 mm, margin 0.245",
    ])
  })
}

test "check exits with 1 if a requirement fails, and gap takes no notice" with scenarios {
  with_tool(() => {
    required = ["pin tip -> rim min 0.5 max 0.7"]
    expect run_with(recess, required, "check d.txt --unit um") == printed(1, [
      "No feature is over-dimensioned (2 dimensions).",
      "pin: FAILS, 507.0 to 720.0 um, margin -20.0",
    ])
    expect run_with(recess, required, "gap d.txt tip rim")
      == run_with(recess, [], "gap d.txt tip rim")
  })
}

test "check exits with 4 if a requirement is unconnected, though another fails" with scenarios {
  with_tool(() => {
    required = ["vent shoulder -> breather min 1", "play b2_face -> cover_lip min 0.4993"]
    expect run_with(gearbox, required, "check d.txt --places 2") == printed(4, [
      "No feature is over-dimensioned (5 dimensions).",
      "vent: UNCONNECTED",
      "play: FAILS, 0.49 to 1.15 mm, margin -0.01",
    ])
  })
}

test "check prints nothing if a gap or a margin is too long" with scenarios {
  with_tool(() => {
    required = ["vent tip -> loose min 0", "wide tip -> rim min -9e9"]
    expect run_with(pocket, required, "check d.txt")
      == refusal(2, "the margin for 'wide' {too_long}")
    expect run_with("{pocket}dimension far rim -> loose 9e9 ±0\n", required, "check d.txt")
      == refusal(2, "the gap for 'vent' {too_long}")
  })
}
