// Runs `gap`.
import server/scenarios { run_command }
import ../main { pocket, printed, refusal, run_with, with_tool }

test "a gap that can't overlap exits with 0" with scenarios {
  with_tool(() => {
    expect run_command("gap pocket tip rim") == printed(0, [
      "Gap from tip to rim, in millimetres",
      "",
      "dimension  followed  from   to     nominal  smallest  largest",
      "pin        backward  tip    floor  -10.000   -10.300   -9.900",
      "depth      forward   floor  rim     10.500    10.500   10.700",
      "total                tip    rim      0.500     0.200    0.800",
      "",
      "Always clear: there's a gap even in the worst case.",
    ])
  })
}

test "a possible overlap exits with 1, however it's rounded" with scenarios {
  with_tool(() => {
    tight = pocket.replace("+0.3", "+0.500000001")
    result = run_with(tight, [], "gap d.txt tip rim --unit in --places 1")
    expect result.exit_code == 1
    expect result.stdout.contains("total                tip    rim        0.0      -0.1      0.1\n")
  })
}

test "a picometre decides the exit code, and touching isn't an overlap" with scenarios {
  (pin, exit_code, verdict) = each(
    ("10.499999999 ±0", 0, "Always clear: there's a gap even in the worst case."),
    ("10.5 ±0", 0, "May touch: the gap can close, but there's no overlap."),
    ("10.500000001 ±0", 1, "MAY OVERLAP: the smallest gap is negative."),
    ("10.7 ±0", 1, "MAY OVERLAP: the smallest gap is negative."),
    ("10.700000001 ±0", 1, "ALWAYS OVERLAPS: even the largest gap is negative."),
  )
  with_tool(() => {
    for options in ["", " --unit m --places 0"] {
      result = run_with(pocket.replace("10 +0.3 -0.1", pin), [], "gap d.txt tip rim{options}")
      expect result.exit_code == exit_code and result.stdout.contains("\n{verdict}\n")
    }
  })
}

test "the gap from a feature to itself is zero, and exits with 0" with scenarios {
  with_tool(() => {
    expect run_command("gap pocket loose loose") == printed(0, [
      "Gap from loose to loose, in millimetres",
      "",
      "dimension  followed  from   to     nominal  smallest  largest",
      "total                loose  loose    0.000     0.000    0.000",
      "",
      "May touch: the gap can close, but there's no overlap.",
    ])
  })
}

test "unconnected features get no answer" with scenarios {
  with_tool(() => {
    expect run_command("gap pocket tip loose")
      == refusal(4, "no chain of dimensions connects 'tip' to 'loose'")
  })
}

test "features in two separate chains get no answer" with scenarios {
  drawing = "units mm\nfeatures a b c d\ndimension p a -> b 10 ±0.1\ndimension q c -> d 5 ±0.1\n"
  with_tool(() => {
    expect run_with(drawing, [], "gap d.txt b c")
      == refusal(4, "no chain of dimensions connects 'b' to 'c'")
  })
}

test "a gap is shown in the drawing's unit" with scenarios {
  with_tool(() => {
    result = run_with(pocket.replace("mm", "in"), [], "gap d.txt tip rim")
    expect result.stdout.contains("rim      0.5000    0.2000   0.8000\n")
  })
}

test "each unit has its name and its usual places" with scenarios {
  (symbol, plural, one, inch) = each(
    ("um", "micrometres", "1.0", "25400.0"),
    ("mm", "millimetres", "1.000", "25.400"),
    ("cm", "centimetres", "1.0000", "2.5400"),
    ("m", "metres", "1.000000", "0.025400"),
    ("thou", "thou", "1.0", "1000.0"),
    ("in", "inches", "1.0000", "1.0000"),
  )
  with_tool(() => {
    // The unit is the drawing's in the one run, and is asked for in the other.
    for (drawn_in, options, figure) in [(symbol, "", one), ("in", " --unit {symbol}", inch)] {
      drawing = "units {drawn_in}\nfeatures a b\ndimension d a -> b 1 ±0"
      stdout = run_with(drawing, [], "gap d.txt a b{options}").stdout
      expect stdout.starts_with("Gap from a to b, in {plural}\n")
      expect stdout.lines()[4].words().list().join(" ") == "total a b {figure} {figure} {figure}"
    }
  })
}

test "a name that begins with a dash can be asked about after --" with scenarios {
  name = each("-A-", "-h")
  with_tool(() => {
    result = run_with(pocket.replace("rim", name), [], "gap d.txt -- {name} tip")
    expect result.exit_code == 1 and result.stdout.starts_with("Gap from {name} to tip,")
  })
}

test "a line in millimetres is rounded outward in a drawing in inches" with scenarios {
  drawing = "units in\nfeatures -A- face\ndimension step -A- -> face 10 +0.1 0 mm\n"
  with_tool(() => {
    expect run_with(drawing, [], "gap d.txt -- face -A-") == printed(1, [
      "Gap from face to -A-, in inches",
      "",
      "dimension  followed  from  to   nominal  smallest  largest",
      "step       backward  face  -A-  -0.3937   -0.3977  -0.3937",
      "total                face  -A-  -0.3937   -0.3977  -0.3937",
      "",
      "ALWAYS OVERLAPS: even the largest gap is negative.",
      "Limits are rounded outward. The total and the verdict come from the exact values.",
    ])
  })
}

test "a file may have a byte-order mark, CR LF, comments and a # inside a name" with scenarios {
  drawing = """
    \u{feff}# A pin in a pocket
    units mm
    features floor rim tip#1
    dimension depth floor -> rim 10.3 +0.2 0 # reamed
    dimension pin floor -> tip#1 10.2 +/-0.1

    """
  with_tool(() => {
    expect run_with(drawing.replace("\n", "\r\n"), [], "gap d.txt tip#1 rim") == printed(0, [
      "Gap from tip#1 to rim, in millimetres",
      "",
      "dimension  followed  from   to     nominal  smallest  largest",
      "pin        backward  tip#1  floor  -10.200   -10.300  -10.100",
      "depth      forward   floor  rim     10.300    10.300   10.500",
      "total                tip#1  rim      0.100     0.000    0.400",
      "",
      "May touch: the gap can close, but there's no overlap.",
    ])
  })
}
