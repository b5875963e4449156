// These tests run the real main on a simulated machine. This file has what they share, and the
// tests that go for every command. The others are in command_tests/.
import server/scenarios { CommandResult, run_command, write_file }

// Runs the scene on a machine that has the tool, and the drawing `pocket` in a file of that name.
pub fn with_tool(scene: fn()) {
  scenarios.run(main, autostart: false, files: [("pocket", pocket)], scene)
}

// Runs a command on the file d.txt, which holds the drawing and these requirements.
pub fn run_with(drawing: Str, requirements: [Str], command: Str) -> CommandResult {
  write_file("d.txt", drawing + requirements.map(words => "require {words}\n").join(""))
  run_command(command)
}

pub fn printed(exit_code: u8, lines: [Str]) -> CommandResult {
  CommandResult { exit_code, stdout: lines.map(line => "{line}\n").join("") }
}

pub fn refusal(exit_code: u8, message: Str) -> CommandResult {
  CommandResult { exit_code, stderr: "stackup: {message}\n" }
}

pub const too_long = "is beyond 9,000 km, which is the longest length that can be held"

pub const pocket = """
  units mm
  features floor rim tip loose
  dimension depth floor -> rim 10.5 +0.2 0
  dimension pin   floor -> tip 10 +0.3 -0.1

  """

pub const gearbox = """
  units mm
  features shoulder mouth cover_lip b1_face spacer_face b2_face breather
  dimension bore shoulder -> mouth 52 +0.2 0
  dimension spigot cover_lip -> mouth 3 ±0.05
  dimension bearing1 shoulder -> b1_face 11.5 0 -0.12
  dimension spacer b1_face -> spacer_face 1 ±0.002 in
  dimension bearing2 spacer_face -> b2_face 11.5 0 -0.12

  """

pub const recess = """
  units mm
  features floor rim tip
  dimension depth floor -> rim 10.5 +0.2 0
  dimension pin floor -> tip 10 -0.007 -0.020

  """

test "help exits with 0, and a mistake in the command with 2" with scenarios {
  with_tool(() => {
    expect run_command("check --help") == printed(0, [
      "usage: stackup check [options] FILE",
      "check for over-dimensioning, and judge each requirement",
      "  --unit UNIT  um, mm, cm, m, thou or in (default: the drawing's)",
      "  --places N   decimal places (default: 3 for mm, 4 for in) (0 to 12)",
      "  -h, --help",
    ])
    expect run_command("solve --help") == printed(0, [
      "usage: stackup solve [options] FILE DIMENSION",
      "find the lengths that meet the requirements",
      "  --unit UNIT  um, mm, cm, m, thou or in (default: that of the dimension's line)",
      "  --places N   decimal places (default: 3 for mm, 4 for in) (0 to 12)",
      "  -h, --help",
    ])
    expect run_command("check pocket --fast") == refusal(2, "unknown option --fast (see --help)")
  })
}

test "an over-dimensioned drawing is rejected, whatever is asked" with scenarios {
  with_tool(() => {
    expect run_command("check pocket")
      == printed(0, ["No feature is over-dimensioned (2 dimensions)."])
    twice = pocket + "dimension play tip -> rim 0.5 ±0.3"
    message = "over-dimensioned: 'rim' is located from 'tip' both by 'play' and by 'pin' + 'depth'"
    expect run_with(twice, [], "check d.txt") == refusal(3, message)
    expect run_with(twice, [], "gap d.txt loose loose") == refusal(3, message)
    expect run_with(twice, [], "solve d.txt pin") == refusal(3, message)
  })
}

test "a bad requirement is a mistake for every command" with scenarios {
  command = each("gap d.txt tip rim", "check d.txt", "solve d.txt pin")
  with_tool(() => {
    expect run_with(recess, ["recess tip -> rim min 0.3 max 0.1"], command)
      == refusal(2, "line 5: the requirement 'recess' has a min above its max")
  })
}

test "a bad requirement is reported before a loop" with scenarios {
  drawing = "units mm\nfeatures a b\ndimension p a -> b 10 ±0.1\ndimension q b -> a -10 ±0.1\n"
  with_tool(() => {
    expect run_with(drawing, ["r a -> z min 1"], "check d.txt")
      == refusal(2, "line 5: the requirement 'r' ends at 'z', which isn't a declared feature")
  })
}

test "a refusal blames the word that's wrong, or gives the line's form" with scenarios {
  (line, message) = each(
    ("dimension e b -> c 10 ±0.1 µm", "'µm' isn't one of the units um, mm, cm, m, thou, in"),
    ("require r a -> b min 1 µm", "'µm' isn't one of the units um, mm, cm, m, thou, in"),
    (
      "require r a -> b min 1 max",
      "expected 'require NAME FROM -> TO', and then 'min X', 'max Y' or 'min X max Y'",
    ),
    ("require r a -> b max 1 min", "'min' isn't one of the units um, mm, cm, m, thou, in"),
    (
      "dimension e b -> c 10 ±0.1 x mm",
      "expected a tolerance after the length, such as '+-0.1' or '+0.3 -0.1'",
    ),
    ("dimension e b -> c half", "expected 'dimension NAME FROM -> TO [half] LENGTH TOLERANCE'"),
  )
  with_tool(() => {
    drawing = "units mm\nfeatures a b c\ndimension d a -> b 10 ±0.1\n{line}\n"
    expect run_with(drawing, [], "check d.txt") == refusal(2, "line 4: {message}")
  })
}

test "any other trouble exits with 2" with scenarios {
  with_tool(() => {
    expect run_with(pocket + "dimension play tip -> loose", [], "check d.txt")
      == refusal(2, "line 5: expected 'dimension NAME FROM -> TO [half] LENGTH TOLERANCE'")
    expect run_with(pocket + "features rim", [], "check d.txt")
      == refusal(2, "the feature 'rim' is declared twice")
    expect run_command("check x") == refusal(2, "\"x\": no such file or folder")
    expect run_command("gap pocket tip lid") == refusal(2, "the drawing has no feature named 'lid'")
    far = pocket + "dimension far rim -> loose 9000000 ±0 m"
    expect run_with(far, [], "gap d.txt floor loose") == refusal(2, "the gap {too_long}")
    expect run_command("gap pocket tip rim --unit feet").exit_code == 2
    expect run_command("gap pocket tip rim --places 13").exit_code == 2
  })
}
