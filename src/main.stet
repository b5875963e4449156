// The stackup command, which runs the library on a drawing file.
import cli
import io
import system
import ./stackup/stackup {
  BadLine, NoGap, Places, Rejection, Scale, Sheet, TooLong, Unit, UnknownDimension,
}

// Finds worst-case gaps in a part drawing.
type Command =
  // check for over-dimensioning, and judge each requirement
  | check(file: cli.File, UnitOption, PlacesOption)
  // find the smallest and largest gap
  | gap(file: cli.File, from: Text, to: Text, UnitOption, PlacesOption)
  // find the lengths that meet the requirements
  | solve(file: cli.File, dimension: Text, SolveUnitOption, PlacesOption)

data UnitOption {
  unit: Unit?,  // um, mm, cm, m, thou or in (default: the drawing's)
}

// A field's comment is its help, and `solve` has another default to tell of.
data SolveUnitOption {
  unit: Unit?,  // um, mm, cm, m, thou or in (default: that of the dimension's line)
}

data PlacesOption {
  places: Places?,  // decimal places (default: 3 for mm, 4 for in)
}

Command is cli.Cli
UnitOption is cli.Cli { unit as "--unit UNIT" }
SolveUnitOption is cli.Cli { unit as "--unit UNIT" }
PlacesOption is cli.Cli { places as "--places" }

fn scale_in(unit: Unit, places: Places?) -> Scale {
  Scale { unit, places: places else unit.usual_places }
}

table Exit         | code: u8 {
  success          | 0
  can_overlap      | 1
  not_met          | 1
  no_length        | 1
  trouble          | 2
  over_dimensioned | 3
  unconnected      | 4
}

fn check(file: cli.File, unit: Unit?, places: Places?) -> Exit {
  claim if succeeds {
    any stackup.check(_) returned found {
      (result.code == 0) == found.all(it => it.verdict is :met(_, _))
        and (result.code == 4) == found.any(it => it.verdict is :unconnected)
        and result.code is 0 | 1 | 4
    }
  }

  sheet = Sheet.read(io.read_text(file.path()))
  findings = stackup.check(sheet.drawing)
  count = sheet.drawing.dimensions().size.with_noun("dimension", "dimensions")
  lines = stackup.report_findings(findings, scale_in(unit else sheet.unit, places))
  io.write_stdout("No feature is over-dimensioned ({count}).\n{lines}")
  if findings.any(finding => finding.verdict is :unconnected) { return :unconnected }
  if findings.any(finding => finding.verdict is :not_met(_, _)) { :not_met } else { :success }
}

fn show_gap(file: cli.File, from: Str, to: Str, unit: Unit?, places: Places?) -> Exit {
  // The exit code follows the exact smallest gap, so features that can only touch don't overlap.
  claim if succeeds {
    any stackup.gap(_, start, end) returned gap {
      start == from
        and end == to
        and result.code == if gap.exact_span().smallest.halves < 0 { 1 } else { 0 }
    }
  }

  sheet = Sheet.read(io.read_text(file.path()))
  gap = stackup.gap(sheet.drawing, from, to)
  io.write_stdout(stackup.report(gap, scale_in(unit else sheet.unit, places)))
  if gap.fit().can_overlap { :can_overlap } else { :success }
}

fn solve(file: cli.File, dimension: Str, unit: Unit?, places: Places?) -> Exit {
  // No length passes for safe while a requirement can't be judged.
  claim if succeeds {
    any Sheet.read(_) returned sheet { (result.code == 4) == sheet.drawing.has_unconnected() }
  }

  // Nor is a real hole or shaft said to work, unless it can stay one at the scale that's shown.
  claim if succeeds and result.code == 0 {
    any Sheet.read(_) returned sheet {
      any stackup.report_solution(solution, scale) returned _ {
        every solved in sheet.drawing.dimensions() {
          if solved.name == dimension and solved.is_half and solved.span.nominal > 0 {
            solution.allows_a_positive_figure(scale)
          }
        }
      }
    }
  }

  sheet = Sheet.read(io.read_text(file.path()))
  solution = stackup.solve(sheet.drawing, dimension)
  scale = scale_in(unit else sheet.unit_of(dimension), places)
  io.write_stdout(stackup.report_solution(solution, scale))
  if not solution.unconnected.is_empty() { return :unconnected }
  if solution.outcome(scale) is :works { :success } else { :no_length }
}

// Left to itself, cli would print the help, and exit with a code of its own if that were lost.
fn show_help(lines: [LogLine]) -> Exit {
  io.write_stdout(lines.map(line => "{line}\n").join(""))
  :success
}

fn run() -> Exit {
  command = cli.read<Command>("stackup", prints_help: false) catch stop {
    if stop.reason is :help { return show_help(stop.help) }
    _ = cli.report(stop)
    return :trouble
  }

  match command {
    :check(file, UnitOption { unit }, PlacesOption { places }) => check(file, unit, places)
    :gap(file, from, to, UnitOption { unit }, PlacesOption { places }) =>
      show_gap(file, from, to, unit, places)
    :solve(file, dimension, SolveUnitOption { unit }, PlacesOption { places }) =>
      solve(file, dimension, unit, places)
  }
}

fn complain(exit: Exit, message: Str) -> Exit {
  Log.line("stackup: {system.unquoted_line(message)}")
  exit
}

fn main() -> u8 {
  claim never panics

  exit = run() catch failure {
    match failure {
      io.Error(error) => complain(:trouble, "{error}")
      BadLine(line) => complain(:trouble, "{line}")
      TooLong(what) => complain(:trouble, "{what}")
      UnknownDimension(which) => complain(:trouble, "{which}")
      Rejection(why) =>
        complain(if why is :over_dimensioned(_) { :over_dimensioned } else { :trouble }, "{why}")
      NoGap(why) =>
        complain(if why is :unconnected(_, _) { :unconnected } else { :trouble }, "{why}")
    }
  }

  exit.code
}
