# stackup

Will the parts fit? stackup is a Stet library, with a small command, for mechanical designers. It traces the chain of dimensions between two features of a drawing, and gives the smallest and largest gap that the tolerances allow. It rejects a drawing that dimensions a feature more than one way. You can record what each gap has to be, check them all at once, and find the length of a dimension that meets them.

## The command
Build it with `stet build`, which writes tmp/main. Run the examples below from the top of the project.

### Finding a gap
A drawing is a text file. It names the features along one axis, such as faces and edges, and gives the dimensions between them with their tolerances:

    $ cat examples/gearbox.txt
    # A shaft's bearings and spacer, stacked between a housing's shoulder and its cover.
    units mm

    features shoulder mouth cover_lip
    features bearing1_face spacer_face bearing2_face
    features breather  # not dimensioned along this axis

    dimension bore      shoulder      -> mouth          52    +0.2 0
    dimension spigot    cover_lip     -> mouth          3     ±0.05
    dimension bearing1  shoulder      -> bearing1_face  11.5  0 -0.12
    dimension spacer    bearing1_face -> spacer_face    1     ±0.002 in
    dimension bearing2  spacer_face   -> bearing2_face  11.5  0 -0.12

    require end_play  bearing2_face -> cover_lip      min 0.1 max 1.2
    require reach     shoulder      -> bearing2_face  max 48.7

To see how much room is left between the second bearing and the cover, ask `gap`:

    $ tmp/main gap examples/gearbox.txt bearing2_face cover_lip
    Gap from bearing2_face to cover_lip, in millimetres

    dimension  followed  from           to             nominal  smallest  largest
    bearing2   backward  bearing2_face  spacer_face    -11.500   -11.500  -11.380
    spacer     backward  spacer_face    bearing1_face  -25.400   -25.451  -25.349
    bearing1   backward  bearing1_face  shoulder       -11.500   -11.500  -11.380
    bore       forward   shoulder       mouth           52.000    52.000   52.200
    spigot     backward  mouth          cover_lip       -3.000    -3.050   -2.950
    total                bearing2_face  cover_lip        0.600     0.499    1.141

    Always clear: there's a gap even in the worst case.
    Limits are rounded outward. The total and the verdict come from the exact values.

Each row is a link of the chain, and the total says that the gap is between 0.499 and 1.141 mm. A dimension that's followed backward is negated, and its limits are swapped.

The gap is how much further along the axis the second feature lies than the first. So name them in the order in which they should lie, and a negative gap is an overlap. `--unit in` and `--places 6` change how it's shown. A smallest value is always rounded down, and a largest one up. Put `--` before a name that begins with a dash, such as the datum `-A-`, or it's taken for an option. For a feature named `-h`, that would print the help and exit with 0.

### An over-dimensioned drawing
If two chains locate the same feature, every command rejects the drawing, and names the dimensions that compete:

    $ cat examples/over_dimensioned.txt
    # A pin in a pocket, with one dimension too many.
    units mm
    features floor rim tip
    dimension depth  floor -> rim  10.5  +0.2 0
    dimension pin    floor -> tip  0.39  ±0.005 in
    dimension play   tip   -> rim  0.6   ±0.3
    $ tmp/main gap examples/over_dimensioned.txt tip rim
    stackup: over-dimensioned: 'rim' is located from 'tip' both by 'play' and by 'pin' + 'depth'

### Checking requirements
A `require` line says what a gap has to be. `check` judges each of them, in the file's order:

    $ tmp/main check examples/gearbox.txt
    No feature is over-dimensioned (5 dimensions).
    end_play: met, 0.499 to 1.141 mm, margin 0.059
    reach: met, 48.109 to 48.451 mm, margin 0.249

The figures are the smallest and largest gap. The margin is how far they stay inside the nearer limit, rounded down. A requirement `FAILS` if its exact margin is negative, and is `UNCONNECTED` if no chain joins its ends.

### Solving for a length
`solve` says what a dimension's intended length may be, with its deviations and all other dimensions unchanged:

    $ tmp/main solve examples/gearbox.txt spacer
    at least 0.9977 in, for end_play
    at most 1.0098 in, for reach

The bounds come from the requirements whose chains follow that dimension, and it says so if there are none. Each line names the first requirement that sets that bound. The least is rounded up and the most down. If they cross, it adds `No length works.`, or `No length with so few places works.` if only rounding made them cross. Last, it lists every requirement that's `UNCONNECTED`, as `check` does, since a forgotten dimension can make any length look safe.

`check` and `solve` also take `--unit` and `--places`. Without `--unit`, `check` answers in the drawing's unit, as `gap` does. `solve` answers in the unit of the dimension's own line, or the drawing's if the line has none, so that a figure can be copied onto that line. With very many places, though, `solve` can give a figure that's too fine to be written back on its line, and the file is then refused.

### Half of a diameter
If a chain runs from the centre of a hole or shaft to its wall, write `half` and then the diameter, just as the drawing gives it:

    $ cat examples/bearing.txt
    # A shaft in its bore, with a film of oil between them.
    units mm
    features axis bore_wall shaft_wall
    dimension bore  axis -> bore_wall   half 20 +0.021 0
    dimension shaft axis -> shaft_wall  half 20 -0.007 -0.020
    require   film  shaft_wall -> bore_wall  min 0.005 max 0.025

`gap` and `check` use the halved values, so the bore's wall is 10 to 10.0105 from the axis, and its row in a gap is named `bore (half)`. `solve` gives the whole diameter, to go with the deviations as they're written:

    $ tmp/main solve examples/bearing.txt shaft
    at least 19.991 mm, for film
    at most 19.997 mm, for film

A diameter that's above zero has to stay so. If its bounds don't cross but the most is zero or less, `solve` adds `No diameter above zero works.` If the most only rounds to zero, it adds `No length with so few places works.` Either way it exits with 1. The bounds are printed as they are, so the least may be negative even when a diameter works.

### Exit codes
| Exit code | Meaning |
|-|-|
| 0 | The gap can't be negative, every requirement is met, or `solve` has a length to offer. Or the help was asked for |
| 1 | The features can overlap, a requirement fails, or no length works |
| 2 | A mistake in the command or the file, a gap, margin or bound beyond 9,000 km, or output that couldn't be written |
| 3 | The drawing is over-dimensioned |
| 4 | No chain connects the features. For `check` and `solve`, that goes for any requirement, even if another fails or no length works |

## The drawing file
Each line of a drawing begins with `units`, `features`, `dimension` or `require`, unless it's blank or a comment:

    $ cat examples/pocket.txt
    # A pin in a pocket.
    units mm
    features floor rim tip
    dimension depth  floor -> rim  10.5  +0.2 0
    dimension pin    floor -> tip  0.39  ±0.005 in
    require   recess tip   -> rim  min 0.1 max 1

- `units` comes first, with one of `um`, `mm`, `cm`, `m`, `thou` and `in`.
- Lines end with LF or CR LF. Any other line break inside a line, such as a lone CR, is refused, since it could hide a dimension or a requirement in a comment.
- `features` declares names, on as many lines as you like. A name is any one word, and a word that begins with `#` begins a comment.
- `dimension NAME FROM -> TO [half] LENGTH TOLERANCE [UNIT]` says that TO lies LENGTH further along the axis than FROM. A unit at the end covers all of that line's numbers. With `half`, in lower case, they're those of a whole diameter, and TO lies half of that further along. Anything may still be named `half`.
- Every dimension needs a tolerance. Write `±0.1`, `+-0.1` or `+/-0.1`, or else the upper and then the lower deviation, as in `+0.3 -0.1`, `0 -0.12` or `-0.007 -0.020`. Only zero may go without its sign.
- `require NAME FROM -> TO [min X] [max Y] [UNIT]` says that the gap from FROM to TO must be at least X and at most Y. Give one or both, in that order, with X no more than Y. They may be negative, as for a press fit. The ends are two different declared features, and no two requirements share a name. A requirement locates nothing.
- Write a thousand as `1000`. `1,000` and `1 000` are refused, so a deviation can't be written `000`.

Lengths are held exactly, as whole picometres, up to 9,000 km. A number may be up to 9 billion, with up to nine decimal places. One that can't be held exactly is refused, and never rounded. Halving is exact too, even if it leaves half a picometre.

Three slips can go unnoticed:
- **A file that's cut short** is accepted if what's left can be read. Lines that are lost aren't checked, and if `0.39 ±0.005 in` loses its `in`, it's read in the drawing's unit, which can turn an overlap into a clear gap.
- **Two files that are joined** can lose a line. If the first ends in a comment with no line break, the second's first line becomes part of that comment.
- **Two names that only look alike** are different names. If `é` is declared both as one character and as `e` with an accent, those are two features, and a loop through them isn't seen.

## The library
The library is the folder src/stackup, and [stackup.stet](src/stackup/stackup.stet) lists its interface. It does no input or output. Add it to your project with `stet add PATH/src/stackup local/stackup`, where PATH is this project's folder.

```stet
import local/stackup { Dimension, Drawing, Requirement, Scale, Span }

fn main() {
  // Lengths are exact decimals, in millimetres.
  depth = Span.toleranced(10.5, over: 0.2, under: 0)
  pin = Span.toleranced(10, over: 0.3, under: 0.1)
  var drawing = Drawing.new(["floor", "rim", "tip"], [
    Dimension { name: "depth", from: "floor", to: "rim", span: depth },
    Dimension { name: "pin", from: "floor", to: "tip", span: pin },
  ])

  gap = stackup.gap(drawing, "tip", "rim")
  if gap.fit().can_overlap { Console.print("The pin may stand proud.") }
  for link in gap.links { Console.print("{link.dimension.name}: {link.contribution()}") }
  Console.print(stackup.report(gap, Scale { unit: :millimetre, places: 2 }))

  drawing.add_requirement(Requirement { name: "recess", from: "tip", to: "rim", min: 0.1 })
  for finding in stackup.check(drawing) {
    if finding.verdict is not :met(_, _) { Console.print("{finding.requirement} isn't met.") }
  }

  if stackup.solve(drawing, "pin").most is some(bound) {
    Console.print("The pin may be up to {bound.length} long, for {bound.requirement}.")
  }
}
```

`over` and `under` are amounts, so a file's `+0.3 -0.1` is `over: 0.3, under: 0.1`. A negative `under` puts both limits above the length.

Before you use a `Solution`'s bounds, see that its `outcome` is `works`. It isn't if they leave no length, or no diameter above zero for one that's above zero now, or if any requirement is unconnected. The field `unconnected` names those requirements.

`Sheet.read(text)` reads the file format, and `sheet.unit_of(name)` is the unit of a dimension's line. `report`, `report_findings` and `report_solution` give the command's lines.

### How a call can fail
| Call | Fails with | When |
|-|-|-|
| `Span.toleranced` | `ToleranceError` | The limits cross, or one is beyond 9,000 km. |
| `Drawing.new` | `Rejection` | There's a loop, a repeated name, an undeclared feature, or a dimension from a feature to itself. |
| `add_requirement` | `BadRequirement` | Its name is taken, its ends aren't two different declared features, or its limits are missing or cross. |
| `Sheet.read` | `BadLine` or `Rejection` | A line has a mistake, or `Drawing.new` rejects the drawing. |
| `gap` | `NoGap` | A feature is unknown, no chain connects the two, or the gap is beyond 9,000 km. |
| `check` | `TooLong` | A gap or a margin is beyond 9,000 km. |
| `solve` | `UnknownDimension` or `TooLong` | No dimension has that name, or a gap or a bound is beyond 9,000 km. |

### Halves and exact values
For half of a diameter, give a `Dimension` the whole diameter's span, and `is_half: true`. `solve` then gives bounds on the whole diameter.

Gaps, margins and bounds are exact, unless a half dimension leaves half a picometre, which a `Length` can't hold. Then a span is rounded outward to whole picometres, a margin down and a bound inward. `Gap.exact_span()`, `Link.exact_contribution()`, `Finding.measurement()` and `Bound.exact_length()` always give the exact values, counted in half-picometres. Verdicts and reports go by those. If you copy an answer and change its span, margin or length, they go by your new values. The field `unrounded` only counts while it rounds to them.

### Time and memory
Checking a drawing takes time about in proportion to its size, and a gap in proportion to its chain. A million dimensions take a few seconds and about 700 MB. `check` and `solve` trace every requirement's chain, at about a second for each 2 to 6 million links.

## What's proved, and what isn't
The proofs cover the working out, from a drawing's values to the exact answers. **Reading a file's numbers, and putting the answers on the page, are only tested.** When you use the command, every rule below relies on those two steps.

A *good part* is one that's made within all of its tolerances. For a half dimension, it's twice the distance between the ends that has to be within tolerance.

These are proved, for every drawing. [laws.stet](src/stackup/laws.stet) says where to find the proof of each.
- **Limits.** No good part has a gap outside the limits that are returned, and each exact limit is reached by some good part.
- **Links.** They're the drawing's own dimensions, lead from the one feature to the other, and their exact values add up to the exact answer. A link that's followed backward is negated, with its limits swapped.
- **Over-dimensioning.** An accepted drawing has at most one chain between any two features. `Drawing.new` only rejects one for a loop, a repeated name, an undeclared feature, or a dimension from a feature to itself.
- **The competing dimensions.** When `Drawing.new` rejects a loop, the dimension and the chain that it sets against each other really join the same two features. Every dimension that it says closes a loop is on one, and removing all of those leaves no loop.
- **Connections.** Two declared features get an answer exactly when a chain connects them and the gap is within 9,000 km.
- **Requirements.** `check` judges each requirement, in order. It calls one met exactly when every good part satisfies it, and unconnected exactly when no chain joins its ends. The gap and margin in a finding's `measurement()` are exact. `check` only refuses to answer if a gap or a margin is beyond 9,000 km.
- **Bounds.** If `solve` answers, a length is within its exact bounds exactly when, with that length on the drawing, every good part satisfies every requirement whose chain follows the dimension. Other requirements may still fail or be unconnected, and the length may be negative, even for a diameter.
- **Whether a length works.** A solution's `outcome` is that no length works exactly when the exact bounds cross. If they don't, it's that no diameter works exactly when the dimension is a half whose diameter is above zero, and the exact most isn't. Failing that, it's that there are too few places exactly when no figure with those places is within the bounds, counting only figures above zero for such a diameter. Otherwise the rounded bounds are within the exact ones.
- **Unconnected requirements.** A solution names just those whose ends no chain joins, in order. Its `outcome` is never `works` if there are any.
- **Halves.** A half dimension contributes exactly half of its length and of each limit, and `solve` bounds its whole diameter. In a drawing with no half dimension, no contribution, gap, margin or bound is rounded to picometres.
- **Adding a requirement.** `add_requirement` accepts just the valid ones, and changes no gap and no dimension.
- **No line is passed over.** If a file is accepted, its drawing has one dimension for each line that begins with the word `dimension`, and one requirement for each that begins with `require`. They're in order, and have their lines' names and ends. A dimension is a half exactly when the word after its ends is `half`.
- **Units.** Converting a number from its unit never rounds it.
- **Rounding.** The figures that are made for a row of `gap` have the smallest value rounded down, the largest up, and the nominal to the nearest. The smallest has a minus sign exactly when its exact value is negative. The figures that are made for `solve` have the least rounded up, and the most down.
- **The verdict.** `fit()` follows the exact limits, and `can_overlap` is true exactly when the smallest gap is negative. That holds for a `Gap` that you've built or changed, too.
- **Changed copies.** The exact values of any `Gap` or `Finding` round to the ones that it holds, and a `Bound`'s is within half a picometre of its `length`.
- **Exit codes after an answer.** `gap` chooses 1 if the smallest gap is negative, and 0 otherwise. `check` chooses 0 if every requirement is met, 4 if any is unconnected, and 1 otherwise. `solve` chooses 4 exactly when a requirement is unconnected. For a diameter above zero, it only chooses 0 if a figure above zero, in the unit and places that are shown, is within the bounds.
- **No panics.** `Sheet.read`, `Drawing.new`, `add_requirement`, `gap`, `check`, `solve` and the three reports never panic, and always end. Nor does the command panic. That assumes that memory doesn't run out, which here includes having fewer than 2^32 features, dimensions and requirements.

These are only tested:
- **The rest of the reader.** That covers a line's numbers, tolerance, limits and unit, the `units` and `features` lines, that a good file is accepted, the reason that's given for refusing a bad one, and refusing a misplaced `half` or a stray line break. Files are also damaged at every position, to see that no `dimension` or `require` line is lost. Generated files are read with and without their `require` lines, to see that no gap or rejection changes.
- **The table of units.** Tests check the size of each, which the proofs take as given, and its usual places.
- **What `gap` prints.** Tests check that the right figures reach each row and column, as well as the mark `(half)`, the wording of the verdict, and the note on rounding. Whole reports on generated drawings are read back in every unit, and compared with their exact limits.
- **What `check` and `solve` print.** Tests check that the right figures and words reach each line, including `met` or `FAILS`, and that `check` shows its gap rounded outward and its margin down. Printed lines are read back.
- **The unit that `solve` answers in.** Its figures are copied onto their line and checked, in generated mixes of units.
- **The rest of `solve`.** Tests check which requirement is named for a bound, and that it only refuses a known dimension when a gap or a bound is beyond 9,000 km. Findings and bounds are compared with a model that makes every extreme part at every length.
- **Which of a loop's dimensions is blamed, and the order in which they're named.** These are compared with a model, on generated drawings and on every sequence of five dimensions among four features. Gaps are also compared with a model that makes every extreme part.
- **The rest of the command.** That covers its options, handing your file to the library, its messages, the rest of `solve`'s choice between 0 and 1, the code for any refusal (such as 3 for a loop), and handing the chosen code to the system.
