# Reviews

## 2027-01-06, at 37d3a2e
**No bug found.**

### What was tried
- 17,920 runs of `gap`, `check` and `solve` on 6,000 random drawings, against a separate model in exact fractions. They mixed halves, units, places, ties, odd picometres, values around 9,000 km, loops, unconnected features, and names such as `half`, `in` and `->`. Every figure, verdict, named dimension or requirement, and exit code agreed.
- About 170 odd inputs: spellings of numbers and tolerances, a misplaced `half`, malformed requirements, line endings and encodings, a drawing given twice, names that look like options, a link and a pipe.
- A million dimensions as a chain, a star, one loop, and all between two features: under 3 s and 1 GB each. 10,000 requirements with 50 million links in all: 8 s, as README.md says.
- The library from another project: README.md's example, half a picometre, and the same callers built with and without the change that added `half`.

### For the owner to decide
Each of these is documented or deliberate, but could hurt a user. The worst is first. The first three use this drawing:

    units mm
    features floor rim tip
    dimension depth floor -> rim 10.5 +0.2 0
    dimension pin floor -> tip 0.42 ±0.005 in
    require recess tip -> rim min 0.1 max 1

1. **A file that's cut short can pass.** On the whole file, `check` says `FAILS` and `gap tip rim` says `MAY OVERLAP`, and both exit with 1. Cut after `±0.005`, both exit with 0, and the gap is "Always clear", at 10.075 to 10.285. Should a cut file be noticed?
2. **`solve` says nothing of an unconnected requirement.** Without the `pin` line, `solve depth` prints `No requirement depends on depth.` and exits with 0, while `check` exits with 4. So a forgotten dimension can make any length look safe. Should `solve` warn?
3. **`solve` may answer in a different unit from the dimension's line.** `solve pin` gives 9.827 to 10.273 mm. The unit is printed, but a figure that's copied onto the `pin` line is read as inches. Should it use the line's unit?
4. **`solve` offers a negative diameter as a success.** With `position edge -> centre 1 ±0.2`, `hole wall -> centre half 1 +0.1 0` and `require web edge -> wall min 1`, no real hole works. `solve hole` prints `at most -0.500 mm, for web`, and exits with 0. The ticket's cases allow negative diameters. Should it warn when only a change of sign works?
5. **Some callers from before `half` need mending,** though the ticket says that they keep working. `Dimension { name, from, to, span } = d` used to compile, and is now a `fields-left` error. That's the open question in NOTES.md. It doesn't mention that a caller's JSON for a `Dimension`, or for a `Gap`'s links, also gains `"is_half":false`.
6. **Names that only look alike can hide a loop.** If `é` is declared both as U+00E9 and as `e` with U+0301, and each is dimensioned from `a`, `check` says that no feature is over-dimensioned. Should such a pair be refused?
7. **A caller's change to a `Gap`'s `span` can be ignored.** If a clear gap has half a picometre in it, `Gap { ..gap, span: s }.fit()` is still `always_clear` when `s` is exactly -1 mm, since verdicts go by the exact values. Should callers be able to change one without the other?

## 2027-01-06, at 7928546
**No bug found.** This review looked where the one above didn't. Its seven points are still open.

### What was tried
- The command as it was before `half`, against today's: 12,000 runs on drawings with no half, of which one in two had words dropped or replaced. Output, messages and exit codes were the same.
- `solve`'s figures written back on the drawing, with halves, in every unit and at 0 to 12 places: 6,555 runs of `check`. The named requirement was met at each figure, and failed one step beyond it. Some finer figures couldn't be written back (point 3).
- 4,000 drawings with their lines shuffled and requirements first. No gap's report changed.
- 6,000 numbers with exponents, hundreds of zeros, or digits around 2^63, 2^64 and 2^128. Each was read exactly or rightly refused.
- No-break spaces, NULs and terminal escapes in a file, joined lines, the program piped into itself, odd and repeated options, and arguments that aren't UTF-8.
- SIGINT, SIGTERM and SIGHUP while working and while writing, a closed or full standard error, and a slow, non-blocking pipe. None gave a verdict's exit code in error, or lost output silently.
- Half a million features on one line, in separate pairs, in a reversed chain, and with a loop or a requirement for each. Also a number of ten million digits, and a name of a million accents. Each took under 2 s.
- The library from another project: answers saved as JSON and read back, JSON from before `half`, JSON with crossed or inexact limits, a copy of a drawing, carrying on after a refused requirement, and 200,000 turns of `add_requirement` and `gap`.

### For the owner to decide
Each of these follows from README.md, but could hurt a user. The worst is first.

1. **Joining two files can lose a line.** If the first ends with `dimension d a -> b 1 ±0.1  # bought in` and no line break, and the second is `require r a -> b min 2`, then `cat` puts the requirement in the comment. `check` exits with 0, where with the line break it says `FAILS` and exits with 1. Should `check` say how many requirements it found, as it does for dimensions?
2. **A feature named `-h` can pass for a clear gap.** With `dimension d a -> -h 1 ±0.1`, `gap FILE -h a` prints the help and exits with 0, which a script takes for no overlap. With `--` before the name, it's `ALWAYS OVERLAPS`. Should help that's asked for among a command's names exit with 2?
3. **With many places, `solve` can offer a figure that the file refuses.** With `units thou`, `dimension d a -> b 30 ±1` and `require r a -> b min 0.5 mm`, `solve d --places 7` gives `at least 20.6850394 thou`. On the `d` line, that's "too fine or too large to be held exactly". It was seen from 6 places in `thou`, 7 in `um`, 9 in `in`, 10 in `mm` and 11 in `cm`, and never at the usual places. Should `solve` only offer lengths that can be written?
