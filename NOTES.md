# Notes

## Rules that must always hold
1. No part that's made within its tolerances has a gap outside the limits that I'm given, and a part can reach each of those limits.
2. The links that I'm shown are my own dimensions. They run from the one feature to the other, and add up to the answer. One that's followed backward is negated, and its limits are swapped.
3. A drawing that locates a feature by two chains is rejected, even if their lengths agree, and the dimensions that are named really compete.
4. No `dimension` or `require` line of my file is ever passed over.
5. Features that no chain connects get no answer, and those that one does connect get one.
6. A possible overlap is never hidden. Rounding doesn't hide one, and a gap whose smallest value is negative is never called clear.
7. A requirement is called met exactly when every part made within its tolerances satisfies it.
8. Adding a valid requirement never changes a gap, or whether a drawing is over-dimensioned.
9. A length meets every requirement that depends on its dimension exactly when it's within the exact bounds that `solve` gives, and rounding never offers one outside them. For a `half` dimension, that length is the whole diameter, and never its half.
10. `solve` never exits with 0 while a requirement is unconnected. If my diameter is above zero, it only exits with 0 when a figure above zero lies within its bounds.

## Other rules that a user would notice

### Drawings
- Names are compared exactly, case included. No two features share a name, and nor do two dimensions.
- A dimension may only end at declared features, so that a misspelled name can't hide a loop. The declaration may come later in the file.
- A length may be zero or negative, and both of its limits may lie on one side of it.
- A last word that follows a whole tolerance or whole limits is refused as an unknown unit, even if it's a number, as in `min 1 000`. So is a `min` or `max` there, except in `min X max`. That, and any other limits that stop at `min` or `max`, are told the form of a requirement.
- A loop rejects the whole drawing, even if no gap or requirement passes through it. The rejection gives the whole loop for the first dimension that closes one, in the drawing's order. Later dimensions that close loops are only named.
- A dimension from a feature to itself is a mistake in the file, and doesn't count as over-dimensioning.
- A bad requirement is reported as a mistake in the file, even if the drawing is also over-dimensioned.

### Answers
- A gap that can close to exactly zero is reported as touching, and isn't an overlap.
- The gap from a feature to itself is exactly zero, with no links.
- Whether a diameter is above zero goes by its intended length, whatever its deviations are.
- The limit of 9,000 km goes by exact values, down to half a picometre. A gap is beyond it if either limit or the nominal value is. A margin or a bound that isn't printed, because another is tighter, may be any size.
- `solve` needs the gap at the dimension's present length. If a requirement depends on the dimension, and its gap is beyond 9,000 km, `solve` refuses even if the bounds could be held. The gaps of other requirements don't matter.

### Figures
- Unless `--places` is given, the unit that's printed sets the places: 1 in `um` and `thou`, 3 in `mm`, 4 in `cm` and `in`, and 6 in `m`.
- A report says that it's rounded exactly when some figure in it is, even if that's only in a link.
- Nominal values are shown rounded to the nearest figure. Each row is rounded by itself, so the rows that are shown may not add up to the total in the last place.

### The library
- Its records may gain fields, each with a default, and its sets of cases may grow. So a caller's pattern for a record should have `..`, and its `match` an `else`.
- A `Bound` doesn't know which way it was rounded, so a copy keeps its exact value if its `length` is moved to the whole picometre on the other side of that.
- While a requirement is unconnected, a solution's `outcome` is `unconnected` where it would be `works`. If the bounds leave no length, it says that instead.
