# Notes

## Open questions about the spec
- **Is a loop that no gap passes through still over-dimensioning?** Taken as yes. The whole drawing is rejected, and no gap is answered.
- **May both limits lie on one side of the intended length,** as in a shaft of `20 -0.007 -0.020`? Taken as yes, since fits are drawn that way.
- **Is a gap that can close to exactly zero an overlap?** Taken as no. It's reported as touching.
- **If a drawing has several loops, must a rejection name every dimension on each?** Taken as no. It gives the whole of the first loop, and one dimension of each later one, whose rivals only show once the earlier loops are mended. Giving every loop in full could make the message far longer than the drawing.
- **Should a file have to show that it's complete?** Taken as no, so one that's cut short is accepted if what's left can be read. If `0.39 ±0.005 in` loses its `in`, it's read in the drawing's unit, which can turn an overlap into a clear gap. Requiring a last line break would catch that, but refuse files that many editors save. Only a closing line, such as `end`, would also catch the loss of whole lines.
- **Are two names that look alike the same feature?** Taken as no. If `é` is declared both as one character and as `e` with an accent, those are two features, and a loop through them isn't seen. The alternative is to refuse the second declaration.

## Rules that must always hold
1. No part that's made within its tolerances has a gap outside the limits that I'm given, and a part can reach each of those limits.
2. The links that I'm shown are my own dimensions. They run from the one feature to the other, and add up to the answer.
3. A dimension that's followed backward is negated, and its limits are swapped.
4. A drawing that locates a feature by two chains is rejected, even if their lengths agree, and the dimensions that are named really compete. No `dimension` line of my file is ever passed over.
5. Features that no chain connects get no answer, and those that one does connect get one.
6. Rounding never hides a possible overlap.

## Other rules that a user would notice
- A rejection gives the whole loop for the first dimension that closes one, in the drawing's order. Later dimensions that close loops are only named.
- A dimension may only end at declared features, so that a misspelled name can't hide a loop. The declaration may come later in the file.
- Names are compared exactly, case included. No two features share a name, and nor do two dimensions.
- A dimension from a feature to itself is a mistake in the file, and doesn't count as over-dimensioning.
- A length may be zero or negative.
- The gap from a feature to itself is exactly zero, with no links.
- A gap with a limit or a nominal value beyond 9,000 km gets no answer.
- Unless `--places` is given, figures have 1 decimal place in `um` and `thou`, 3 in `mm`, 4 in `cm` and `in`, and 6 in `m`.
- A report says that it's rounded exactly when some figure in it is, even if that's only in a link.
- Nominal values are shown rounded to the nearest figure. Each row is rounded by itself, so the rows that are shown may not add up to the total in the last place.
