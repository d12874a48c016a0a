# Notes

## Open questions about the spec
None.

## Rules that must always hold
1. Each case weighs exactly one, shared equally among the ranks that the wind ties for.
2. A case with missing forecasts is judged against its own number of ranks. A missing forecast is never a calm.
3. A chance that's given as exact is the true count of ways, with each case's ties as they are.
4. No fault is declared unless its exact chance passes the threshold, adjusted for every test in the report.
5. If the cases are independent, sound forecasts are accused no more often than the user allowed, however many airports there are, with or without `--windy`.
6. No row is dropped or misread silently.
7. What's printed after "at most" is never below the exact chance, and up to nine forecasts never need it.
8. "No" is never said of a test that no choice of observed winds could have passed, nor "can't tell" of one that some choice could. With `--bias`, this applies to each bias separately.
9. Only the columns that the user named, or the `f` columns if none were named, are ranked as forecasts.
10. No report counts two cases with the same airport and reference cells, unless they have none filled in.
11. No report rests on a wind above 250 knots.
12. With `--bias`, a fault of spread gets YES only if its exact chance passes the threshold at every bias between the printed limits.
13. Where forecasts are sound once some whole-knot bias is taken out, a report with `--bias` gives limits that miss it, or a YES for spread, no more often than alpha.
14. The same airports have a fault in their headline with `--bias` as without it.
15. With `--windy`, no case whose observed wind is at or above the limit is set aside.
16. Every row is judged, counted as set aside, or listed as left out, and only one of those.
17. In any report, each row of the file is one line, and no wind is taken from another line.
18. An airport has the caution exactly when two of its judged cases share a date. It changes no chance or verdict.
19. A name in `--forecasts` that ends in a digit ranks no column but its own.

## Other rules
- Airports whose names differ only in their accents are in the order of their Unicode code points, so MALAGA comes before MÁLAGA.
- Airports are reported in capitals, and `egll` is the same as `EGLL`. Column names and missing marks ignore case too, and spaces around a cell are dropped.
- In the name of an airport or a column, invisible characters are dropped, a run of spaces is one space, and it doesn't matter how an accent was typed. The accent itself counts.
- Reference cells are compared as airports' names are, so `1` and `01` differ, and the missing marks are all alike. A repeated case is reported on its own line, and the message gives the earlier one's.
- A mistake anywhere in the file stops the run, with its line and no report. If several rows have one, the first is reported. Mistakes include a negative or fractional wind, an airport that's blank, `M` or `NA`, a row of the wrong length, and a column with no name or a repeated one, even with `--forecasts`.
- An airport whose rows were all left out gets no tests, and doesn't tighten the threshold. If that's every airport, the run fails.
- A test that can't tell still counts toward the threshold.
- Chances are printed to three significant digits, and a bound is rounded up. Verdicts use the unrounded fractions.
- `--alpha` is above 0 and below 1, with at most nine decimal places.
- The names in `--forecasts` are compared as column names are, and a column that two of them take counts once. If the option is given twice, the last one is used.
- A name that's empty or reserved is refused before the file is read. One that takes no column is only blamed if the header is otherwise sound.
- With `--bias`, if an exact chance and a bound are equal and the largest of those tried, the chance is shown as exact, since no other bias can have a larger one.
- With `--bias`, zero has no sign, as an estimate or a limit. An absent limit is omitted, and if both are, the line says "no limits found".
- Without `--bias`, if any airport has YES for both a bias and "too narrow", the report's last note says that the bias alone may be the cause. It advises `--bias` unless `--windy` was given.
- With `--windy`, a case is windy if its observed wind or any of its forecasts is at or above the limit. Reference columns play no part.
- With `--windy`, if every row is left out, the message says both that and that no case is windy.
- If `--windy` is given twice, the last one is used.
- A count of cases, whether judged, set aside or sharing a date, has commas between its thousands.
