# Notes

## Rules that must always hold
1. Each case weighs exactly one, shared equally among the ranks that the wind ties for.
2. A case with missing forecasts is judged against its own number of ranks. A missing forecast is never a calm.
3. A chance that's given as exact is the true count of ways, with each case's ties as they are. What's printed after "at most" is never below the exact chance, and up to nine forecasts never need it.
4. No fault is declared unless its exact chance passes the threshold, adjusted for every test in the report. With `--bias`, a fault of spread has to pass at every bias between the printed limits.
5. "No" is never said of a test that no choice of observed winds could have passed, nor "can't tell" of one that some choice could. With `--bias`, this applies to each bias separately.
6. If the cases are independent, sound forecasts are accused no more often than the user allowed, however many airports there are, with or without `--windy`.
7. Where forecasts are sound once some whole-knot bias is taken out, a report with `--bias` gives limits that miss it, or a YES for spread, no more often than alpha.
8. The same airports have a fault in their headline with `--bias` as without it.
9. No row is dropped or misread silently. In any report, each row is one line of the file and takes no wind from another. It's judged, counted as set aside, or listed as left out, and only one of those.
10. Only the columns that the user named, or the `f` columns if none were named, are ranked as forecasts. A name that ends in a digit ranks no column but its own.
11. No report counts two cases with the same airport and reference cells, unless they have none filled in.
12. No report rests on a wind above 250 knots.
13. With `--windy`, no case whose observed wind is at or above the limit is set aside.
14. An airport has the caution exactly when two of its judged cases share a date. The caution changes no chance or verdict.

## Other rules
### Options
- If an option is given twice, the last one is used.
- `--alpha` has at most nine decimal places. Only a wind in the file may end in a point and zeros, so `--windy 20.0` is refused.
- A name in `--forecasts` that's empty or reserved is refused before the file is read. One that takes no column is only blamed if the header is otherwise sound. A column that two names take counts once.

### The file
- Airports, dates and other reference cells, column names and the names in `--forecasts` are all compared in the same way. Case is ignored, invisible characters are dropped, a run of spaces is one space, and it doesn't matter how an accent was typed. So `egll` is the same as `EGLL`, but `1`, `01` and `1.0` all differ.
- Spaces around a cell are dropped. The missing marks ignore case, and are all alike.
- A mistake anywhere in the file stops the run, with its line and no report. If several rows have one, the first is reported. A repeated case is reported on its own line, and the message gives the earlier one's.
- Mistakes include a negative wind, a row of the wrong length, a lone CR inside quotes, and a column with no name or a repeated one, with or without `--forecasts`.
- With `--windy`, the light cases are still checked for mistakes.
- An airport whose rows were all left out gets no tests, and doesn't tighten the threshold. If that's every airport, the run fails, and with `--windy` the message also says that no case is windy.

### The report
- The first line lists the forecasts' columns in the file's order.
- Airports are shown in capitals, and in alphabetical order as if their accents were taken off. Letters that aren't a plain one with an accent added, such as Ø and Þ, come after Z. Airports whose names differ only in their accents are in the order of their Unicode code points, so MALAGA comes before MÁLAGA.
- Verdicts use the unrounded chances.
- A count of cases, whether judged, set aside or sharing a date, has commas between its thousands.
- With `--bias`, if several biases fit equally well, the estimate is the nearest to zero.
- With `--bias`, going up from -250, the lower limit is the last bias in the unbroken run that leaves "biased high" at YES. Going down from +250, the upper limit is the same for "biased low". Where there's no limit, the spread is tried all the way to that end.
- With `--bias`, if an exact chance and a bound are equal and the largest of those tried, the chance is shown as exact, since no other bias can have a larger one.
- With `--bias`, zero has no sign, as an estimate or a limit. An absent limit is omitted, and if both are, the line says "no limits found".
