# Where the Wind Ranked

If a set of forecasts is sound, the real wind is equally likely to land in any position among them. `windrank` tests that for each airport, with exact odds, and says whether the forecasts look biased, too narrow or too wide.

    stet release -o out/windrank
    out/windrank examples/winds.csv
    out/windrank --alpha 0.01 < examples/winds.csv
    out/windrank --forecasts m,control export.csv
    out/windrank --bias examples/winds.csv
    out/windrank --windy 15 examples/winds.csv

`--alpha` is the chance that you accept of any false alarm in the whole report, 0.05 by default. The exit code is 0 for a report, with or without faults, 1 for a mistake in the data, 2 for a wrong option or an unreadable file, 3 if the report or the help couldn't be written, and 141 if its pipe was closed, as by `head`.

## The input
A CSV file with a row for each case, and winds in whole knots. The example's are made up.

    airport,date,observed,f1,f2,f3,f4,f5,f6
    EGLL,2026-11-01,7,7,7,7,3,6,7
    EGLL,2026-11-06,8,6,6,9,5,,10

- `airport` and `observed` are required. A forecast's column is named `f`, alone or followed by digits, and the report's first line lists them in the file's order. `case`, `date` and `time` are reference columns, which are never ranked. Any other column is a mistake.
- `--forecasts` gives other names in place of `f`, separated by commas. So `m,control` takes `m1`, `m02` and `control`, but not `mean`. A name that ends in a digit, 0 to 9, takes only the column of that name, so `f1,f2` doesn't take `f10`. The remaining columns are then reference columns too, and may hold any text on one line. A name that's empty, takes no column, or is `airport`, `observed`, `case`, `date` or `time`, is a wrong option.
- **A row is one line,** so a cell can't hold a line break, even in a note or the header. A quote that opens a cell and isn't closed before the next LF or CR, such as a ditto mark, is a mistake on that line. A quoted cell may hold commas and doubled quotes.
- A wind may be followed by a point and zeros, so `6.0` is 6. But `6.5`, `6.`, `.0` and `6e0` are mistakes. This is only for winds, and not for options or reference cells.
- A blank cell, `M` or `NA` is missing. A row with no observed wind, or no forecast at all, is left out and listed in the report. A row with no airport is a mistake.
- A wind above 250 knots is a mistake, even in a row that would be left out, since it's likely to be a code such as 999. **A lower code, such as 99, can't be told from a wind,** so replace it with a missing mark.
- It's a mistake for two cases to have the same airport and agree in every reference column, whatever their winds. A row that's left out repeats nothing. **Nor does a case with no reference column, or with all of them missing,** since equal winds can be honest, so there a row that's pasted in twice counts twice. So does one that differs in any reference cell, such as a row number.
- The odds suppose that cases are independent. Winds an hour apart aren't, so use about one case a day for each airport. Nor are one day's forecasts at several lead times, which share an observed wind, so **use one lead time for each report.**

## The report
This is one of the example's three airports:

    EGPB: the forecasts look too narrow
      36 cases, 6 with missing forecasts

      Rank  Weight
         1   11.57  #################################
         2    2.43  #######
         3    1.33  ####
         4    0.33  #
         5    1.67  #####
         6    4.55  #############
         7   14.12  ########################################

      Fault        The wind                Seen  Expected  Chance    Found
      biased low   leans high             54.9%     50.0%  0.148     no
      biased high  leans low              45.1%     50.0%  0.852     no
      too narrow   lands at the extremes  74.5%     29.7%  6.84e-10  YES
      too wide     avoids the extremes    25.5%     70.3%  1.00      no

- **Weight.** Each case weighs one, shared equally among the ranks that the wind ties for. In this histogram, a case with missing forecasts has its ranks stretched to span the fullest case's.
- **Seen** is the cases' mean score, each on its own number of ranks. For leaning high, rank r of n scores (r - 1/2) / n. For landing at the extremes, the first and last ranks score 1 and the others 0. The other two scores are 1 minus those.
- **Chance** is how often sound forecasts would score that much or more. It counts all the ways of choosing which of each case's values was the observed one, so ties stay as they were.
- **Found** is `YES` if the chance is at or below alpha divided by the number of tests, which is four for each airport (Bonferroni's adjustment). It's `can't tell` if no choice could have passed, as with few cases or many calms. With only one forecast in each case, "too narrow" and "too wide" can never tell.

"Biased low" means that the forecasts were weaker than the wind. A strong bias also puts the wind at an extreme, so "too narrow" beside a bias may be due to the bias alone. A note at the end then says so, and advises `--bias` unless you gave `--windy`.

If some of an airport's judged cases share a date, this line comes under its count of cases, whether or not a fault is found. The chances and verdicts don't allow for it.

      Caution: 4 cases share a date with another, which makes a false alarm likelier.

Dates are compared as for repeated cases. A missing date matches nothing, and rows that are left out or set aside play no part. **Only the `date` column is looked at, as text, so cases may depend on each other and get no caution.** That's so if one day is written as both `1 May` and `01 May`, if its cells have different hours in them, or if the column has another name.

Airports are in alphabetical order, as if their accents were taken off, though names that differ in an accent stay separate airports. Languages differ on letters that aren't a plain one with an accent added, such as Ø and Þ, so those come after Z.

With some sixteen forecasts or more, even two dozen cases of many different sizes or ties can make too many totals to count. Such a chance is shown as `at most`. That's a true upper bound, so a fault that's found still stands. In trials it was usually within 2% of the exact chance, and up to 8% above it with 100 forecasts and many ties.

For each airport, four dozen cases took up to 4 seconds with 50 forecasts and 11 with 100, in about 60 MB. A year of 8 forecasts takes about half a second. A year of many forecasts is slow if even a few are missing: with up to three missing, 20 forecasts took 18 seconds, and 50 took two minutes and 300 MB.

## The bias in knots
A bias can pass for "too narrow", and can hide "too wide". `--bias` gives each airport's bias, and judges its spread without it. The first histogram and the two rows for leaning are as before. Then come this line, the histogram with the estimate taken out, and the two rows for spread:

      Bias: -2 kt (above -3, below -1). With it taken out:

- **A bias** is whole knots from -250 to +250, and is positive when the forecasts are too strong. Taking out +3 lowers each forecast by 3, and taking out -3 lowers each observed wind by 3. A wind stops at calm. The result is tested as above, at the same threshold. **A bias of part of a knot, or one that grows with the wind, isn't wholly taken out,** and what's left can still pass for a fault of spread.
- **The estimate** is the bias that brings Seen for "leans high" nearest to 50%, and of equals the nearest to zero.
- **The limits.** Going up from -250, the lower limit is the last bias in the unbroken run that leaves "biased high" at `YES`. Going down from +250, the upper limit is the same for "biased low". With few cases or many calms, there may be no limit. If no whole knot fits, the estimate may not lie between them.
- **The spread** is tried at the estimate and at each bias strictly between the limits, going to the end where there's no limit. Seen and Expected are the estimate's, and Chance is the largest of those tried. Found is the first of these that applies:
  - `YES`, if every one tried says so.
  - `if unbiased`, if it's the airport's only `YES` without `--bias`. The forecasts have a fault, but it might be a bias that's too small to show by itself.
  - `can't tell`, if any one tried says so.
  - `no`.

With `--bias`, four dozen cases of 20 forecasts, a few of them missing, usually take about a second or less. The slowest of 400 drawn samples took 8 seconds, with very widely spread winds and up to five forecasts missing from each case. With up to three missing, four dozen cases took 3 seconds with 50 forecasts and 13 with 100, and a year of 20 forecasts took 33. These times are for each airport.

## Just the windy days
A season's light days can drown a fault in the strong winds. `--windy KNOTS` judges the windy cases and sets the light ones aside. KNOTS is a whole number from 1 to 250, and the option can't be used with `--bias`. The report gives the limit, and each airport that had cases set aside:

    Windy: 15 kt or more
    Set aside: EGLL, 30 light cases
    Set aside: EGPH, 19 light cases

- **A case is windy if its observed wind or any of its forecasts is KNOTS or more.** So a gale that was forecast and didn't come is judged, as is one that came unforecast.
- **Don't pick rows by their observed wind yourself.** That keeps the days when the wind beat its forecasts and drops those when it fell short, so sound forecasts look biased low.
- Each airport's section covers its windy cases. An airport with none gets no section and no tests, and doesn't tighten the threshold. If no case is windy, the run fails as for a mistake in the data.
- The whole file is still checked for mistakes. A row that's left out is still listed, and isn't counted as set aside.
- `--alpha` covers one report. Trying several limits and keeping the worst report makes a false alarm likelier, so choose the limit first.

## What's proved
The proofs cover the calculation, for every input on which it finishes. Reading the file and writing the report are only tested. With `--windy`, the weights, chances and verdicts below are those of the windy cases. With `--bias`, the rows for spread have rules of their own, in the last item.
- **Winds.** No verdict rests on a wind above 250 knots. That such a file is refused, and one with lower winds is read, is only tested.
- **Weight.** Each case adds exactly one to the histogram, so the weights add up to the number of cases. The histogram has as many ranks as the fullest case, and each rank's weight is the sum of the cases' shares of it. A case with that many ranks gives equal shares to the ranks that its wind ties for, and none to the rest.
- **Scores.** A case has one more rank than it has forecasts, and a tied wind scores the mean of what its ranks would score alone.
- **Chance.** A chance that isn't marked as a bound is exactly the share of all the ways of choosing the observed winds that score as much as was seen. It's never zero.
- **Bounds.** A bound is no smaller than the exact chance, and no larger than the chance would be if Seen were lower by 1/2520, or 0.04 of a percentage point.
- **When there's no bound.** However many cases there are:
  - With up to nine forecasts, all four chances are exact.
  - The two for leaning are exact if the airport's cases all have the same number of forecasts, up to 2,519.
  - The two for extremes are exact if no more than ten of a case's values are the same.
- **Found.** Every airport gets all four tests, at a threshold of alpha over four tests an airport. A fault is declared only if its exact chance passes that, and always if its chance passes and isn't a bound. A test says `can't tell` only if no choice of observed winds would have passed, and `no` only if some choice would have.
- **False alarms.** Of all the ways of choosing the observed winds, the share that would pass any one test is at most the threshold. The odds are the same whichever of a case's values was the observed one. **This limits false alarms only if the cases are independent, which the program checks only by its caution on dates.** Rows that share an observed wind, such as one day at several lead times, aren't.
- **The caution.** Its count is exactly the number of cases whose date equals another's, and is above zero just when two of them have the same date. A missing date matches nothing. Reading the dates, and printing the line for each airport's judged cases, are only tested.
- **Rounding.** A chance is rounded to the nearest three digits, and a bound is rounded up.
- **With `--windy`.**
  - Each airport keeps just its cases that have a wind at or above the limit, observed or forecast. So no case whose observed wind is windy is set aside.
  - An airport's cases that are kept and its count of those set aside add up to the cases that were read. The list of rows that were left out doesn't change.
  - Whether a case is kept doesn't depend on which of its values was the observed one, so picking the windy cases favors no rank.
- **With `--bias`.**
  - The rows for leaning are unchanged, and a bias is taken out as described above.
  - Each bias at or beyond a limit leaves a lean whose exact chance passes the threshold.
  - A fault of spread gets `YES` only if its exact chance passes at the estimate and at every bias between the limits. It gets `no` only if some choice of observed winds would have passed at each of those, and `can't tell` only if at one of them none would.
  - Its Chance is no smaller than the exact chance at any of those biases, and is one of those chances unless it's marked as a bound.
  - Suppose that the forecasts are sound but for a bias of whole knots. Then the limits miss that bias, or the spread gets `YES`, only if one of the four tests gives a false alarm with it taken out. This doesn't cover a bias of part of a knot, or one that grows with the wind.

## What's only tested
- Reading the file and the options: that just the named columns are ranked, or else the `f` columns, that each row is one line, that every row is a case or is listed, that each wind is read as written, that a missing one isn't a calm, that a repeated case is refused, that a name is the same however it's typed, and the order of the airports.
- That an airport has the caution just when two of its judged cases share a date, with the right count, and that the rest of the report is unchanged.
- Seen, Expected, and writing the report, which includes its headlines, putting each number in its place and rounding all but the chances. test/reference.py compares these with a plain calculation in Python.
- That the whole report, with all its tests together, accuses sound forecasts no more often than alpha, with or without `--windy`. This tries every reshuffling of small samples.
- With `--windy`: that the report is made from the cases that were kept at the limit that you gave, its lines for the limit and for what was set aside, and that the run fails if no case is windy. test/reference.py compares whole reports with a plain calculation.
- With `--bias`: the estimate, that the limits are as close as the rule makes them, when the spread says `if unbiased`, that it gets `YES` whenever that's due, how close its bound is, and that up to nine forecasts need none. test/reference.py compares whole reports with a plain calculation.
- That the same airports have a fault in their headline with `--bias` as without it, on drawn samples.
- That a report with `--bias` misses a true bias or accuses a sound spread, all told, no more often than alpha. This tries every reshuffling of small samples.
- That four dozen cases of 20 forecasts take under ten seconds with `--bias`, on three samples.
- That four dozen larger cases with gaps are still counted exactly, on samples of 16 and 30 forecasts, and that a bound is within 3% of the exact chance, on one sample.
- That an exact count is given up before it fills the memory.
- That a run finishes, without a panic. The scripts get reports on up to 365 cases, and up to 60 forecasts.

Overflow and indexes that aren't proved safe are checked at run time, and would stop the run with no report.
