# Where the Wind Ranked

`windrank` is a command for a weather office that runs several wind forecasts at once. If those forecasts are sound, the real wind is equally likely to land in any position among them. Give it a few dozen past cases for each airport, and it uses exact odds to say whether the forecasts look biased, too narrow or too wide.

## Try it
From the top of the project, build the program and run it on the example, whose winds are made up:

    stet release -o out/windrank
    out/windrank examples/winds.csv

The report has a section for each of the example's three airports. This is the second:

    EGPB: the forecasts look too narrow
      36 cases, 6 with missing forecasts

      Rank  Weight
         1   11.57  #################################
         2    2.43  #######
         3    1.33  ####
         4    0.33  #
         5    1.67  #####
         6    4.55  #############
         7   14.12  ########################################

      Fault        The wind                Seen  Expected  Chance    Found
      biased low   leans high             54.9%     50.0%  0.148     no
      biased high  leans low              45.1%     50.0%  0.852     no
      too narrow   lands at the extremes  74.5%     29.7%  6.84e-10  YES
      too wide     avoids the extremes    25.5%     70.3%  1.00      no

The first line is the answer. The bars show where the wind landed, from rank 1, below every forecast, to rank 7, above them all. Each case weighs one, shared equally among the ranks that the wind ties for. Sound forecasts give bars of about equal length, but here the wind usually fell outside its forecasts.

The table has a test for each fault. "Biased low" means that the forecasts were weaker than the wind.
- **Seen** is how strongly the cases point to the fault, and **Expected** is what sound forecasts would average.
- **Chance** is how often sound forecasts would score as much as was seen, or more.
- **Found** is `YES` if the chance is at or below the threshold, which is at the top of the report. It's `can't tell` if the cases could never have passed, wherever the wind had landed, as with few cases or many calms. Otherwise it's `no`.

## Use your own cases
Write a CSV file with one line for each case, and winds in whole knots. Use about one case a day for each airport, and read the [warnings](#warnings) before you act on a report.

    airport,date,observed,f1,f2,f3,f4,f5,f6
    EGLL,2026-11-01,7,7,7,7,3,6,7
    EGLL,2026-11-06,8,6,6,9,5,,10

The columns `airport` and `observed` are required. Each forecast's column is named `f`, alone or followed by digits. You may add `case`, `date` and `time`. These are *reference columns*, which tell cases apart and are never ranked. Any other column is a mistake, unless you use `--forecasts`.

A blank cell, `M` or `NA` is missing. A row with no observed wind, or no forecast at all, is left out and listed in the report. A mistake in the file stops the run, and the message gives its line.

## Options
    out/windrank --alpha 0.01 < examples/winds.csv
    out/windrank --forecasts f1,f2,f3 examples/winds.csv
    out/windrank --bias examples/winds.csv
    out/windrank --windy 15 examples/winds.csv

With no file, the program reads standard input.

**`--alpha CHANCE`** is the chance that you accept of any false alarm in the whole report. It's between 0 and 1, and is 0.05 by default. The threshold is alpha divided by the number of tests (Bonferroni's adjustment). Each airport counts for four, even if some can't tell.

**`--forecasts NAMES`** gives other names in place of `f`. For example, `m,control` takes the columns `m1`, `m02` and `control`, but not `mean`. A name that ends in a digit takes only its own column, so `f1` doesn't take `f10`. The remaining columns become reference columns, and may hold any text.

**`--bias`** gives each airport's bias in knots, and tests for "too narrow" and "too wide" with that bias taken out. This line says that the forecasts are about 2 knots too weak:

      Bias: -2 kt (above -3, below -1). With it taken out:

**`--windy KNOTS`** judges just the windy cases, since a season's light days can drown a fault in the strong winds. A case is windy if its observed wind or any of its forecasts is KNOTS or more. KNOTS is a whole number from 1 to 250, and you can't use this option with `--bias`.

## Warnings
### Sound forecasts can be accused
- **The odds suppose that cases are independent.** Winds an hour apart aren't. Nor are one day's forecasts at several lead times, so use one lead time for each report. If some of an airport's judged cases share a date, the report adds a "Caution" line, but the chances and verdicts don't allow for it.
- **Cases may depend on each other and get no caution.** Only the `date` column is looked at, and only as text. There's no caution if one day is written as both `1 May` and `01 May`, if its cells have different hours in them, or if the column has another name.
- **The data can be at fault.** Sound forecasts can be accused if forecast columns are there twice, if the observed wind has much error of its own, or if light winds are reported as calm in the observations alone.
- **Don't pick rows by their observed wind.** That keeps the days when the wind beat its forecasts and drops those when it fell short, so sound forecasts look biased low. Use `--windy` instead.
- **Choose the limit for `--windy` first.** Alpha covers one report, so trying several limits and keeping the worst report makes a false alarm likelier.

### A file can be misread
- **A low code for a missing wind, such as 99, is ranked as a wind,** so replace it with a missing mark. Only a number above 250, such as 999, is refused.
- **A file that's cut inside its last cell is read as whole.**
- **A placeholder such as `N/A`, or a quoted ditto mark, is an airport.** One airport can also be split in two: `İzmir` and `İZMİR` are two airports, as are names that differ in an accent.
- **A row that's pasted in twice can count twice.** A repeat is refused only if it has the same airport and reference cells. It's missed if it has no reference cell filled in, or if one differs, such as a row number.
- **Two honest rows can be refused as repeats.** Forecast columns that `--forecasts` leaves unranked count as reference columns. So two rows that agree in them are refused, unless a `case` or `date` column tells them apart.

### A report can mislead
- **A bias can pass for "too narrow", and can hide "too wide".** If an airport has both a bias and "too narrow", the report's last note says so, and advises `--bias` unless you gave `--windy`.
- **`--bias` takes out only a steady bias of whole knots.** A bias of part of a knot, or one that grows with the wind, can still pass for a fault of spread.
- **A line such as "Bias: 0 kt (above 0, below +1)" means that no whole knot fits.** The estimate may then lie outside the limits. With few cases or many calms, there may be no limit at all.
- **`can't tell` doesn't rule a fault out.** With only one forecast in each case, "too narrow" and "too wide" can never tell.
- **A chance that's shown as `at most` is an upper bound,** so a fault that's found still stands, but a very close one may be missed. This can happen with some sixteen forecasts or more, even in two dozen cases, if they have many different sizes or ties. In trials the bound was usually within 2% of the exact chance, and up to 8% above it with 100 forecasts and many ties.

### Many forecasts are slow
A year of many forecasts is slow if even a few are missing. These times come from separate trials, and are for each airport.

| Cases | Forecasts | Time | With `--bias` |
|-|-|-|-|
| 48 | 20 | | usually a second or less, and 8 s at worst in 400 samples |
| 48 | 50 | up to 4 s | 3 s |
| 48 | 100 | up to 11 s, in 60 MB | 13 s |
| 365 | 8 | half a second | |
| 365 | 20 | 18 s | 33 s |
| 365 | 50 | two minutes, in 300 MB | |

## What's proved
The calculation is proved, for every input on which it finishes. Reading the file and writing the report are only tested.
- **Winds.** No verdict rests on a wind above 250 knots.
- **Weights.** Each case adds exactly one to the histogram, which has as many ranks as the fullest case. Each rank's weight is the sum of the cases' shares of it, and a full case is shared equally among just the ranks that its wind ties for.
- **Scores.** A case has one more rank than it has forecasts, and a tied wind scores the mean of what its ranks would score alone.
- **Chances.** A chance that isn't a bound is exactly the share of all the ways of choosing the observed winds that score as much as was seen. It's never zero, and it's rounded to the nearest three significant digits.
- **Bounds.** A bound is no smaller than the exact chance, and is rounded up. Before that, it's no larger than the chance would be if Seen were lower by 1/2520, or 0.04 of a percentage point.
- **When there's no bound.** With up to nine forecasts, all four chances are exact. The two for leaning are also exact if the cases all have the same number of forecasts, up to 2,519. The other two are exact if no more than ten of a case's values are the same.
- **Verdicts.** Every airport gets all four tests, at a threshold of alpha over four tests an airport. A fault is declared only if its exact chance passes that, and always if its chance passes and isn't a bound. A test says `can't tell` only if no choice of observed winds would have passed, and `no` only if some choice would have.
- **False alarms.** Of all the ways of choosing the observed winds, the share that would pass any one test is at most the threshold. The odds are the same whichever of a case's values was observed. This limits false alarms only if the cases are independent.
- **The caution.** Its count is exactly the number of cases whose date equals another's, so it's above zero just when two have the same date. A missing date matches nothing.

With `--windy`, all of that holds of the windy cases, and these are proved too:
- Each airport keeps just its cases that have a wind at or above the limit, observed or forecast. The rest are counted as set aside, and the list of rows that were left out doesn't change.
- Whether a case is kept doesn't depend on which of its values was observed, so picking the windy cases favors no rank.

With `--bias`, the tests for leaning are unchanged, and these are proved in place of the rules for the two tests of spread:
- A bias is taken out as [described below](#the-bias). Each bias at or beyond a limit leaves a lean whose exact chance passes the threshold.
- A fault of spread gets `YES` only if its exact chance passes at every bias that's tried. It gets `no` only if some choice of observed winds would have passed at each of those, and `can't tell` only if at one of them none would.
- Its Chance is no smaller than the exact chance at any of those biases, and is one of those chances unless it's a bound.
- Suppose that the forecasts are sound but for a bias of whole knots. Then the limits miss that bias, or the spread gets `YES`, only if one of the four tests gives a false alarm with it taken out.

## What's only tested
- **Reading.** Tests check that the right columns are ranked, that each line is a case or is listed, and that winds, dates and missing cells are read as written. They also check that a name is the same however it's typed, and that a repeated case or a wind above 250 knots is refused.
- **The report.** test/reference.py compares whole reports with a plain calculation in Python, with and without `--bias` and `--windy`. That covers Seen, Expected, the headlines, the notes, the lines for cases set aside, and each number's place and rounding. Other tests check the order of the airports, and that just the right ones get the caution.
- **False alarms in a whole report.** Every reshuffling of some small samples is tried, to see that all the tests together are wrong no more often than alpha. That's done with and without `--windy`, and for the limits and the spread with `--bias`.
- **The rest of `--windy`.** Tests check that the report is made from the cases that were kept at your limit, and that the run fails if there are none.
- **The rest of `--bias`.** Tests check the estimate, how close the limits and any bound are, and that up to nine forecasts need no bound. They check when the spread says `if unbiased`, that it gets `YES` whenever that's due, and that the same airports have a fault in their headline as without `--bias`.
- **Large samples.** Four dozen cases of 16 or 30 forecasts, with gaps, are still counted exactly, and one sample's bound is within 3% of its exact chance. An exact count is given up before it fills the memory. With `--bias`, three samples of four dozen cases of 20 forecasts each take under ten seconds.
- **Finishing.** The scripts get reports on up to 365 cases, and up to 60 forecasts, without a panic. Overflow and indexes that aren't proved safe are checked at run time, and would stop the run with no report.

## Fine print
### The file
- A row is one line, so no cell can hold a line break. A quote that opens a cell and isn't closed on its line, such as a ditto mark, is a mistake. A quoted cell may hold commas and doubled quotes.
- A wind may be followed by a point and zeros, so `6.0` is 6. But `6.5`, `6.`, `.0` and `6e0` are mistakes.
- A row with no airport is a mistake. So is a wind above 250 knots, even in a row that would be left out.
- Two cases with the same airport and reference cells are a mistake, whatever their winds. A row that's left out repeats nothing.
- A name in `--forecasts` is a wrong option if it's empty, takes no column, or is `airport`, `observed`, `case`, `date` or `time`.

### The scores
Seen is the cases' mean score, each on its own number of ranks. For leaning high, rank r of n scores (r - 1/2) / n. For landing at the extremes, the first and last ranks score 1 and the others 0. The other two scores are 1 minus those. Chance counts all the ways of choosing which of each case's values was the observed one, so ties stay as they were. In the histogram, a case with missing forecasts has its ranks stretched to span the fullest case's.

### The bias
A bias is whole knots from -250 to +250, and is positive when the forecasts are too strong. Taking out +3 lowers each forecast by 3, and taking out -3 lowers each observed wind by 3. A wind stops at calm.

The estimate is the bias that brings Seen for "leans high" nearest to 50%. The limits rule out the biases that would still leave a lean. The spread is tried at the estimate and at each bias strictly between the limits. Its histogram, Seen and Expected are the estimate's, and its Chance is the largest of those tried. Found is the first of these that applies:
1. It's `YES` if every bias that's tried says so.
2. It's `if unbiased` if it was the airport's only `YES` without `--bias`. The forecasts have a fault, but it might be a bias that's too small to show by itself.
3. It's `can't tell` if any bias that's tried says so, and otherwise it's `no`.

### The windy cases
The report gives the limit, and how many light cases were set aside at each airport. An airport with no windy case gets no section, and doesn't tighten the threshold. If no case is windy, the run fails as for a mistake in the data.

### Exit codes
| Code | Meaning |
|-|-|
| 0 | There's a report, with or without faults. |
| 1 | The data has a mistake. |
| 2 | An option is wrong, or the file can't be read. |
| 3 | The report or the help couldn't be written. |
| 141 | The output's pipe was closed, as by `head`. |

## The source
Start at src/main.stet. A plain run goes through `input`, `verdict` and `report`. `windy` narrows the cases before the verdict, and `correction` adds `--bias` after it. Each module's tests are beside it, those of the whole command are in src/main.tests and src/command/, and the scripts in test/ try the built program. NOTES.md has the rules that a change has to keep. To check a change, run `stet prove --thorough` and then `stet test --thorough --scripts`.
