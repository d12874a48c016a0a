# Reviews

## 2027-01-09, at 5672890
One small bug was found, in the order of airports. No wrong chance, wrong verdict, lost row or panic was found.

### What was tried
- 1,500 drawn files against a separate calculation in exact fractions, a third each plain, with `--bias` and with `--windy`. They had many ties, calms, winds of 250, gaps, and alphas up to 0.999999999. Every chance, Found, estimate, limit, count set aside and row left out agreed. So did the 23 given cases.
- Odd cells, names, quotes, line endings, encodings and options; a header in mid-file; a file cut short; links, pipes and closed streams; and the report piped back in.
- False alarms on sound forecasts at alpha 0.05: 18 of 400 files plain, and 18 of 400 with `--windy 15`. With a true bias of 3 knots, `--bias` missed it or accused the spread in 5 of 200.
- Six bounds against their exact chances. None was below, and the loosest was 6.5% above.
- Times, up to 1,000 forecasts, 3,650 cases and 300 airports. Over 400 samples of four dozen cases of 20 forecasts were run with `--bias`. The slowest took 7 to 8 seconds alone (12 once, beside another run), against the ten allowed.

### Bugs
1. **Airports with accents aren't in alphabetical order.** This is minor, since each section is right in itself.

       airport,observed,f1
       Murcia,5,3
       Ávila,5,3
       Zaragoza,5,3
       Málaga,5,3
       Vigo,9,3

   The sections should run ÁVILA, MÁLAGA, MURCIA, VIGO, ZARAGOZA, since NOTES.md promises alphabetical order and allows accents in names. The program gives MURCIA, MÁLAGA, VIGO, ZARAGOZA, ÁVILA. With `--windy 9`, the "Set aside" lines are out of order in the same way, though the ticket asks for alphabetical order there too.

### For the owner to decide
These follow the rules as written, but could hurt a user. In the first five, the run exits with 0 and the report has no warning. Drawn files had one airport and 8 forecasts, at alpha 0.05.
1. **Cases that aren't independent get false alarms.** With 12 days at four lead times each, so that four rows share an observed wind, sound forecasts were accused in 132 of 400 files. With 48 cases whose errors carry over from one to the next (correlation 0.8), it was 227 of 400. README.md warns of winds an hour apart, but not of lead times, and `--forecasts` accepts rows that differ only in a `lead` column. Should the report warn when an airport has several cases on one date?
2. **A low code for "missing" is ranked, and also defeats `--windy`.** With 99 in all of EGLL's `f6` cells in examples/winds.csv, EGLL goes from "no fault found" to "too wide". With `--windy 15`, all 36 of its cases are then judged as windy, in place of 6.
3. **Rows that are pasted in twice count twice** if they have no reference column, or are numbered afresh. Sound forecasts were then accused in 80 of 400 files, in place of 18.
4. **With `--bias`, a bias that isn't whole knots can get a YES for a sound spread.** For 48 cases with a bias of half a knot, that happened in 78 of 200 files when the forecasts' standard deviation was half a knot, but in at most 4 when it was 1 or 2 knots. With forecasts centered 30% too weak, it happened in 39 of 200.
5. **A file that's cut inside its last cell is read as whole.** Without its last two bytes, examples/winds.csv has a last forecast of 1 in place of 16. Only the missing final newline could show it.
6. **Trying several `--windy` limits adds up.** With 5, 10, 15, 20 and 25 on 90 sound cases, some report accused them in 53 of 400 files. README.md warns of this.
7. **Years of cases are slow, even with few forecasts.** Three years of 6 forecasts took 3 seconds, and 38 with `--bias`. Ten years of 4 took 38 seconds, and with `--bias` were stopped at 200, on a busy machine. The spec asks for a few dozen cases.
8. **A stray quote can be blamed on a later, sound row.** With `X,",5,3` on line 2 and `X,"3 May",5,3` on line 4, the message is "line 4: there's text after a cell's closing quote". It doesn't say that the cell began on line 2.
9. **`İzmir` and `İZMİR` are two airports,** İZMIR and İZMİR, though Turkish has them as one name in two cases.

## 2027-01-09, second review, at f37a002
One bug was found: ditto marks beside a short row lose a row without warning. No wrong chance for the cases that were read, and no panic, was found. The first review's bug and points still stand, since no code has changed.

### What was tried
- Two slips in one file, such as stray quotes with a short row or a lone CR, and bad bytes inside a quoted cell. Files as spreadsheets and data libraries save them, look-alike names, and names in `--forecasts` that begin other names.
- 600 drawn samples of 10 to 30 forecasts, 17 of which needed a bound. The results were the same with rows or forecasts shuffled, with 100 knots added, and beside a copy of the airport at twice the alpha. Turning the winds upside down swapped just the two leans. `--windy` agreed with picking the cases by hand, and `--bias` kept the rows for leaning and whether the headline has a fault.
- 29,000 small samples with `--bias`, looking for a headline, estimate and limits that disagree (point 6).
- Times with `--bias` on 500 samples of four dozen cases of 20 forecasts, with many calms and alphas down to 0.000000001. The slowest took 8.7 seconds alone (12 beside other runs), against the ten allowed. Of 200 samples of up to 60 cases of 30 to 51 forecasts, the slowest took 9.
- False alarms from the way that real winds are measured and exported (points 1 to 3).

### Bugs
1. **Ditto marks beside a short row lose a row, and give one airport another's winds.** Here EGPB has no third forecast, and its last comma was left off:

       airport,date,observed,f1,f2,f3
       EGLL,1 May,7,6,8,7
       EGPB,",30,21,22
       EGPH,",5,12,14,13

   This should stop with a mistake on line 3 and exit code 1, as it does with either slip alone. NOTES.md's rules 6 and 16 say that no row is dropped or misread silently, and that every row is judged, set aside or listed.

   The program exits with 0 and no warning. EGPH is nowhere in the report, EGPB is judged on EGPH's winds, and the 30 knots are lost. With `--windy 20`, it says "no case is windy: none has a wind of 20 kt or more".

   It can reverse a verdict. Repeat the three rows for 1 to 7 May, with EGPB observing 31 to 37. The report says "EGPB: the forecasts look biased high", though the wind beat every forecast every day. With the dates and commas written out, EGPB is biased low and EGPH is biased high.

   Rows of full length are joined in the same way if a lone CR is between them, as in `airport,date,observed,f1\nEGPB,",30,21\rEGPH,",5,12\n`. Elsewhere, a lone CR is refused.

### For the owner to decide
These follow the rules as written, but could hurt a user. Drawn files had one airport, 48 cases and 8 forecasts, at alpha 0.05. Without the change that's described, 15 to 20 of 400 were accused.
1. **Light winds that are reported as calm accuse sound forecasts.** Some stations report anything under 3 knots as calm. With that done to the observed winds, at an airport that averages 4 knots, 86 of 400 files were accused, with or without `--bias`. Doing it to the forecasts as well gave 9. Should README.md say that both have to be rounded alike?
2. **Error in the observed wind passes for "too narrow".** With an error as large as the forecasts' spread, a standard deviation of 1.5 knots, 211 of 400 files were accused. README.md doesn't mention it.
3. **Forecast columns that are there twice count twice,** as after joining two exports and numbering the columns afresh. With f9 to f16 as copies of f1 to f8, 224 of 400 files were accused, nearly all as "too narrow". With one column copied, it was 34. Should the report warn of columns that agree in every row?
4. **`--forecasts` can't pick a few numbered columns.** On a file with f1 to f20, `--forecasts f1,f2,f3` also ranks f10 to f20, since each is a given name followed by digits. Only the report's first line shows it.
5. **A placeholder for the airport becomes an airport.** A spreadsheet saves a ditto mark as `""""`. With that for EGPH in all but its first row of examples/winds.csv, EGPH has "too little evidence to test", and its bias goes to an airport named `"`. `N/A`, `#N/A`, `NULL` and `-` are airports too. One such row, or one mistyped name, halves the threshold for a file of one airport: a bias of a knot then got a fault in 295 of 400 files, in place of 329.
6. **The line for the bias can seem to contradict the headline.** Of 29,113 samples, many with tight forecasts or calms:
   - 259 were called biased, with a bias of 0, as in "Bias: 0 kt (above 0, below +1)". The report doesn't explain that no whole knot fits. In 144, no whole knot fitted and the spread still got YES, which bears on the first review's point 4.
   - 5 had an estimate outside the limits though a whole knot does fit, as in "Bias: +1 kt (above +1, below +3)". README.md mentions that only for when none fits.
   - 1 was called biased low with limits that include zero: "Bias: -15 kt (below +5)".
7. **Two kinds of sound file are refused.** A wind of `6.0` gets "expected whole knots", though pandas writes a whole column that way once one of its cells is missing. And a note of two lines is taken for joined rows if it has as many commas as a row, though README.md says that with `--forecasts` such a column may hold anything.
