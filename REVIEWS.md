# Reviews

## 2027-01-09, at 5672890
One small bug was found, in the order of airports. No wrong chance, wrong verdict, lost row or panic was found.

### What was tried
- 1,500 drawn files against a separate calculation in exact fractions, a third each plain, with `--bias` and with `--windy`. They had many ties, calms, winds of 250, gaps, and alphas up to 0.999999999. Every chance, Found, estimate, limit, count set aside and row left out agreed. So did the 23 given cases.
- Odd cells, names, quotes, line endings, encodings and options; a header in mid-file; a file cut short; links, pipes and closed streams; and the report piped back in.
- False alarms on sound forecasts at alpha 0.05: 18 of 400 files plain, and 18 of 400 with `--windy 15`. With a true bias of 3 knots, `--bias` missed it or accused the spread in 5 of 200.
- Six bounds against their exact chances. None was below, and the loosest was 6.5% above.
- Times, up to 1,000 forecasts, 3,650 cases and 300 airports. Over 400 samples of four dozen cases of 20 forecasts were run with `--bias`. The slowest took 7 to 8 seconds alone (12 once, beside another run), against the ten allowed.

### Bugs
1. **Airports with accents aren't in alphabetical order.** This is minor, since each section is right in itself.

       airport,observed,f1
       Murcia,5,3
       Ávila,5,3
       Zaragoza,5,3
       Málaga,5,3
       Vigo,9,3

   The sections should run ÁVILA, MÁLAGA, MURCIA, VIGO, ZARAGOZA, since NOTES.md promises alphabetical order and allows accents in names. The program gives MURCIA, MÁLAGA, VIGO, ZARAGOZA, ÁVILA. With `--windy 9`, the "Set aside" lines are out of order in the same way, though the ticket asks for alphabetical order there too.

### For the owner to decide
These follow the rules as written, but could hurt a user. In the first five, the run exits with 0 and the report has no warning. Drawn files had one airport and 8 forecasts, at alpha 0.05.
1. **Cases that aren't independent get false alarms.** With 12 days at four lead times each, so that four rows share an observed wind, sound forecasts were accused in 132 of 400 files. With 48 cases whose errors carry over from one to the next (correlation 0.8), it was 227 of 400. README.md warns of winds an hour apart, but not of lead times, and `--forecasts` accepts rows that differ only in a `lead` column. Should the report warn when an airport has several cases on one date?
2. **A low code for "missing" is ranked, and also defeats `--windy`.** With 99 in all of EGLL's `f6` cells in examples/winds.csv, EGLL goes from "no fault found" to "too wide". With `--windy 15`, all 36 of its cases are then judged as windy, in place of 6.
3. **Rows that are pasted in twice count twice** if they have no reference column, or are numbered afresh. Sound forecasts were then accused in 80 of 400 files, in place of 18.
4. **With `--bias`, a bias that isn't whole knots can get a YES for a sound spread.** For 48 cases with a bias of half a knot, that happened in 78 of 200 files when the forecasts' standard deviation was half a knot, but in at most 4 when it was 1 or 2 knots. With forecasts centered 30% too weak, it happened in 39 of 200.
5. **A file that's cut inside its last cell is read as whole.** Without its last two bytes, examples/winds.csv has a last forecast of 1 in place of 16. Only the missing final newline could show it.
6. **Trying several `--windy` limits adds up.** With 5, 10, 15, 20 and 25 on 90 sound cases, some report accused them in 53 of 400 files. README.md warns of this.
7. **Years of cases are slow, even with few forecasts.** Three years of 6 forecasts took 3 seconds, and 38 with `--bias`. Ten years of 4 took 38 seconds, and with `--bias` were stopped at 200, on a busy machine. The spec asks for a few dozen cases.
8. **A stray quote can be blamed on a later, sound row.** With `X,",5,3` on line 2 and `X,"3 May",5,3` on line 4, the message is "line 4: there's text after a cell's closing quote". It doesn't say that the cell began on line 2.
9. **`İzmir` and `İZMİR` are two airports,** İZMIR and İZMİR, though Turkish has them as one name in two cases.
