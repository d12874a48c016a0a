# Notes

## Open questions about the spec
- **What measures leaning and extremes?** The spec names them but gives no formulas. Leaning is the wind's mean position among each case's own ranks. Extremes is the weight that falls on each case's lowest and highest rank.
- **Which adjustment, and which threshold?** Bonferroni's, over four tests for each airport that has a case, from 0.05 unless the user gives another. A chance that equals the threshold passes it.
- **Should a bias hide "too narrow"?** A strong bias also puts the wind at an extreme. Both faults are reported, since each passed its own test.

## Rules that must always hold
1. Each case weighs exactly one, shared equally among the ranks that the wind ties for.
2. A case with missing forecasts is judged against its own number of ranks. A missing forecast is never a calm.
3. A chance that's given as exact is the true count of ways, with each case's ties as they are.
4. No fault is declared unless its exact chance passes the threshold, adjusted for every test in the report.
5. Sound forecasts are accused no more often than the user allowed, however many airports there are.
6. No row is dropped or misread silently.
