# Notes

## Rules that must always hold
1. Every sample is in the layout, including leftovers that make a smaller pool.
2. No sample is needed more often than its material allows, even if every test is positive. Failed runs and repeats count too, so the due tests never need more material than there is.
3. The chosen layout meets my limit on misses, and has the fewest expected tests of the candidates that do, even if it saves them by missing carriers. If any candidate meets the limit, I get a layout.
4. The figures are exactly what I should expect if I follow the sheet. Nothing is rounded until it's printed.
5. No pool is larger than the largest that I have error rates for.
6. Every sample is just one of carrier, clear and waiting. Only its own positive test makes it a carrier, a failed run never makes it a carrier or clear, and further results never change a carrier or a clear sample.
7. Doing the due tests, in any order, does just the tests that the sheet asks for, and their repeats, except for any that are stuck or wait on one that is. Nothing is due or stuck exactly when no sample is waiting.
8. A result is never applied to other samples than its row lists.
9. The next worklist loses no failed run, and reading it back gives the same report.
10. Every row of my files that isn't blank is read, or the file is refused.
11. A repeat with an empty row never loses its portion to one without.

## Other rules
Planning:
- A limit on misses is an average over the whole batch, and not a promise about each sample.
- A second carrier doesn't make a pool easier to detect.
- A frequency of 0 means that there are no carriers, so any layout meets `--max-missed`.
- One amount of material goes for all of the samples, so give the smallest.
- Of two acceptable layouts with the same expected tests, the one with fewer misses wins. If those tie too, the first in the order that `--all` prints wins.
- If a leftover pool is no larger than the next round's pools, it skips that round's size, so the same mixture is never tested twice. A leftover of one sample is tested alone, once.
- A leftover grid keeps the full grid's width, and is filled row by row. Leftovers that fit in one row make a simple pool.
- A rate or a limit with an exponent, such as `1e-04`, is refused.

Reading results:
- A test is called for once the results meet its When on the sheet. It doesn't wait for the rest of the round before it.
- The layout is chosen before the results are read. So if none is acceptable, the exit code is 1 even if the file of results is bad too.
- A test's name has to be written as on the sheet, so `p1` and `S017` are refused. So are samples that are given as a range, or that have one twice.
- A row with no test, samples or result is blank, even if it has a note, and is skipped. A row of rates is only blank if every cell is empty, without even a space.
- A refusal names the first bad row in the file, whether for its test, samples, result, number of cells or quotes. Results and failed runs that aren't called for are looked for last, and the first of them on the sheet is named.

Repeats:
- A sample's spare portions are what's left after every run so far, failed or not, and one for each of its tests on the sheet that hasn't been run. That includes a grid's retest, whatever the rows and columns so far say.
- A repeat that has been run has used its portion, and its result counts, even if it wasn't due or had no portion to spare. Any test that's called for is then stuck if one of its samples has too little left to finish the sheet, even a test that never failed or a repeat with an empty row.
