# Reviews

## 2027-01-07, at afe3eaf
One small bug. I found no wrong figure, choice or call, and no panic.

### What I tried
- A separate model, not committed, that goes through every set of carriers. For 160 random plans of up to 10 samples, it agreed with all 1,771 rows of `--all`, and with each choice.
- 800 random screenings of up to 110 samples, in all four kinds of layout, with failed runs, 2 to 8 portions and shuffled rows. All 5,655 reports matched that model. Each next worklist kept its failed runs, and read back to the same report.
- Files of results that were empty, cut short, doubled, linked or piped from the program, or that had a BOM, CRLF, semicolons, stray quotes, Latin-1 or repeated columns. Odd numbers as options, frequencies of 0 and 1, and a full disk.
- Size. A million samples in pools of up to 32 took under a second, and 1,000 in pools of up to 1,000 took 22 seconds.

### Bug: a repeat that's already on the worklist loses its portion
With these in rates.csv:

    pool_size,false_negative,false_positive
    1,0.5%,0.2%
    7,1%,0.3%

do this. The layout is one grid of 7 x 7, and each sample has one portion to spare.

    options='--samples 49 --frequency 8% --rates rates.csv --material 4 --max-miss-rate 5%'
    # Column 1 fails, row 1 isn't back yet, and the rest are negative.
    tmp/main $options --worklist | sed '/^G1.C1,/s/$/failed/; /^G1.R1,/!s/,$/,negative/' > a.csv
    # This adds an empty row for column 1's repeat. Then row 1 fails too.
    tmp/main $options --results a.csv --worklist | sed '/^G1.R1,/s/$/failed/' > b.csv
    tmp/main $options --results b.csv

**The right answer** is `Due G1.C1` and `Stuck G1.R1`. NOTES.md says of this case, "A repeat that's already in the file keeps its portion", and the program itself put the column's repeat in b.csv.

**The program** prints `Due G1.R1` and `Stuck G1.C1`. The next worklist drops the column's empty row, and adds one for the row's repeat. If the column's repeat was already under way, the technician now runs both. With both positive, the report ends `Stuck S1: 1`, as the one likely carrier has no material left for its own test.

The column does keep its portion once its repeat has a result. If that's all that NOTES.md means, the mistake is in its wording.

### For the owner to decide
These look deliberate, but could hurt a user. Unless it says otherwise, each uses examples/rates.csv.

1. **With no spare portion, one failed run is stuck at once,** where the ticket says that it's due again. This is the open question in NOTES.md. It happens whenever the layout takes every portion, as in README.md's first example. In a grid, one stuck line keeps all of that grid's samples waiting. If a failed P2 of 9 > 3 is repeated anyway with `--material 3`, and is positive, P2.1 to P2.3 are all Stuck without having been run. No Stuck line says that material is the cause.
2. **More material may go to more rounds, and not to repeats.** Take `--samples 380 --frequency 0.5% --max-miss-rate 5%`, with the rows `1,0.5%,0.2%` and `32,1%,0.3%` as rates. `--material` 3, 4 and 5 choose layouts of 3, 4 and 5 portions, so a first-round pool of 32 can never be repeated. The last saves 0.06 tests over the one before. Doubling 3 to 6, as README.md suggests, gets the layout of 5 portions. No option keeps portions back.
3. **The next worklist drops the technician's own columns without a word.** A `note` column that says why a run failed is only in the older file.
4. **Stray quotes in such a column can hide rows.** If a hand-edited file has a ditto mark (`"`) as the note on P2's row and on P3's, the two are read as one quoted cell. P3's result is passed over, P3 is due again, and the exit code is 0.
5. **`--results s.csv --worklist > s.csv` destroys the results.** README.md warns of it. The program then refuses the empty file, but there's no way to update a file in place.
6. **`--frequency 0 --max-missed 0` accepts any layout.** For 380 samples and `--material 3` it chooses 32 > 16 and shows no misses, though that layout misses 19% of any carriers.
7. **Four rounds or more only use sizes that divide.** In item 2's batch with `--material 4`, the choice is 32 > 16 > 4, at 30.07 tests. By my model, 32 > 11 > 4 takes 29.56.
8. **Long rates are slow for a large batch,** and every `--results` pays again. For 10,000 samples in pools of up to 96, rates of 15 digits took 51 seconds, and short ones 4. For 900 samples they took 1.3 seconds.

## 2027-01-07, second review, at 690350c
One very small bug, in which bad row a refusal names. I found no wrong figure, choice or call, and no panic. The code hasn't changed since the review above, so its bug is still open.

### What I tried
- The printed sheet and `--exact`, for 1,200 random plans of 1 to 400 samples. The rates were shuffled, often had no row for size 1, and included 0, 1 and rates that improve with size. Of those plans, 841 had a choice, 43 of them grids. For each, a separate model, not committed, read the sheet and agreed with every digit. Every sample was there, within its material.
- The edge of the limit, in the same plans. A `--max-missed` of exactly the choice's misses keeps it, and one just below doesn't. The short table agreed with `--all`, also when no layout was acceptable.
- 35 odd files of rates, with decimal commas, empty cells, ragged rows, bare CRs, a second header, and sizes such as `010` and `0x10`. Amounts at the edge of a portion, with seven places, and as large as they go.
- Results with ragged rows, tabs, non-breaking spaces and control characters. Changing the options during a screening, and entering work that was done by hand.
- Size, with large pools. `--all` for 384 samples in pools of up to 384 took 3 seconds, and 100,000 samples in pools of up to 96 took 4. See item 6 for the slow ones.

### Bug: a refusal can name a later bad row, and not the first
With this in results.csv, where the last row has lost its comma:

    test,samples,result
    P1,1 2 3 4 5 6 7 8 9,maybe
    P2,10 11 12 13 14 15 16 17 18

run:

    tmp/main --samples 26 --frequency 1.5% --rates examples/rates.csv --material 3 \
      --max-miss-rate 4% --results results.csv

**The right answer** is a refusal that names P1, on line 2. NOTES.md says, "A refusal names the first bad row in the file", and its only exception is for runs that aren't called for.

**The program** says `a row has a different number of cells than the header, on line 3`. The file is still refused, with exit code 2, so no call is wrong.

### For the owner to decide
These look deliberate, but could hurt a user. Unless it says otherwise, each uses the options of the bug above.

1. **A carrier that's found by hand can't be recorded.** Say that P2 is positive, and P2.1 to P2.3 are negative. The report has `Clear: 1-26` and `Unexplained: P2`. If the technician follows that up and adds `S14,14,positive`, the file is refused, since S14 isn't called for. So the only report to be had calls a known carrier clear. The same row is refused when P2 is stuck, so that screening can never be finished.
2. **A sample can be clear though a tube of it alone was positive.** Take `--samples 92 --frequency 8% --material 3 --max-miss-rate 5%`, with the rows `1,0.5%,0.2%` and `7,1%,0.3%` as rates. G2.R7 holds only sample 92. If it's positive along with G2.R2 and G2.C3, and the rest are negative, 92 is clear with no retest. The only sign is `Unexplained: G2.R7`, which doesn't give the sample. This follows from NOTES.md's rule that a line of one sample is still a pool.
3. **Changed options aren't always noticed.** After README.md's first round, give `--material 2`, as someone might who enters what's left. The file is accepted, the Layout line becomes `simple pools of 9`, and S10 to S18 are due, where the sheet on the bench asks for P2.1 to P2.3.
4. **Stray quotes can hide a row of rates too,** as they do a result in item 4 above. Give the rates a `note` column, and the rows `1,0.5%,0.2%,kit A`, `8,1.5%,0.3%,"` and `16,4%,0.4%,"`. Then `--samples 380 --frequency 0.5% --material 3 --max-miss-rate 7%` chooses 8 > 3 at 58.98 tests, and without the ditto marks 16 > 4 at 38.52. The output doesn't show which rates were read.
5. **Two settled rules in NOTES.md have a cost.** With `--samples 380 --frequency 35% --max-miss-rate 10%`, pools of 24 save 14 tests over individual tests, and miss 11.25 carriers in place of 0.67. With `--samples 28 --frequency 0.1% --material 2`, the batch meets the 4% limit on average, but a carrier among samples 1 to 16 is missed 4.48% of the time.
6. **A long frequency alone is slow when the rates go to large pools,** even for hundreds of samples. Take `--samples 800 --material 3 --max-miss-rate 5%`, with the rows `1,0.5%,0.2%` and `1000,1%,0.3%`. A frequency of `0.00333333333333333` took 106 seconds, and `0.0033` took 13, with up to three runs going at once. Both chose 48 > 7. README.md warns of long rates and large pools.
