# poolplan

Plans how to find the few samples that carry a marker by testing mixtures. It compares simple pools, nested pools and row-and-column grids by their exact expected tests and errors, and prints a pipetting sheet for the cheapest layout that meets your limit on misses. It then reads your results back, and says which tests are due and which samples are carriers.

## Running it
Build it with `stet build -o tmp/poolplan`, and then:

    tmp/poolplan --samples 380 --frequency 1.5% --rates examples/rates.csv \
      --material 120 --portion 40 --max-miss-rate 4%

This prints the best layout of each kind, and then the chosen one's sheet, round by round.

    Layout                  Portions     Tests  Missed  Miss rate  False alarms  Alarm rate
    individual tests               1  380.0000  0.0285    0.5000%        0.7486     0.2000%
    simple pools of 9              2   90.9238  0.1698    2.9796%        0.0847     0.0226%
    nested pools of 12 > 3         3   69.0340  0.2244    3.9369%        0.0216     0.0058%  chosen
    grids of 10 x 10               3   90.4319  0.2242    3.9337%        0.0139     0.0037%

Portions is the most that any sample gives. Tests, Missed and False alarms are expected numbers for the whole batch. The miss rate is a share of the carriers, and the alarm rate a share of the other samples. If no layout of a kind meets the limit, the table shows the one that misses fewest.

| Option | Meaning |
|-|-|
| `--samples N` | The number of samples. The sheet numbers them from 1. |
| `--frequency RATE` | The share expected to carry the marker. Write any rate as `0.015` or `1.5%`. |
| `--rates FILE` | The test's error rates, as below. |
| `--material AMOUNT`, `--portion AMOUNT` | How much there is of each sample, and how much one test takes, in the same unit and to at most six places. An amount above 9223372036854.775807 is too large. Without `--portion`, the material is a number of tests. |
| `--max-miss-rate RATE`, `--max-missed NUMBER` | The limit on misses, as a share of the carriers or as an expected number. Give either or both. A share needs a frequency above 0, so if you expect no carriers, give a small one such as `0.01%`. |
| `--all` | List every candidate. |
| `--exact` | Print every digit of the chosen layout's expected tests, misses and false alarms. |
| `--worklist` | Print only the runs that are done, failed or due, as CSV to fill in. |
| `--results FILE` | Read that CSV, and print only the calls and the due or stuck tests. With `--worklist`, print the next worklist. |

An option that takes a value is refused if it's given twice. `--worklist` and `--results` are refused with `--all` or `--exact`.

The file of rates is CSV. A row gives the chance that a pool with a carrier tests negative, which is where dilution shows, and the chance that a pool without one tests positive. A size that isn't listed takes the rates of the next larger one, and no pool is larger than the largest listed.

    pool_size,false_negative,false_positive
    1,0.5%,0.2%
    8,1.5%,0.3%
    16,4%,0.4%

**A row is one line,** in the rates and in the results. A line break inside any cell is refused, with the line where its row starts, even in the header or a column that's ignored. A stray `"`, such as a ditto mark, could otherwise hide the rows after it. A quoted cell on one line, such as `"dry, 5"" tray"`, is fine.

The exit code is 0 for a plan or a screening, finished or not, 1 if no layout is acceptable, 2 for a bad option or file, and 3 if the output couldn't be written. A closed pipe, as with `| head`, ends it quietly with 141.

## A screening
Give the same options every time, since they choose the layout. **`--material` is always the amount at the start,** and not what's left. A smaller amount may choose another layout, and your results may still be accepted for it. Start with the first worklist:

    options='--samples 26 --frequency 1.5% --rates examples/rates.csv --material 3 --max-miss-rate 4%'
    tmp/poolplan $options --worklist > first.csv

Do its tests, and fill in the last column:

    test,samples,result
    P1,1 2 3 4 5 6 7 8 9,negative
    P2,10 11 12 13 14 15 16 17 18,positive
    P3,19 20 21 22 23 24 25 26,negative

At any point, `tmp/poolplan $options --results first.csv` says how things stand:

    Layout: nested pools of 9 > 3
    Tests: 3 done, 3 due
    Carriers: none
    Clear: 1-9, 19-26
    Waiting: 10-18
    Unexplained: none
    Due P2.1: 10-12
    Due P2.2: 13-15
    Due P2.3: 16-18

The next worklist keeps those results, and adds the due tests. **Send it to a new file,** because the shell empties the file after `>` before it can be read. Keep the old file too, since **the next worklist drops your own columns,** such as notes.

    tmp/poolplan $options --results first.csv --worklist > second.csv

Fill in its new rows:

    P2.1,10 11 12,negative
    P2.2,13 14 15,positive
    P2.3,16 17 18,negative

Then do the same again. `S13` is sample 13's own test.

    tmp/poolplan $options --results second.csv --worklist > third.csv

    S13,13,negative
    S14,14,positive
    S15,15,negative

Nothing is due now, and `tmp/poolplan $options --results third.csv` has the calls:

    Layout: nested pools of 9 > 3
    Tests: 9 done, 0 due
    Carriers: 14
    Clear: 1-13, 15-26
    Waiting: none
    Unexplained: none

A sample is a carrier if its own test is positive. It's clear if that test is negative, or is ruled out by a negative pool or by its grid's rule. Otherwise it's waiting, as is every sample of a grid that lacks a row's or a column's result. Unexplained names each positive pool whose samples are all clear. It may hide a missed carrier, but it changes no call.

In the file, rows, columns and a row's samples may be in any order, other columns are ignored, and cells are trimmed. Write `positive`, `negative` or `failed`, in any letter case. An empty cell or a missing row means not done. The file is refused, with the test's name, if a test isn't on the sheet, is listed twice with no failed row, is listed three times, has other samples than on the sheet, has any other word as its result, or has a result or a failed run but isn't called for.

**Tests done outside the sheet's rules can't be recorded.** If you follow up an unexplained or stuck pool by hand, keep those results elsewhere. The report won't show a carrier that you find that way, and may still call it clear.

## Repeating a test
If a reaction gives no reading, write `failed`. That isn't a result, so it calls for nothing and rules nothing out. A repeat is pipetted afresh, so this example has more material than the last:

    options='--samples 26 --frequency 1.5% --rates examples/rates.csv --material 7 --max-miss-rate 4%'

    test,samples,result
    P1,1 2 3 4 5 6 7 8 9,negative
    P2,10 11 12 13 14 15 16 17 18,failed
    P3,19 20 21 22 23 24 25 26,failed

With that in first.csv, `tmp/poolplan $options --results first.csv --worklist > second.csv` keeps each failed row, and adds one for its repeat:

    test,samples,result
    P1,1 2 3 4 5 6 7 8 9,negative
    P2,10 11 12 13 14 15 16 17 18,failed
    P2,10 11 12 13 14 15 16 17 18,
    P3,19 20 21 22 23 24 25 26,failed
    P3,19 20 21 22 23 24 25 26,

Say that P2 fails again. It's then stuck, and its samples stay waiting, for you to deal with by hand. `tmp/poolplan $options --results second.csv` says so:

    Layout: nested pools of 9 > 3
    Tests: 1 done, 1 due, 3 failed
    Carriers: none
    Clear: 1-9
    Waiting: 10-26
    Unexplained: none
    Due P3: 19-26
    Stuck P2: 10-18

**A repeat is only due if each of its samples has a portion to spare,** beyond those that the rest of the sheet may need. Otherwise the test is stuck after one failure, and gets no empty row. With `--material 3`, these pools' samples may need all three portions, so P2 and P3 would both be stuck at once. The choice of layout keeps nothing back for repeats. Twice the layout's Portions is enough for all of them.

A grid's row and column may both need a sample's last spare portion. Spare portions go first to the repeats that have an empty row in your file, since those may be under way, and then to the others. Each group goes in the sheet's order, whatever the file's order. A repeat with nothing to spare is stuck even if it has an empty row, and the next worklist drops that row.

A stuck test that hasn't failed twice says why it's stuck:

    Stuck P2: 10-18 (too little material)

## The candidates
A candidate needs no more portions than there are, and names no pool that's larger than the batch or than the rates go.

- **Individual tests** take one portion.
- **Simple pools** of every size from 2. A positive pool's samples are tested alone. Two portions.
- **Nested pools** of any two sizes, or of more sizes that each divide the one before. The sizes get smaller, and the last is at least 2. A positive pool is split into pools of the next size, and finally its samples are tested alone. One portion for each round.
- **Grids** of every shape from 2 x 2 that the batch reaches the last row of. Each row and column is a pool, and a sample is tested alone if both of its pools are positive. If only rows or only columns are positive, all of their samples are. Three portions.

The figures assume that samples carry the marker independently, and that tests err independently. They're worked out in exact decimals, and rounded only for printing. Hundreds of samples in pools of up to 96 take under a second. The time grows quickly with the largest pool, to about 35 seconds for 1,000 samples in pools of up to 1,000. Rates with 15 digits, as a spreadsheet may write them, take several times as long. A long frequency, such as `0.00333333333333333`, is slow too, even with short rates.

## What's proved, and what's tested
`stet prove --list-claims` lists the claims. They cover every run that reaches an answer. That a run does reach one, without a panic or running out of memory, is only tested.

The proofs don't cover reading your files or printing the answer. They also take the formulas for expected tests and misses on trust. All of that is only tested, as the last list says.

Proved of the choice:
- It's made for the samples, frequency, material and rates that were read.
- The chosen layout meets every limit on misses that you gave, and no candidate that meets them has fewer expected tests. If any candidate meets them, one is chosen.
- The candidates are all of those described above, and no others.

Proved of the steps that the sheet is printed from:
- They're the chosen layout's own. Each sample goes into just the pools that the layout gives it, in the right rounds, and no step is empty.
- They have every sample and no other. Each sample is in a step that's always carried out, and is listed exactly once to be tested alone.
- No sample is listed more often than its material has portions, even within one step.
- A step that waits on a pool names one that's tested in the round before, and that has all of the step's samples. A grid's retest comes after a row and a column for each of its samples.
- Every pool has a later step that depends on it.
- No two pools have the same name, and a grid's rows and columns have only that grid's samples.
- No pool has more samples than the largest size in the rates.

Proved of a screening, given that its tests are the sheet's, which is only tested:
- Each sample has one test of its own, and is just one of carrier, clear and waiting, by the rules above. Only its own positive test makes it a carrier.
- A test is due or stuck exactly when it's called for and has no result. It's called for once the results meet its When on the sheet. A result or a failed run for a test that isn't called for is refused.
- Failed runs make no difference to any sample's call.
- A test that has failed twice is never due.
- Doing all of the due tests leaves each of their samples a portion for every test that it hasn't yet had on the sheet.
- A test is only stuck if it has failed twice, or if running it would leave a sample with less than that. Nothing is stuck unless some run has failed.
- No repeat is stuck because its portion was kept for one that comes after it in the order above. So one with an empty row never gives way to a due one without.
- Giving an empty row to just the due tests, as the next worklist does, leaves the same tests due and stuck.
- Further results never change a carrier or a clear sample, and a test that was called for stays so, though it may get stuck.
- While any sample is waiting, some test is due or stuck. Once none is waiting, no test is.
- When the rows are matched to the tests, no result, failed run or empty row is lost, changed or made up. Each goes to the test that has its row's name and just its row's samples.

Proved of the numbers:
- A rate or a limit that's accepted has exactly the value that you wrote, and a rate is from 0 to 1.
- Looking up a pool size gives the row for that size, or else for the next larger one.
- Sums, differences, products, powers and comparisons are exact. Only division rounds, and it isn't used to work out the figures or to choose.

Only tested:
- The formulas for the figures, so it isn't proved that they're what you should expect from the sheet. They're compared digit for digit, with imperfect tests, in two ways. One follows the steps for every set of carriers and every test result, for up to seven samples in pools, eight in grids, and a full grid of 3 x 3. The other is a separate model that reads only the steps. It's tried on pools for up to 997 samples, on grids of 10 x 10, 8 x 12 and 24 x 4 for 377, and on generated rates and layouts.
- Printing the table and the sheet. The printed sheet is read back and compared with the steps, and the chosen layout's printed figures with what the model expects from that sheet.
- That a screening's tests have the sheet's names, samples, Whens and order. The Unexplained line, and printing the worklist and the calls, are only tested too. All of these are compared with a separate model that reads the printed sheet, in every state that seven small screenings can reach, and after each result of generated ones with up to 50 samples. The built program also screens 100,003 samples alone, in nested pools and in grids, and in grids again with every test failing once.
- That the printed worklist has every failed run, and gives the same report when it's read back, and the cause on a Stuck line. These are compared with the same model, in every state of three small screenings with up to two failed runs, in a grid of 2 x 2 with every mix of failed runs and empty rows, and in generated ones with up to 20 samples where a third of the runs fail, with and without spare material.
- How ties are broken, and which layout is shown for a kind that misses too many.
- Reading your files: that every row of rates reaches the choice, and that every row of results that isn't blank reaches the report and the next worklist. Both are tried with stray quotes and line breaks in a column of notes. Which bad row a refusal names is tried for every pair of ten faults.
- Splitting up the command line, reading whole numbers and amounts, that good input is accepted, which other input is refused, and the exit codes.
