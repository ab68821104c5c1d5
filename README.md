# poolplan

poolplan helps a technician find the few samples that carry a marker among hundreds, by testing mixtures of them, called pools. It compares simple pools, nested pools and row-and-column grids by their exact expected tests and errors. It then prints a pipetting sheet for the layout that takes the fewest tests within your limit on misses. As your results come in, it says which tests are due and which samples are carriers.

## An example, from the plan to the calls
Run these commands from the project's folder. The first builds the program. The second gives a short name to the batch's options, since they have to be the same every time.

    stet build -o tmp/poolplan

    my_batch() {
      tmp/poolplan --samples 26 --frequency 1.5% --rates examples/rates.csv \
        --material 120 --portion 40 --max-miss-rate 4% "$@"
    }

This batch has 26 samples, of which 1.5% are expected to be carriers. There is 120 µl of each, and a test takes a portion of 40 µl. On average, at most 4% of the carriers may be missed.

### 1. Make the plan

    my_batch

The plan compares the best layout of each kind:

    Layout                 Portions    Tests  Missed  Miss rate  False alarms  Alarm rate
    individual tests              1  26.0000  0.0020    0.5000%        0.0512     0.2000%
    simple pools of 9             2   6.1978  0.0105    2.6813%        0.0056     0.0220%
    nested pools of 9 > 3         3   5.1960  0.0143    3.6545%        0.0014     0.0056%  chosen
    grids of 4 x 7                3  11.5911  0.0046    1.1805%        0.0004     0.0016%

Portions is the most that any sample gives. Tests, Missed and False alarms are expected numbers for the whole batch. The miss rate is a share of the carriers, and the alarm rate is a share of the other samples. If no layout of a kind meets the limit, the table shows the one that misses fewest.

The chosen layout tests pools of 9, splits the positive ones into pools of 3, and then tests samples alone. Here is some of its sheet:

    Round 1
      When    Test     Samples
      always  pool P1  1-9
      always  pool P2  10-18
      always  pool P3  19-26

    Round 2
      When               Test       Samples
      ...
      if P2 is positive  pool P2.1  10-12
      if P2 is positive  pool P2.2  13-15
      if P2 is positive  pool P2.3  16-18
      ...
    Round 3
      When                 Test        Samples
      ...
      if P2.2 is positive  each alone  13-15
      ...

### 2. Do the first tests

    my_batch --worklist

This prints the tests that are due, as CSV for you to save and fill in:

    test,samples,result
    P1,1 2 3 4 5 6 7 8 9,
    P2,10 11 12 13 14 15 16 17 18,
    P3,19 20 21 22 23 24 25 26,

examples/round-1.csv is that worklist filled in, with only P2 positive. You can ask how things stand at any point:

    my_batch --results examples/round-1.csv

The report clears the samples of the negative pools, and says what to do next:

    Layout: nested pools of 9 > 3
    Tests: 3 done, 3 due
    Carriers: none
    Clear: 1-9, 19-26
    Waiting: 10-18
    Unexplained: none
    Due P2.1: 10-12
    Due P2.2: 13-15
    Due P2.3: 16-18

### 3. Follow up the positive pools

    my_batch --results examples/round-1.csv --worklist

The next worklist keeps your results, and adds the due tests. Save it to a new file.

    test,samples,result
    P1,1 2 3 4 5 6 7 8 9,negative
    P2,10 11 12 13 14 15 16 17 18,positive
    P3,19 20 21 22 23 24 25 26,negative
    P2.1,10 11 12,
    P2.2,13 14 15,
    P2.3,16 17 18,

Fill it in, and do the same again until nothing is due.

### 4. Read the calls
examples/finished.csv has all three rounds. P2.2 was positive, and then so was S14, which is sample 14's own test.

    my_batch --results examples/finished.csv

Nine tests have found the one carrier:

    Layout: nested pools of 9 > 3
    Tests: 9 done, 0 due
    Carriers: 14
    Clear: 1-13, 15-26
    Waiting: none
    Unexplained: none

A sample is a carrier if its own test is positive. It's clear if that test is negative, or is ruled out by a negative pool or by its grid's rule. Otherwise it's waiting, as is every sample of a grid that lacks a row's or a column's result. Unexplained names each positive pool whose samples are all clear.

Read [Limits and warnings](#limits-and-warnings) before you screen a batch of your own.

## Options and files

| Option | Meaning |
|-|-|
| `--samples N` | The number of samples. The sheet numbers them from 1. |
| `--frequency RATE` | The share expected to carry the marker. Write any rate as `0.015` or `1.5%`. |
| `--rates FILE` | The test's error rates, as below. |
| `--material AMOUNT`, `--portion AMOUNT` | How much there is of each sample, and how much one test takes, in the same unit. Without `--portion`, the material is a number of tests. |
| `--max-miss-rate RATE`, `--max-missed NUMBER` | The limit on misses, as a share of the carriers or as an expected number. Give either or both. |
| `--all` | List every candidate. |
| `--exact` | Print every digit of the chosen layout's expected tests, misses and false alarms. |
| `--worklist` | Print only the runs that are done, failed or due, as CSV to fill in. |
| `--results FILE` | Read that CSV, and print only the calls and the due or stuck tests. With `--worklist`, print the next worklist. |

**The file of rates** is CSV. A row gives the chance that a pool with a carrier tests negative, which is where dilution shows, and the chance that a pool without one tests positive.

    pool_size,false_negative,false_positive
    1,0.5%,0.2%
    8,1.5%,0.3%
    16,4%,0.4%

**The file of results** is the worklist, with `positive`, `negative` or `failed` as each result, in any letter case. An empty cell or a missing row means that the test isn't done. Rows, columns and a row's samples may be in any order, other columns are ignored, and cells are trimmed. The file is refused, with the test's name, if a test isn't on the sheet, is listed twice with no failed row, is listed three times, has other samples than on the sheet, has any other word as its result, or has a result or a failed run but isn't called for.

**The exit code** is 0 for a plan or a screening, finished or not, 1 if no layout is acceptable, 2 for a bad option or file, and 3 if the output couldn't be written. A closed pipe, as with `| head`, ends the program quietly with 141.

## When a run fails
A run is one attempt at a test. If it gives no reading, write `failed`. That isn't a result, so it calls for nothing and rules nothing out. The next worklist keeps the failed row, and adds an empty one for the repeat, which is pipetted afresh.

A test is stuck if it fails twice, or if one of its samples has no portion to spare for the repeat, beyond those that the rest of the sheet may need. A stuck test gets no empty row, even if it had one, and its samples stay waiting for you to deal with by hand. The report says when material is the cause, as in `Stuck P2: 10-18 (too little material)`.

A grid's row and column may both need a sample's last spare portion. Spare portions go first to the repeats that have an empty row in your file, since those may be under way, and then to the others. Each group goes in the sheet's order, whatever the file's order.

## The candidates
A candidate needs no more portions than there are, and names no pool that's larger than the batch or than the rates go.

- **Individual tests** take one portion.
- **Simple pools** come in every size from 2, and take two portions. A positive pool's samples are tested alone.
- **Nested pools** have any two sizes, or more sizes that each divide the one before. The sizes get smaller, and the last is at least 2. A positive pool is split into pools of the next size, and finally its samples are tested alone. Each round takes one portion.
- **Grids** come in every shape from 2 x 2 that the batch reaches the last row of, and take three portions. Each row and column is a pool, and a sample is tested alone if both of its pools are positive. If only rows or only columns are positive, all of their samples are.

## Limits and warnings
### Planning
- **The figures assume independence,** both in which samples carry the marker and in which tests err.
- **A pool size that isn't in the rates takes those of the next larger one,** even if they're better. No pool is larger than the largest that's listed.
- **The choice of layout keeps no material back for repeats.** The example's layout may need all three portions, so P2 would be stuck after one failed run. Twice the layout's Portions is enough for every repeat, but only if the same layout is still chosen.
- **More material may go to more rounds, and not to repeats.** For instance, going from 3 portions to 6 can choose a layout that needs 5. So look at the chosen layout's Portions again whenever you raise `--material`.
- **Large pools and long numbers are slow.** Hundreds of samples in pools of up to 96 take under a second, but 1,000 samples in pools of up to 1,000 take about 35 seconds. Rates with 15 digits, as a spreadsheet may write them, take several times as long. A long frequency, such as `0.00333333333333333`, is slow too, even with short rates.

### Screening
- **Give the same options every time,** since they choose the layout. `--material` is always the amount at the start, and not what's left. A smaller amount may choose another layout, and your results may still be accepted for it.
- **Send each worklist to a new file.** The shell empties the file after `>` before it can be read, so writing over your results destroys them.
- **The next worklist drops your own columns,** such as notes, so keep the old file too.
- **An unexplained pool may hide a missed carrier,** but it changes no call.
- **A grid's row or column of one sample can be positive while that sample is called clear.** Such a line is still a pool, and not the sample's own test. It then shows only under Unexplained.
- **Tests done outside the sheet's rules can't be recorded.** If you follow up an unexplained or stuck pool by hand, keep those results elsewhere. The report won't show a carrier that you find that way, and may still call it clear.

### Input
- **A row is one line,** in the rates and in the results. A line break inside any cell is refused, with the line where its row starts, even in the header or a column that's ignored. A stray `"`, such as a ditto mark, could otherwise hide the rows after it. A quoted cell on one line, such as `"dry, 5"" tray"`, is fine.
- **An amount has at most six decimal places,** and one above 9223372036854.775807 is too large.
- **`--max-miss-rate` needs a frequency above 0.** If you expect no carriers, give a small one such as `0.01%`.
- **Options mustn't conflict.** One that takes a value is refused if it's given twice, and `--worklist` and `--results` are refused with `--all` or `--exact`.

## What's proved, and what's only tested
The proofs cover the decisions that are made between reading your input and printing the answer. They hold for every input that reaches an answer. `stet prove --list-claims` lists all of the claims, and these are the main ones.

These things are proved of a plan:
- The chosen layout meets every limit on misses that you gave, and none of the candidates above that meets them has fewer expected tests. If any candidate meets them, one is chosen. This takes the formulas for the figures on trust.
- The arithmetic behind the figures and the choice is exact. Numbers are only rounded for printing.
- The sheet's steps are those of the chosen layout. Every sample is in a step that's always carried out, and is listed exactly once to be tested alone.
- No sample is listed more often than its material allows, and no pool is larger than the rates go.

These things are proved of a screening, given that its tests are the sheet's:
- Each row that was read goes to the test that has its name and its samples. No result or failed run is lost, changed or made up on the way, and one that isn't called for is refused.
- Each sample is just one of carrier, clear and waiting, by the rules above. Failed runs change no call, and further results never change a carrier or a clear sample.
- A test is due or stuck exactly when the results call for it and it has no result itself. Some test is due or stuck for just as long as any sample is waiting.
- A test that has failed twice is never due. Doing all of the due tests leaves each of their samples enough material for the rest of the sheet.
- A test is only stuck if it has failed twice or would leave a sample short, and spare portions go to repeats in the order above.

These things are only tested:
- The formulas for expected tests, misses and false alarms are compared digit for digit with every way that a small batch can turn out, and with a separate model for batches of up to 997 samples.
- The printed table and sheet are read back, and compared with the steps and with that model. Tests also cover how ties are broken, and which layout is shown for a kind that misses too many.
- A model of a technician follows the printed sheet through small and generated screenings, with and without failed runs. It checks that a screening's tests are the sheet's, and every line of the worklists and reports, including Unexplained.
- Reading the options and the files, the refusals and the exit codes are tried on good and bad input. That includes whether stray quotes can hide a row.
- It isn't proved that the program reaches an answer, without crashing or running out of memory. It's tried on batches of up to 100,003 samples.
