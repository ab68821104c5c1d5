# poolplan

Plans how to find the few samples that carry a marker by testing mixtures. It compares simple pools, nested pools and row-and-column grids by their exact expected tests and errors, and prints a pipetting sheet for the cheapest layout that meets your limit on misses.

## Running it
Build it with `stet build -o tmp/poolplan`, and then:

    tmp/poolplan --samples 380 --frequency 1.5% --rates examples/rates.csv \
      --material 120 --portion 40 --max-miss-rate 4%

This prints the best layout of each kind, and then the chosen one's sheet, round by round.

    Layout                  Portions     Tests  Missed  Miss rate  False alarms  Alarm rate
    individual tests               1  380.0000  0.0285    0.5000%        0.7486     0.2000%
    simple pools of 9              2   90.9238  0.1698    2.9796%        0.0847     0.0226%
    nested pools of 12 > 3         3   69.0340  0.2244    3.9369%        0.0216     0.0058%  chosen
    grids of 10 x 10               3   90.4319  0.2242    3.9337%        0.0139     0.0037%

Portions is the most that any sample gives. Tests, Missed and False alarms are expected numbers for the whole batch. The miss rate is a share of the carriers, and the alarm rate a share of the other samples. If no layout of a kind meets the limit, the table shows the one that misses fewest.

| Option | Meaning |
|-|-|
| `--samples N` | The number of samples. The sheet numbers them from 1. |
| `--frequency RATE` | The share expected to carry the marker. Write any rate as `0.015` or `1.5%`. |
| `--rates FILE` | The test's error rates, as below. |
| `--material AMOUNT`, `--portion AMOUNT` | How much there is of each sample, and how much one test takes, in the same unit and to at most six places. Without `--portion`, the material is a number of tests. |
| `--max-miss-rate RATE`, `--max-missed NUMBER` | The limit on misses, as a share of the carriers or as an expected number. Give either or both. |
| `--all` | List every candidate. |
| `--exact` | Print every digit of the chosen layout's expected tests, misses and false alarms. |

The file of rates is CSV. A row gives the chance that a pool with a carrier tests negative, which is where dilution shows, and the chance that a pool without one tests positive. A size that isn't listed takes the rates of the next larger one, and no pool is larger than the largest listed.

    pool_size,false_negative,false_positive
    1,0.5%,0.2%
    8,1.5%,0.3%
    16,4%,0.4%

The exit code is 0 for a plan, 1 if no layout is acceptable, 2 for a bad option or file, and 3 if the output couldn't be written.

## The candidates
- **Individual tests** take one portion.
- **Simple pools** of every size. A positive pool's samples are tested alone. Two portions.
- **Nested pools** of any two sizes, or of more sizes that each divide the one before. A positive pool is split into pools of the next size, and finally its samples are tested alone. One portion for each round.
- **Grids** of every shape that the batch reaches the last row of. Each row and column is a pool, and a sample is tested alone if both of its pools are positive. If only rows or only columns are positive, all of their samples are. Three portions.

The figures assume that samples carry the marker independently, and that tests err independently. They're worked out in exact decimals, and rounded only for printing. Hundreds of samples in pools of up to 96 take under a second. The time grows quickly with the largest pool, to about 35 seconds for 1,000 samples in pools of up to 1,000.

## What's proved, and what's tested
Proved, for every run that reaches an answer:
- The chosen layout's steps have every sample and no other. Each sample is in a step that's always carried out, and in exactly one that can test it alone.
- No sample is in more steps than it has portions, and those portions fit in its material.
- By the figures that are worked out, the chosen layout meets the limit on misses, and no candidate that meets it has fewer expected tests. If any candidate meets it, one is chosen.
- The chosen layout names no pool size above the largest in the rates.

Only tested:
- The figures themselves. For batches of up to seven samples in pools, or eight in grids, they agree digit for digit with following the steps for every set of carriers and every test result. Larger ones are compared with textbook cases.
- That the list of candidates is complete, how ties are broken, and that no step's pool is larger than its layout says.
- Reading the options and the rates, turning a miss rate into a limit, and printing the table and the steps.
