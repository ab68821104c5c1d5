# Notes

## Open questions about the spec
- **What is the limit on misses a limit on?** It could be the share of carriers that are missed, or the expected number of them. There's an option for each, and a layout has to meet all that are given. Both are averages over the whole batch, and not promises about each sample.
- **What are the error rates at a pool size that wasn't measured?** Any layout may have such pools, and not just for its leftovers. They take the rates of the next larger size in the file. If dilution makes the test worse, that tends to overstate the misses and understate the tests, and a file with few sizes may rule out pooling altogether. If a larger size happens to have better rates, the sizes just below it get them too. The alternatives are to interpolate, or to try only measured sizes. No pool is larger than the largest size in the file.
- **Does a second carrier make a pool easier to detect?** The spec gives rates by pool size alone, so here it doesn't.
- **Which layouts are candidates?** There are too many nested layouts to try them all. Those with three rounds may have any two pool sizes. In those with more, each size has to divide the one before. That can cost a little: for 100 samples at 0.5%, with four portions and a perfect test in pools of up to 25, the choice takes 8.83 tests, and 25 > 9 > 3 would take 8.32.
- **Should a layout get credit for tests that it saves by missing carriers?** A missed pool isn't followed up, so with a loose limit, a round that mostly adds misses can be the cheapest. The spec asks for the fewest tests within the limit, so it's chosen. A tighter limit rules it out. With the example rates, 380 samples at 35% and a limit of 10%, pools of 24 save 14 tests over individual tests, and miss 11 more carriers.
- **Should a pool of one sample count as that sample's own test?** A leftover grid often has a row or a column of just one. Here it's still a pool, and the sheet says so, so the sample may be tested by itself twice, and only the retest can call it a carrier. Trusting the first result would save that retest and miss fewer, but raise more false alarms.
- **What should a frequency of 0 mean?** Here it means that there are no carriers, so any layout meets `--max-missed`, and `--max-miss-rate` is refused. The alternative is to apply that rate to the chance of missing a lone carrier.
- **Can samples have different amounts of material?** Here one amount goes for all of them, so give the smallest. The alternative is a list, in which a scarce sample is tested alone and the rest are pooled.

## Rules that must always hold
1. Every sample is in the layout, including leftovers that make a smaller pool.
2. No sample is needed more often than its material allows, even if every test is positive.
3. The chosen layout meets my limit on misses, and no candidate that meets it has fewer expected tests. If any candidate meets it, I get a layout.
4. The figures are exactly what I should expect if I follow the sheet. Nothing is rounded until it's printed.
5. No pool is larger than the largest that I have error rates for.

## Other rules
- Of two acceptable layouts with the same expected tests, the one with fewer misses wins. If those tie too, the first in the order that `--all` prints wins.
- If a leftover pool is no larger than the next round's pools, it skips that round's size, so the same mixture is never tested twice. A leftover of one sample is tested alone, once.
- A leftover grid keeps the full grid's width, and is filled row by row. Leftovers that fit in one row make a simple pool.
- A rate or a limit with an exponent, such as `1e-04`, is refused.
