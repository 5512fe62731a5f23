# Reviews

## Independent review, 2027-01-07
No answer was wrong, and no valid call panicked. The public claims say what the spec does. All three bugs were in what the claims leave out, which is time, and use from another project.

### Bugs, all fixed
1. **No program that imported the package could be released.** The README's example, in a new project, should ship. `stet release` spent three minutes on the package's proofs, and then refused it.
2. **A scan's time could grow with the square of its range.** The items were 5 million numbers in order, and then the same ones in a golden-ratio shuffle. With a share of 0, `above` took 57 s for the first million of the shuffle, where a random order took 0.1 s. With a budget of 0, a `mode` took 13 s.
3. **`mode` got slower with the range's length, whatever the budget,** though the README says that its time follows the block size. With 5 million items and 1 GB, a long range of 700 nearly tied values took 13 µs, and a shorter one 2 µs. A range with no repeats slowed down too.

### Also tried
- 76,500 generated sequences of up to 6 million items, against a plain tally. Their sizes, periods, ranges, budgets and shares were mostly at or beside a power of two or a limit.
- Sizes beyond the tests': 2.2 billion items, and 24 million items with 2^24 distinct values and with one more.
- Thirteen types of item, among them optionals, lists, variants and `()`, and queries from several cores at once.
- The times of twelve shapes, at budgets of 1 KB, 8 MB and 1 GB.

### Decided by the owner
All three stay as the package behaves, and NOTES.md has them as rules.
- **Should the budget cover all of the memory?** No. It covers only the table, as the spec says. With a budget of 0, 5 million distinct Ints still added about 200 MB to the process, and 280 MB at the peak. Counting everything would mean refusing small budgets.
- **Should a budget beyond the machine's memory be refused?** No. A million items with `Size.largest()` stop the program, which runs out of memory. That follows from the spec's smallest block size. A floor on the block size would break that rule.
- **Should `Share(1, 2)` equal `Share(2, 4)`?** No, so a caller who keeps indexes by share may build one twice. Reducing the fraction would change the numerator and denominator that they read back.
