# Reviews

## 2027-01-08, at eb5dc83
No array came back wrong, and no sort of a valid type panicked or was slow. There are two bugs, one in the
report's error and one in what builds.

### What I tried
- 80,000 generated columns and pairs of columns, of all six types, with and without a sample size, against
  `List.sort`. They mixed ties, NaNs, infinities, extreme keys, clusters and nearly sorted runs, with sizes on each
  side of 128 KiB and 640 KiB, and sample sizes from 0 to the largest Int. 400 more had 8.7 or 10.5 million values.
  The first 3,000 gave the same reports on one core as on four.
- u32 arrays of 2^32 - 1 and 2^32 + 1,000 values, with the largest sample. They took 5 to 14 s.
- Sorts at the same time, in tasks, past a deadline, and of two slices of one list.
- Times and reports for 29 kinds of column as the sample grows. On 600 other inputs, the peak heap was at most 96%
  of the reported scratch.
- Importing programs, built before and after the last ticket: with a sort as a function value, with their own traits,
  and with types that declare 0, 2, 16 or -4 bytes, which are refused at that line. One with its own type passed `stet prove`.

### Bugs
1. **On a column of a few evenly repeated floats, a larger sample can make the error many times worse, and luck
   can sway it 17-fold.**
   - Input: the ticket's case 3 with 64 values in place of ten, `List.filled_by(1_000_000, i => F64(i % 64))`, and
     `sample_size: 20_000`.
   - Right answer: an error no worse than about the usual sample's 0.091. The column is as predictable as can be, and
     the owner asks for a larger sample in order to judge that better. The same numbers as Ints give 0.019, and
     `F64(i % 60)` gives 0.022.
   - What it did: an error of **0.605**, from 7 segments where the usual sample has 106. The largest sample gives 0.600.
   - Second input: `List.filled_by(20_000, i => F64(i % 14))`, shuffled by `random.new(seed).shuffle` for the seeds
     0 to 7, with `sample_size: 2_000`. These are the very same values, so their errors should be close. The ticket's
     complaint was a range of 0.115 to 0.163.
   - What it did: 0.033, 0.034, 0.037, 0.034, **0.575, 0.575**, 0.033 and 0.037. With no sample size, they run from
     0.057 to 0.576.
   - No written rule limits the error, and NOTES.md lets repeats lose their own segments. I count it because it
     misleads, with no warning, in the use that TICKET.md gives for the option.
2. **A program that doesn't use `sample_size` no longer builds, if its own trait has an `is_blank`.**
   - Input:
     ```stet
     import local/predsort { Sortable }

     data Depth { meters: i32 }

     Depth is Sortable {
       bytes = 4
       fn key(self) -> u64 { @meters.key() }
       fn from_key(key: u64) -> Depth { Depth { meters: i32.from_key(key) } }
     }

     trait Reading { is_blank(self) -> Bool }
     Depth is Reading { fn is_blank(self) -> Bool { @meters == -9999 } }

     fn main() {
       var xs = [Depth { meters: 7 }, Depth { meters: -2 }].list()
       _ = predsort.sort(edit xs)
       Console.print("{xs[0].is_blank()}")
     }
     ```
   - Right answer: it builds and prints `false`, as it does with the package at 5e5538e. TICKET.md says "Programs that
     don't use the option build unchanged".
   - What it did: the build fails with "two-meanings: `Depth` has `is_blank` from two traits". So does a function
     that takes a `T: Sortable + Reading` and calls `x.is_blank()`.

### For the owner to decide
- **Is a sample that's cut short enough?** NOTES.md asks this too. The limit can fall as the array grows, so columns
  given one `sample_size` may not be compared at one size. 81,919 F64s can have 12,760, but 81,920 only 1,980. Rows of
  F64 and Int can have 46,060 at a million, but 18,817 at eight million. Only `prediction.sample_size` shows it.
- **Should repeats ever count as presorted?** Take 20,000 F64s, where value i is i mod 10, with NaN in place of 9. All
  count as repeated. Change the first two to 1e9 and 2e9, and 2,001 count as presorted and only 17,998 as repeated,
  though the 2,000 NaNs are spread through the array.
- **Should more pairs of types be proved?** The ticket's case 4, F64 with u32, isn't among the six, and an importer's
  `stet prove` doesn't make up for that. It passed against a copy of the package from which I'd removed the ordering of
  ties in short arrays, and which gave wrong answers.
- **Is it all right that a type's `bytes` is taken on trust?** Ten million of a 16-byte type that declares 8 sorted
  correctly, but reported 1.45 MB of scratch while the process grew by 2.1 MB.

## 2027-01-08, at e511344
A second look at the same code. No array of a valid type came back wrong, and no sort panicked. There's one more
bug, in the report's counts. The two above are still open.

### What I tried
- 24,000 generated cases against `List.sort`, with the sorts nested in a parallel loop, and `sort` given slices at odd
  offsets. Most were of a caller's own types: a falling F64, a u8, a padded record, an optional and a variant. The floats
  included subnormals, both zeros, and NaNs of either sign with any payload.
- Other builds. The first 1,200 cases gave the same reports in a development build, a plain one and one without AVX-512,
  and the first 120 as JavaScript and as Wasm. A sort in a `const` matched one at run time. The JavaScript build warns
  that its code for three functions "failed its own check", and calls that a bug in Stet. I couldn't build for ARM or Windows.
- 4,800 cases with no sample size gave the same reports as at 5e5538e, before the ticket.
- Columns with a known number of repeats, alone and as rows, with 2 to 1,000 repeated values and several sample sizes.
  And 44 kinds of ordinary column, from 17,000 to ten million values. At most 2% of one went to the fallback.
- An importer's `stet release`. It passed in under three minutes for the ticket's case 4, F64 with u32.

### Bugs
1. **A shuffled column of rounded readings can be reported as 45% presorted.**
   - Input: a million readings near zero, rounded to whole numbers. Rounding leaves 51,000 of -1, 449,000 of -0.0,
     450,000 of 0.0 and 50,000 of 1.
     ```stet
     var xs = List.filled_by(1_000_000, i => (F64(i % 1000 - 500) / 900.0).round())
     var rng = random.new(0)
     rng.shuffle(edit xs)
     Console.print("{predsort.sort(edit xs)}")
     ```
   - Right answer: 1,000,000 repeated, and none presorted. All four values are heavily repeated, and the column is in
     no order. See rules 6 and 7 in NOTES.md, and README.md's table of the report. That's the answer with the seed 1,
     with `sort_rows`, and with 0.0 in place of -0.0.
   - What it did: **551,064 repeated and 448,936 presorted.** The array itself was right. Twelve of the seeds 0 to 99
     report presorted values. So do ten million of `(3.0 * rng.normal()).round()`, with the seed 12, where it's 6%.
   - The last review asked whether repeats should ever count as presorted, from a column with planted outliers. I count
     it as a bug because plain `round()` is enough, and the report then says that nearly half of a random column was in order.

### For the owner to decide
- **Should a type whose key leaves out a field be harder to get wrong?** Take `Reading { value: i32, sensor: u32 }`, keyed
  by `value` alone, whose `from_key` sets `sensor` to 0. README.md rules that out, but `stet build` accepts it. With the
  values (7,919 × i) mod 1,000, a thousand readings all kept their sensors, and **a million all lost them,** with no
  warning. So a small test wouldn't show it. `stet release` does refuse it, after four minutes. It names `sensor`, but
  points at the package's keys.stet, and not at the caller's type.
- **Is the cost of an importer's release acceptable?** I stopped one that sorts all 36 pairs of types after 50 minutes, on
  four cores that other work shared for about half of that. It had reported no failure, so whether every pair can be
  released is still unknown.
