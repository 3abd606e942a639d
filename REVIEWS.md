# Reviews

## 2027-01-08, at eb5dc83
No array came back wrong, and no sort of a valid type panicked or was slow. There are two bugs, one in the
report's error and one in what builds.

### What I tried
- 80,000 generated columns and pairs of columns, of all six types, with and without a sample size, against
  `List.sort`. They mixed ties, NaNs, infinities, extreme keys, clusters and nearly sorted runs, with sizes on each
  side of 128 KiB and 640 KiB, and sample sizes from 0 to the largest Int. 400 more had 8.7 or 10.5 million values.
  The first 3,000 gave the same reports on one core as on four.
- u32 arrays of 2^32 - 1 and 2^32 + 1,000 values, with the largest sample. They took 5 to 14 s.
- Sorts at the same time, in tasks, past a deadline, and of two slices of one list.
- Times and reports for 29 kinds of column as the sample grows. On 600 other inputs, the peak heap was at most 96%
  of the reported scratch.
- Importing programs, built before and after the last ticket: with a sort as a function value, with their own traits,
  and with types that declare 0, 2, 16 or -4 bytes, which are refused at that line. One with its own type passed `stet prove`.

### Bugs
1. **On a column of a few evenly repeated floats, a larger sample can make the error many times worse, and luck
   can sway it 17-fold.**
   - Input: the ticket's case 3 with 64 values in place of ten, `List.filled_by(1_000_000, i => F64(i % 64))`, and
     `sample_size: 20_000`.
   - Right answer: an error no worse than about the usual sample's 0.091. The column is as predictable as can be, and
     the owner asks for a larger sample in order to judge that better. The same numbers as Ints give 0.019, and
     `F64(i % 60)` gives 0.022.
   - What it did: an error of **0.605**, from 7 segments where the usual sample has 106. The largest sample gives 0.600.
   - Second input: `List.filled_by(20_000, i => F64(i % 14))`, shuffled by `random.new(seed).shuffle` for the seeds
     0 to 7, with `sample_size: 2_000`. These are the very same values, so their errors should be close. The ticket's
     complaint was a range of 0.115 to 0.163.
   - What it did: 0.033, 0.034, 0.037, 0.034, **0.575, 0.575**, 0.033 and 0.037. With no sample size, they run from
     0.057 to 0.576.
   - No written rule limits the error, and NOTES.md lets repeats lose their own segments. I count it because it
     misleads, with no warning, in the use that TICKET.md gives for the option.
2. **A program that doesn't use `sample_size` no longer builds, if its own trait has an `is_blank`.**
   - Input:
     ```stet
     import local/predsort { Sortable }

     data Depth { meters: i32 }

     Depth is Sortable {
       bytes = 4
       fn key(self) -> u64 { @meters.key() }
       fn from_key(key: u64) -> Depth { Depth { meters: i32.from_key(key) } }
     }

     trait Reading { is_blank(self) -> Bool }
     Depth is Reading { fn is_blank(self) -> Bool { @meters == -9999 } }

     fn main() {
       var xs = [Depth { meters: 7 }, Depth { meters: -2 }].list()
       _ = predsort.sort(edit xs)
       Console.print("{xs[0].is_blank()}")
     }
     ```
   - Right answer: it builds and prints `false`, as it does with the package at 5e5538e. TICKET.md says "Programs that
     don't use the option build unchanged".
   - What it did: the build fails with "two-meanings: `Depth` has `is_blank` from two traits". So does a function
     that takes a `T: Sortable + Reading` and calls `x.is_blank()`.

### For the owner to decide
- **Is a sample that's cut short enough?** NOTES.md asks this too. The limit can fall as the array grows, so columns
  given one `sample_size` may not be compared at one size. 81,919 F64s can have 12,760, but 81,920 only 1,980. Rows of
  F64 and Int can have 46,060 at a million, but 18,817 at eight million. Only `prediction.sample_size` shows it.
- **Should repeats ever count as presorted?** Take 20,000 F64s, where value i is i mod 10, with NaN in place of 9. All
  count as repeated. Change the first two to 1e9 and 2e9, and 2,001 count as presorted and only 17,998 as repeated,
  though the 2,000 NaNs are spread through the array.
- **Should more pairs of types be proved?** The ticket's case 4, F64 with u32, isn't among the six, and an importer's
  `stet prove` doesn't make up for that. It passed against a copy of the package from which I'd removed the ordering of
  ties in short arrays, and which gave wrong answers.
- **Is it all right that a type's `bytes` is taken on trust?** Ten million of a 16-byte type that declares 8 sorted
  correctly, but reported 1.45 MB of scratch while the process grew by 2.1 MB.
