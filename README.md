# predsort
This Stet package sorts a large array of numbers in place, such as a column of measurements. It learns their rough
distribution from a sample, and sends each value near its final place, which is several times as fast as an ordinary sort.
The result is exactly sorted, and comes with a report on how well the predictions did. Where they do badly, it falls
back to a sort that takes n log n time at worst.

The sort's extra memory, or scratch, is at most a quarter of the array, and never more than 2 MiB. An array of 640 KiB or
more is sorted on up to four cores, and the report is the same on any number of them.

## Sorting an array
In your program's folder, run `stet add DIR local/predsort`, where DIR is this folder. Then put this in src/main.stet, and
run it with `stet run src/main.stet`:

```stet
import local/predsort

fn main() {
  var readings = List.filled_by(1_000_000, i => F64(7919 * i % 1_000_000) / 100.0)
  report = predsort.sort(edit readings)
  Console.print("from {readings[0]} to {readings[readings.size - 1]}")
  Console.print("{report}")
}
```

It prints:

```text
from 0 to 9999.99
1000000 values: 1000000 predicted, 0 repeated, 0 presorted, 0 by the fallback; 21 segments from a sample of 1328, 155 buckets, 0 overfull, error 7.1%; 1060052 bytes of scratch
```

`sort` takes a list or slice of F64, F32, Int, i32, u64 or u32. -0.0 comes before 0.0, and NaN comes last. All NaNs count
as one value, so a NaN's sign and payload may change. For full speed, use `stet build`, since `stet run` doesn't optimize.
This folder has a longer example, which you can run with `stet build demo/main.stet -o tmp/demo && tmp/demo`.

| In the report | Meaning |
|-|-|
| `tally.predicted` | Values that were placed by prediction, and finished by insertion sort if they needed it |
| `tally.repeated` | Copies of heavily repeated values, which had places of their own. If there's a `prediction`, that's every value with over 32 copies in the array, except in an overfull bucket that needed sorting |
| `tally.presorted` | Values that were found in order. One with over 32 copies is only here if the whole array was in order |
| `tally.fallback` | Values that the fallback sorted, because the array was under 128 KiB, their bucket was far fuller than predicted, or prediction ran out of tries. The four counts add up to `size` |
| `prediction` | The first round's model: `sample_size`, `segments`, `buckets`, `overfull_buckets` and `error`. None if the array was in order, or under 128 KiB |
| `prediction.error` | The share of values surplus to their buckets' predicted sizes, from 0 to 1. Smooth data usually gives under 0.15 |
| `scratch_bytes` | The most scratch that the sort could have held at once. By default, it's under 2% of ten million F64s |

## Carrying a second column
`sort_rows` sorts two arrays in place, the values and their companions. Each may have any of the types above.
Rows with equal values come out in rising order of companion, so with row numbers as companions the sort is
stable, and they say how to read any other column in sorted order:

```stet
import local/predsort

fn main() {
  var latencies = [120.0, 15.0, 980.0, 15.0].list()
  paths = ["/search", "/health", "/export", "/"]

  var row_numbers = List.filled_by(latencies.size, row => row)
  _ = predsort.sort_rows(edit latencies, edit row_numbers)

  for at, row in row_numbers { Console.print("{paths[row]} took {latencies[at]} ms") }
}
```

```text
/health took 15 ms
/ took 15 ms
/search took 120 ms
/export took 980 ms
```

If the lengths differ, it fails with `LengthMismatch { values, companions }`, and changes neither array.

The report counts each row by how its value reached its place, and ordering tied companions changes no count.
Scratch is at most a quarter of the two arrays together, and at most 2 MiB, ties included. The 128 KiB and
640 KiB above also count both arrays.

## Choosing the sample's size
The sort's own sample is small, so luck sways the report's error. Either sort takes a `sample_size`, which is the
size that the first round aims for:

```stet
import local/predsort

fn main() {
  var readings = List.filled_by(1_000_000, i => F64(7919 * i % 1_000_000) / 100.0)
  report = predsort.sort(edit readings, sample_size: 20_000)
  if report.prediction is some(model) {
    Console.print("error {model.error.to_fixed(3)}, from a sample of {model.sample_size}")
  }
}
```

```text
error 0.048, from a sample of 20000
```

Any Int from 0 up is accepted, and the arrays come back the same. One that's no larger than the sort's own choice
changes nothing. A larger sample comes from the whole array, with no position drawn twice. It usually lowers the
error too, so compare columns at the same sample size.

**A sample is cut short where it would break the limits on scratch,** since each extra value adds 8 bytes.
`prediction.sample_size` says how many were really drawn. The largest sample adds about 10 ms to a sort of ten million.

| F64s | The sort's own sample | The largest |
|-:|-:|-:|
| 20,000 | 288 | 2,138 |
| 100,000 | 448 | 3,148 |
| 1,000,000 | 1,328 | 118,821 |
| 10,000,000 | 3,456 | 84,347 |

Repeats are predicted well once the sample has a few copies of each. A column that cycles through 2 to 200 values has an
error under 0.05 for a million values with a sample of 20,000, and under 0.1 for 20,000 with a sample of 2,000.
**The error can still leap where values come in tight clusters, and each is too rare to be sampled twice,** since a larger
sample can put several clusters on one segment. A million values in 64 such clusters, with 3,000 different ones in each,
give 0.17 with the sort's own sample, and 0.48 with 20,000.

## Sorting a type of your own
Make the type `Sortable`, as proved.stet does. You write `bytes`, `key` and `from_key`, and you may write `is_below` and
`nearest_float`. They have to meet the claims in src/keys.stet, such as that `from_key` gives back the whole value.

- **Size.** `bytes` has to be 4 or 8, or the type is refused where it's declared. It's taken on trust, so a type that really
  has another size still sorts, but the limits on scratch and `scratch_bytes` don't hold for it.
- **Names.** If a trait of yours has one of those five names, you have to name the trait in the call. The names that the
  package keeps for its own use begin with `predsort_`.
- **A key that leaves something out.** Your values still come back whole, and each keeps its companion, since values of your
  own types are only ever moved. Equal keys come out in any order, which can change with `sample_size`, except that rows put
  them in the order of their companions' keys. Such a type can't be shipped, since `stet prove` and `stet release` refuse it.
- **Speed.** Your type's repeats are never counted instead of moved, its short moves aren't made in vectors, and its tied
  values move with their companions. On ten million rounded or few distinct values, `sort` takes up to four times as long,
  and `sort_rows` takes up to a third longer where values are tied. Distinct values lose nothing that could be measured.
- **The report.** For the same reason, its counts can differ from those of the plain numbers, as in how many are
  `predicted` and how many `presorted`. They still say what happened.

## How it works
1. Each value has an integer key in the same order, so no rounding or infinity reaches the model.
2. A rising chain of straight segments is fitted to a sample, and worked out into a table. A value that's
   frequent in the sample gets a bucket of its own, and outliers get a bucket at each end.
   A segment's buckets are predicted to fill evenly, unless the sample's repeats show that they won't.
3. Values are distributed into up to 432 buckets, in place, through small reusable fragments.
4. A bucket that's too large for the cache gets a model of its own, for up to three rounds. One that
   fits is spread along a single line, as is any tight cluster within it, and finished by insertion sort.
   The short moves of that are made in vectors.
5. A bucket far fuller than predicted goes to the fallback, an in-place introsort. So does a whole
   array under 128 KiB.

If nearly all of the sample falls on a few thousand steps, as rounded readings do, each step gets a place
of its own first. Its copies are counted instead of moved, and only the other values go through 2 to 5.

Rows go through 1 to 5 in the same code, which moves each companion with its value. They're never counted
instead of moved, so their report can differ from that of the values alone, and their short moves aren't made in vectors.
Then the companions of each run of equal values are sorted as a bucket would be, on one core for each run.

To read the code, start with predsort.stet, and then src/sorter.stet, src/rounds.stet and src/ties.stet.

## Speed
Milliseconds to sort ten million F64s, unless the row says otherwise, on a shared AMD EPYC with AVX-512.
Each is the best of five runs, and the machine's speed drifts by about a fifth.

| Column | Four cores | Four, without AVX-512 | One core |
|-|-:|-:|-:|
| Uniform, normal or lognormal | 15 | 19 | 49 |
| Rounded temperatures, with missing ones and outliers | 7 | 7 | 16 |
| Ten distinct values | 5 | 5 | 13 |
| Timestamps nearly in order | 10 | 14 | 32 |
| The same, newest first | 12 | 15 | 37 |
| Timestamps in 2,000 tight bursts | 21 | 27 | 70 |
| Normal F32s | 12 | 16 | 41 |
| Int timestamps | 15 | 18 | 43 |
| Lognormal u32 latencies | 9 | 8 | 25 |
| A hundred million normal values | 161 | 200 | 550 |
| A hundred columns of 20,000 to 500,000, in all | 51 | 61 | 99 |

On ten million normal values, `List.sort` takes 193, and the vector quicksort in Stet's sorted/numbers
takes 60. Under 128 KiB there's no prediction, and a value takes up to 25 ns. A large input with clusters
within clusters, five deep, takes 5 ns a value on four cores, and 19 on one. One that's built to mislead the sample
goes to the fallback on a single core. If it's otherwise random, it takes about ten times as long as uniform values.

To time it yourself, run `stet build bench/columns.stet -o tmp/columns && tmp/columns`. bench/main.stet
compares it with the other sorts.

These are milliseconds for ten million F64s with Int row numbers, from bench/rows.stet. They're from a slower
machine, a shared Intel Xeon with AVX-512, where `sort` takes about 22 on the normal values alone. The last two
columns copy the rows into pairs and use `List.sort_by`, on one core, with both parts as the key or just the value.

| Values | `sort_rows`, four cores | One core | Pairs | Pairs, by value alone |
|-|-:|-:|-:|-:|
| Normal | 72 | 214 | 848 | 737 |
| Rounded to tenths, with 1% NaN | 65 | 169 | 1,010 | 493 |
| Rounded to hundredths | 58 | 163 | 1,059 | 925 |
| Ten distinct values | 52 | 143 | 1,042 | 271 |
| Two distinct values | 63 | 132 | 933 | 225 |
| Nearly in order | 56 | 151 | 668 | 620 |

## What's proved
The proofs are of the code that runs, vectors and threads included, for arrays of any size and any `sample_size`.
They're about calls that return, and take Stet's word that a parallel loop has a plain one's result.
`sort` is proved for the six types above, and for the three examples of a caller's own type in proved.stet. `sort_rows` is
proved for six of the 36 pairs: F64 with Int, F32 with u32, Int with F64, i32 with F32, u64 with i32, and u32 with u64.
It's also proved for one of those examples, Altitude, in both arrays.

Your arrays:
- `sort` leaves the array in order, with -0.0 before 0.0 and NaN last.
- No value is lost, duplicated or changed. All NaNs count as one value.
- `sort_rows` leaves the rows in that order, by value and then by companion. No row is lost, duplicated or
  changed, so every value keeps its companion.
- `sort_rows` fails just when the lengths differ, and then gives both lengths and changes neither array.

The numbers in the report:
- Its `size` is the array's, and its four counts add up to that.
- It has a prediction just when the arrays take 128 KiB or more, and the values aren't in order.
- Its `scratch_bytes` is at most a quarter of the arrays' bytes, and at most 2 MiB. It's at least 8 for each sampled value.
- Its `sample_size` is at least what you asked for, unless one more value would take `scratch_bytes` over that limit.

That the sort really draws that sample and keeps to that scratch is only tested. Nothing is proved about the
`error`, or about how well the model fits.

The steps of a sort:
- Whatever the sample, the model never sends a larger value to an earlier bucket, or any value to a
  bucket that doesn't exist. Fitting it to the sample always ends, and can't panic.
- A model has no more buckets than were planned, and its table has at most 32 entries for each of those, plus 2.
- Each value ends up in the bucket that the model chose for it.
- When repeats are counted instead of moved, a larger value never gets an earlier place.
- In a part of the array that's found to be in order, or where prediction runs out of tries, just the values that have over 32
  copies in that part count as repeated. Adding up a value's copies over the whole array is only tested.
- The fallback ends, allocates nothing, and can't panic unless the stack runs out. For a type of your own, that it
  can't panic isn't proved.
- The fallback looks up at most n (10 b + 16) keys for n values, where n has b bits. After prediction, insertion sort
  makes at most 32 n moves for the n values that it's given. Each limit counts the calls of one helper, so neither
  proves a limit on time.

The main claims are in predsort.stet and proved.stet. The lemmas are in src/proofs/, src/cuts.stet and
src/layout.stet, and `stet doc FILE --code` prints a file without its proofs.

A program that imports this package proves some of the inner steps again in its first `stet prove` or release, for each
type or pair of types that it sorts. **A pass there doesn't prove the rules above for a type or pair that isn't listed.**
On four cores it took about a minute and a half for two types, and four minutes for seven. Those proofs have been found for
a few other types and pairs, which doesn't promise that they will be for yours.

## What's only tested
- **A sort returns.** Indexes and sums that aren't proved are checked at run time, and would panic. The tests use generated
  lists, many shapes of data, and traps that are built to defeat the sort, with up to a hundred million values or ten million rows.
- **The other 30 pairs of types sort correctly in rows,** and so do a caller's other types.
- **A whole sort takes n log n time.** Its work is counted on each trap, in the values and in tied companions.
- **A sort keeps to the scratch that it reports.** The peak heap is compared with the report, to the byte. The threads' stacks
  aren't counted, and Stet keeps some freed memory, so a process can grow by a little more than 2 MiB. That can happen after
  sorts of many different sizes, or with the largest sample, where 2.2 MB was measured by hand.
- **The rest of the report is right,** on any number of cores: which count each value goes under, which buckets are overfull
  and so go to the fallback, and the error. Repeated values get their own places, and columns of repeats have a low error.
- **The model is fitted to the sample that's reported.** An enlarged sample is no larger than you asked for, comes from the
  whole array, and has no position twice. A small `sample_size` changes nothing.
- **A type of your own is treated as described above.** It comes back whole if its key leaves something out, it's refused if it
  declares 0 bytes, and its other traits can use any ordinary name but `Sortable`'s five.

To check all of this, run `stet prove --thorough` and then `stet test --thorough --scripts`. The scripts need Python 3.
