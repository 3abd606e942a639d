# predsort
Sorts a large array of numbers in place, by learning its rough distribution from a sample and sending
each value near its final place. The result is exactly sorted, and comes with a report on how well the
predictions did. By default, scratch is under 2% of ten million F64s, and it's never more than 2 MiB. An array of 640 KiB or more is
sorted on up to four cores, and the report is the same on any number of them. `sort_rows` does the same
while it carries a second column along.

Add it to a program with `stet add DIR local/predsort`, where DIR is this folder.

```stet
import local/predsort

fn main() {
  var readings = List.filled_by(1_000_000, i => F64(i).sin())
  report = predsort.sort(edit readings)
  Console.print("from {readings[0].to_fixed(1)}, with {report.tally.fallback} hard to predict")
  Console.print("{report}")
}
```

`sort` takes a list or slice of F64, F32, Int, i32, u64 or u32. -0.0 comes before 0.0, and NaN comes
last. demo/main.stet is a longer example: `stet build demo/main.stet -o tmp/demo && tmp/demo`.

| In the report | Meaning |
|-|-|
| `tally.predicted` | Values that were placed by prediction, and finished by insertion sort if they needed it |
| `tally.repeated` | Copies of heavily repeated values, which had places of their own. If there's a `prediction`, that's every value with over 32 copies, except in an overfull bucket that needed sorting |
| `tally.presorted` | Values that were found in order. One with over 32 copies is only here if the whole array was in order |
| `tally.fallback` | The other values that the fallback sorted. The four counts add up to `size` |
| `prediction` | The first round's model: `sample_size`, `segments`, `buckets`, `overfull_buckets` and `error`. None if the array was in order, or under 128 KiB |
| `prediction.error` | The share of values surplus to their buckets' predicted sizes, from 0 to 1. Smooth data usually gives under 0.15 |
| `scratch_bytes` | The most scratch that the sort could have held at once |

To sort a type of your own, make it `Sortable`, as proved.stet does. It has to meet the claims in
src/keys.stet, such as that `from_key` gives back the whole value. Its `bytes` has to be 4 or 8, or the program
doesn't build, but is taken on trust. A type that really has another size still sorts, but the limits on scratch and
`scratch_bytes` don't hold for it. `Sortable` gives your type five names: `bytes`, `key` and `from_key`, which you
write, and `is_below` and `nearest_float`, which you may. A trait of yours that has one of those five has to be named in
the call. The names that the package keeps for its own use begin with `predsort_`.

**If your key leaves something out by mistake, your values still come back whole,** at every size and in both sorts,
since values of your own types are only ever moved. Each keeps its companion. Equal keys come out in any order, which can
change with `sample_size`, except that rows put them in the order of their companions' keys.
The limit is that such a type can't be shipped: `stet prove` and
`stet release` still refuse it, whatever the array's size.

That can cost any type of your own some speed. On ten million rounded or few distinct values, which could otherwise be counted,
`sort` takes up to four times as long: 19 to 31 ms in place of 7 to 12, on a shared machine with four cores. Columns of
distinct values lost nothing that could be measured, and `sort_rows` takes up to a third longer where values are tied.

## Choosing the sample's size
The sort's own sample is small, so luck sways the report's error. Either sort takes a `sample_size`, which is the
size that the first round aims for:

```stet
import local/predsort

fn main() {
  var readings = List.filled_by(1_000_000, i => F64(i).sin())
  report = predsort.sort(edit readings, sample_size: 20_000)
  if report.prediction is some(model) {
    Console.print("error {model.error.to_fixed(3)}, from a sample of {model.sample_size}")
  }
}
```

Any Int from 0 up is accepted, and the arrays come back the same. One that's no larger than the sort's own choice
changes nothing. A larger sample usually lowers the error too, so compare columns at the same sample size.

**A sample is cut short where it would break the limits on scratch,** since each of its values takes 8 bytes.
`prediction.sample_size` says how many were really drawn. The largest sample adds about 10 ms to a sort of ten million.

| F64s | The sort's own sample | The largest |
|-:|-:|-:|
| 20,000 | 288 | 2,138 |
| 100,000 | 448 | 3,148 |
| 1,000,000 | 1,328 | 118,821 |
| 10,000,000 | 3,456 | 84,347 |

Repeats are predicted well once the sample has a few copies of each. A column that cycles through 2 to 200 values has an
error under 0.05 for a million values with a sample of 20,000, and under 0.1 for 20,000 with a sample of 2,000.
**The error can still leap where values come in tight clusters, and each is too rare to be sampled twice,** since a larger
sample can put several clusters on one segment. A million values in 64 such clusters, with 3,000 different ones in each,
give 0.17 with the sort's own sample, and 0.48 with 20,000.

## Carrying a second column
`sort_rows` sorts two arrays in place, the values and their companions. Each may have any of the types above.
Rows with equal values come out in rising order of companion, so with row numbers as companions the sort is
stable, and they say how to read any other column in sorted order:

```stet
import local/predsort

fn main() {
  var latencies = [120.0, 15.0, 980.0, 15.0].list()
  paths = ["/search", "/health", "/export", "/"]

  var row_numbers = List.filled_by(latencies.size, row => row)
  _ = predsort.sort_rows(edit latencies, edit row_numbers)

  // This prints /health, /, /search and /export, in that order.
  for at, row in row_numbers { Console.print("{paths[row]} took {latencies[at]} ms") }
}
```

If the lengths differ, it fails with `LengthMismatch { values, companions }`, and changes neither array.

The report counts each row by how its value reached its place, and ordering tied companions changes no count.
Scratch is at most a quarter of the two arrays together, and at most 2 MiB, ties included. The 128 KiB and
640 KiB above also count both arrays.

## How it works
1. Each value has an integer key in the same order, so no rounding or infinity reaches the model.
2. A rising chain of straight segments is fitted to a sample, and worked out into a table. A value that's
   heavily repeated in the sample gets a bucket of its own, and outliers get a bucket at each end.
   A segment's buckets are predicted to fill evenly, unless the sample's repeats show that they won't.
3. Values are distributed into up to 432 buckets, in place, through small reusable fragments.
4. A bucket that's too large for the cache gets a model of its own, for up to three rounds. One that
   fits is spread along a single line, as is any tight cluster within it, and finished by insertion sort.
   The short moves of that are made in vectors.
5. A bucket far fuller than predicted goes to the fallback, an in-place introsort. So does a whole
   array under 128 KiB.

If nearly all of the sample falls on a few thousand steps, as rounded readings do, each step gets a place
of its own first. Its copies are counted instead of moved, and only the other values go through 2 to 5.
A type of your own is never counted, and its short moves aren't made in vectors.

Rows go through 1 to 5 in the same code, which moves each companion with its value. They're never counted
instead of moved, and their short moves aren't made in vectors. Then the companions of each run of equal
values are sorted as a bucket would be, on one core for each run. Values of your own type move with them.

## Speed
Milliseconds to sort ten million F64s, unless the row says otherwise, on a shared AMD EPYC with AVX-512.
Each is the best of five runs, and the machine's speed drifts by about a fifth.

| Column | Four cores | Four, without AVX-512 | One core |
|-|-:|-:|-:|
| Uniform, normal or lognormal | 15 | 19 | 49 |
| Rounded temperatures, with missing ones and outliers | 7 | 7 | 16 |
| Ten distinct values | 5 | 5 | 13 |
| Timestamps nearly in order | 10 | 14 | 32 |
| The same, newest first | 12 | 15 | 37 |
| Timestamps in 2,000 tight bursts | 21 | 27 | 70 |
| Normal F32s | 12 | 16 | 41 |
| Int timestamps | 15 | 18 | 43 |
| Lognormal u32 latencies | 9 | 8 | 25 |
| A hundred million normal values | 161 | 200 | 550 |
| A hundred columns of 20,000 to 500,000, in all | 51 | 61 | 99 |

On ten million normal values, `List.sort` takes 193, and the vector quicksort in Stet's sorted/numbers
takes 60. Under 128 KiB there's no prediction, and a value takes up to 25 ns. A large input with clusters
within clusters, five deep, takes 5 ns a value on four cores, and 19 on one. One that's built to mislead the sample
goes to the fallback on a single core. If it's otherwise random, it takes about ten times as long as uniform values.

To time it yourself, run `stet build bench/columns.stet -o tmp/columns && tmp/columns`. bench/main.stet
compares it with the other sorts.

These are milliseconds for ten million F64s with Int row numbers, from bench/rows.stet. They're from a slower
machine, a shared Intel Xeon with AVX-512, where `sort` takes about 22 on the normal values alone. The last two
columns copy the rows into pairs and use `List.sort_by`, on one core, with both parts as the key or just the value.

| Values | `sort_rows`, four cores | One core | Pairs | Pairs, by value alone |
|-|-:|-:|-:|-:|
| Normal | 72 | 214 | 848 | 737 |
| Rounded to tenths, with 1% NaN | 65 | 169 | 1,010 | 493 |
| Rounded to hundredths | 58 | 163 | 1,059 | 925 |
| Ten distinct values | 52 | 143 | 1,042 | 271 |
| Two distinct values | 63 | 132 | 933 | 225 |
| Nearly in order | 56 | 151 | 668 | 620 |

## What's proved
The proofs are of the code that runs, vectors and threads included, for arrays of any size and any `sample_size`.
They're about calls that return, and take Stet's word that a parallel loop has a plain one's result.
`sort` is proved for the six types above, and for the three examples of a caller's own type in proved.stet. `sort_rows` is
proved for six of the 36 pairs: F64 with Int, F32 with u32, Int with F64, i32 with F32, u64 with i32, and u32 with u64.
It's also proved for one of those examples, Altitude, in both arrays.

Your arrays:
- `sort` leaves the array in order, with -0.0 before 0.0 and NaN last.
- No value is lost, duplicated or changed. All NaNs count as one value.
- `sort_rows` leaves the rows in that order, by value and then by companion. No row is lost, duplicated or
  changed, so every value keeps its companion.
- `sort_rows` fails just when the lengths differ, and then gives both lengths and changes neither array.

The numbers in the report:
- Its `size` is the array's, and its four counts add up to that.
- It has a prediction just when the arrays take 128 KiB or more, and the values aren't in order.
- Its `scratch_bytes` is at most a quarter of the arrays' bytes, and at most 2 MiB. It's at least 8 for each sampled value.
- Its `sample_size` is at least what you asked for, unless one more value would take `scratch_bytes` over that limit.

That the sort really draws that sample and keeps to that scratch is only tested. Nothing is proved about the
`error`, or about how well the model fits.

The steps of a sort:
- Whatever the sample, the model never sends a larger value to an earlier bucket, or any value to a
  bucket that doesn't exist. Fitting it to the sample always ends, and can't panic.
- A model has no more buckets than were planned, and its table has at most 32 entries for each of those, plus 2.
- Each value ends up in the bucket that the model chose for it.
- When repeats are counted instead of moved, a larger value never gets an earlier place.
- In a part of the array that's found to be in order, or where prediction runs out of tries, just the values that have over 32
  copies in that part count as repeated. Adding up a value's copies over the whole array is only tested.
- The fallback ends, allocates nothing, and can't panic unless the stack runs out. For a type of your own, that it
  can't panic isn't proved.
- The fallback looks up at most n (10 b + 16) keys for n values, where n has b bits. After prediction, insertion sort
  makes at most 32 n moves for the n values that it's given. Each limit counts the calls of one helper, so neither
  proves a limit on time.

The main claims are in predsort.stet and proved.stet. The lemmas are in src/proofs/, src/cuts.stet and
src/layout.stet, and `stet doc FILE --code` prints a file without its proofs.

A program that imports this package proves some of the inner steps again in its first `stet prove` or release, for each
type or pair of types that it sorts. **A pass there doesn't prove the rules above for a type or pair that isn't listed.**
On four cores it took about a minute and a half for two types, and four minutes for seven. Those proofs have been found for
a few other types and pairs, which doesn't promise that they will be for yours.

## What's only tested
- **That a sort returns.** Indexes and sums that aren't proved are checked at run time, and would panic. The
  sort is run on generated lists, 15 shapes of data and 7 traps that are built to defeat it, and on real threads
  with up to a hundred million values, or ten million rows.
- **The other 30 pairs of types,** and a caller's other types in rows. All 36 are compared with a sort of pairs.
- **That a type whose key leaves something out comes back whole,** alone and in either array of rows.
- **That the whole sort takes n log n time.** test/costs.py counts its work on each trap, at up to four million
  values. The traps include the fallback's worst order, an overfull bucket that arrives in that order, and an input
  that misleads the sample in every round. For up to a million rows, test/row_costs.py puts each trap in the values, in tied
  companions, and in both.
- **That a sort keeps to its planned scratch,** since the plan is a formula that's kept by hand. test/costs.py
  compares the peak heap with the report, to the byte, for every type and shape, alone and as a team, for the traps
  as integers, and for floats under the plans for over ten million. On real threads, test/large.stet allows
  15 sorts of ten million values to raise the process's peak memory by 2 MiB in all. Stet keeps some freed memory,
  so sorts of many different sizes can raise it a little more. Rows are checked in both ways too: to the byte for
  each width of row, with every shape and trap and with all rows tied, and on real threads by test/large_rows.stet.
  Its 16 sorts each report 1.47 MB, and with what Stet keeps, together raise the peak by 1.5 to 1.9 MB.
  The largest sample is checked to the byte for F64s, u32s and rows of two F64s, with every shape. It takes the reported
  scratch right up to the limit, so with what Stet keeps, a process can grow by a little more: up to 2.2 MB, measured by hand.
- That the model is fitted to the sample that's reported, and that an enlarged sample is no larger than was asked for,
  comes from the whole array, and has no position twice. That a small `sample_size` changes nothing.
- That columns of repeats have a low error. test/cycles.stet holds each cycle of 2 to 200 F64s or Ints to under 0.25.
- That a type that declares 0 bytes is refused at its declaration, by test/declared_sizes.py. That your traits can use
  any ordinary name in the package but `Sortable`'s five, by test/own_names.py.
- That repeated values get their own places, which buckets are overfull and so go to the fallback, which count
  each value goes under, the report's other numbers, and that none of those depend on the cores.

The .py scripts need Python 3.
